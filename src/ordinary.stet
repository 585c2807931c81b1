// Decides whether a load is ordinary. If it is, every plan for it is tried, so it gets the least
// floor, and a refusal as too long is certain.

part proofs/ordinary

import ./cargo { Pallet, has_no_load_limit }
import ./selections { Kind, are_distinct, kinds_of }

// The search's work grows exponentially with a load's variety, so a load may have a few pallets of
// any kinds, or more of a few kinds. `is_ordinary` has its own numbers, since it judges these.
const max_varied_pallets = 12
const max_alike_pallets = 40
const max_kinds = 3

// An ordinary load has the most selections when its pallets all differ. With three kinds it has at
// most 14 × 14 × 15.
pub const max_ordinary_selections = 1 << max_varied_pallets

// They differ only in their ids, in which side is called the length, or in their weights if no
// pallet of the load has a load limit.
spec fn are_of_one_kind(one: Pallet, other: Pallet, load: [Pallet]) -> Bool {
  one.has_sides(other.length_cm, other.width_cm)
    and (one.weight_kg == other.weight_kg or has_no_load_limit(load))
    and one == Pallet {
      ..other,
      id: one.id,
      length_cm: one.length_cm,
      width_cm: one.width_cm,
      weight_kg: one.weight_kg,
    }
}

// The loads that are promised the least floor: up to 12 pallets, or up to 40 of three kinds.
pub spec fn is_ordinary(pallets: [Pallet]) -> Bool {
  if pallets.size <= 12 { return true }
  pallets.size <= 40 and any first in pallets {
    any second in pallets {
      any third in pallets {
        every pallet in pallets {
          are_of_one_kind(pallet, first, pallets)
            or are_of_one_kind(pallet, second, pallets)
            or are_of_one_kind(pallet, third, pallets)
        }
      }
    }
  }
}

spec fn stand_for(searched: [Pallet], pallets: [Pallet]) -> Bool {
  searched.size == pallets.size and every at, pallet in pallets {
    searched[at]
      == if has_no_load_limit(pallets) { Pallet { ..pallet, weight_kg: 1 } } else { pallet }
  }
}

// Only a load limit goes by weight. If the load has none, the search takes each pallet as a
// kilogram, so that weight tells no kinds apart.
pub fn load_to_search(pallets: [Pallet]) -> List<Pallet> {
  claim stand_for(result, pallets)

  has_limit = pallets.any(pallet => pallet.max_load_kg is not none)
  pallets.map(pallet => Pallet {
    ..pallet,
    weight_kg: if has_limit { pallet.weight_kg } else { 1 },
  })
}

pub fn counts_as_ordinary(pallets: [Pallet]) -> Bool {
  claim result == is_ordinary(pallets)

  if pallets.size <= max_varied_pallets { return true }
  if pallets.size > max_alike_pallets { return false }

  searched = load_to_search(pallets)
  kinds = kinds_of(searched)
  proof no_fourth_kind(kinds, searched, pallets)
  proof three_kinds_are_ordinary(kinds, searched, pallets)
  kinds.size <= max_kinds
}
