// Why counting a load's kinds agrees with the rule for an ordinary load.
part of ordinary

proof fn no_fourth_kind(kinds: [Kind], searched: [Pallet], pallets: [Pallet]) {
  require pallets.size > 12, stand_for(searched, pallets), are_distinct(kinds)
  require every kind in kinds { selections.count_of_kind(searched, kind.pallet) >= 1 }
  claim if is_ordinary(pallets) { kinds.size <= 3 }

  if kinds.size > 3 {
    a = searched.find_where(pallet => pallet.unlabelled() == kinds[0].pallet) else never
    b = searched.find_where(pallet => pallet.unlabelled() == kinds[1].pallet) else never
    c = searched.find_where(pallet => pallet.unlabelled() == kinds[2].pallet) else never
    d = searched.find_where(pallet => pallet.unlabelled() == kinds[3].pallet) else never
    prove pallets.has(pallets[a])
      and pallets.has(pallets[b])
      and pallets.has(pallets[c])
      and pallets.has(pallets[d])
  }
}

proof fn three_kinds_are_ordinary(kinds: [Kind], searched: [Pallet], pallets: [Pallet]) {
  require 12 < pallets.size <= 40, stand_for(searched, pallets)
  require every kind in kinds { selections.count_of_kind(searched, kind.pallet) >= 1 }
  require every pallet in searched { selections.has_kind(kinds, pallet.unlabelled()) }
  claim if kinds.size <= 3 { is_ordinary(pallets) }

  if kinds.size <= 3 {
    (middle, last) = (kinds[kinds.size / 2], kinds[kinds.size - 1])
    a = searched.find_where(pallet => pallet.unlabelled() == kinds[0].pallet) else never
    b = searched.find_where(pallet => pallet.unlabelled() == middle.pallet) else never
    c = searched.find_where(pallet => pallet.unlabelled() == last.pallet) else never
    prove every at, pallet in pallets {
      are_of_one_kind(pallet, pallets[a], pallets)
        or are_of_one_kind(pallet, pallets[b], pallets)
        or are_of_one_kind(pallet, pallets[c], pallets)
    } by {
      prove selections.has_kind(kinds, searched[at].unlabelled())
    }
  }
}
