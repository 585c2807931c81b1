# Notes

## Open questions about the spec
- **Is a part-filled row charged in full?** Taken as yes, since the spec charges for the occupied floor length. So one euro pallet takes 0.8 loading metres, where hauliers who go by area would say 0.4.
- **May an unstackable pallet ride on top of another?** Taken as yes, since the spec only forbids putting things on it. A separate mark, `floor_only`, keeps a pallet on the floor.
- **May a heavy pallet go on a light one?** Taken as yes if the light one is stackable, unless the dispatcher gives it a `max_load_kg`.
- **What is a load's share of tolls and ferries?** Taken as its chargeable weight over the trailer's payload, and at most the whole. Loads are quoted one at a time, so the shares of a dense load and a bulky one on the same trailer can add up to more than the whole.
- **What does the rate table look like?** Taken as a price per kilometre for each country and weight band.
- **Does cheap diesel lower the price?** Taken as yes.

## Rules that must always hold
1. Every pallet is placed exactly once.
2. Nothing is stacked on a pallet that's marked unstackable.
3. A load whose arrangement is too long, wide, tall or heavy for the trailer is refused.
4. I'm charged for the greatest of my actual weight and the equivalents for my volume and floor length.
5. I never pay more of a toll or a ferry fare than the whole truck does.
6. The total is the sum of the quote's lines, and is never below zero, however cheap diesel gets.

## Other rules that a user would notice
- Any pallet may be turned a quarter turn. No clearance is added, so give the trailer's usable sizes.
- Where either order is permitted, the heavier pallet goes lower.
- The volume and floor equivalents are each rounded up to a kilogram, for the whole load.
- Each charge is converted and then rounded once, with halves away from zero. The fuel adjustment is worked out on the rounded freight.
- Prices are net: there's no VAT and no minimum charge.
- A job is refused if it has no pallets, no route or a repeated pallet id, or if a country has no table or no band for the weight. Countries' names have to match exactly.
- Bands have to be in strictly rising order of weight. Their rates are taken as given, even if a heavier band is cheaper.
- Amounts and percentages may have 2 decimal places, distances 3, and rates and diesel prices 4. More places, or an unknown field, is an error.
- A weight or a price that doesn't fit in 64 bits is refused.
