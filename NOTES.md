# Notes

## Open questions about the spec
None.

## Rules that must always hold
1. Every pallet is placed exactly once.
2. Nothing is stacked on a pallet that's marked unstackable.
3. A load whose arrangement is too long, wide, tall or heavy for the trailer is refused.
4. I'm charged for the greatest of my actual weight and the equivalents for my volume and floor length.
5. I never pay more of a toll or a ferry fare than the whole truck does.
6. The total is the sum of the quote's lines, and is never below zero, however cheap diesel gets.
7. No pallet is above a lighter one, directly or higher up, with which it could change places with every stacking rule kept: unstackable, floor-only, no overhang, and each load limit.
8. Putting the weight low never breaks a stacking rule, and never changes my price.
9. I'm only refused for a reason that's true of my job, and the refusal names the right pallet, country or excess.
10. I'm never charged a euro as a złoty, or a złoty as a euro, for want of an exchange rate.
11. My price doesn't depend on what my pallets are called, or the order in which they're listed.
12. No two stacks are left on the floor whose pallets could make one.
13. I never pay for a row whose stacks would all fit in another row's spare width.
14. No plan has a pallet whose id is blank or reads as two.
15. No permitted stacking and rows of an ordinary load take less floor than I'm charged for. A load is ordinary if it has up to 12 pallets, or up to 40 of at most three kinds. Pallets are of one kind if they differ only in their ids, or in which side is called the length. If no pallet of the load has a `max_load_kg`, they may differ in weight too.
16. An ordinary load is refused as too long only if that least length exceeds the trailer, and the excess is counted from it.
17. Neither a stricter mark nor one more pallet ever shortens my load, if it's ordinary both before and after.
18. An ordinary load is answered within two seconds, however small its pallets are.

On a trip, a load's own job is its pallets on its sections, in the load's currency and on the trip's trailer. Rules 7, 8, 11 to 13, 15 to 18 and 28 are about that job, and the others about the trip too.

19. Every customer's pallets are placed once, within the trailer and the stacking rules. Each load keeps its own job's stacks, so no stack holds two customers' goods.
20. Nothing is blocked in by goods that stay on: no stack is in a row nearer the doors than one that comes off before it.
21. Together, the customers never pay more of a toll or a fare than the whole truck does, whatever currencies they pay in.
22. No customer pays more on a trip than for their own job, or anything for a section after their last. Their weights, freight and fuel adjustment are that job's, even in a shared row.
23. A trip of up to 14 stacks, or up to 40 of four footprints, gets the shortest rows that rules 19 and 20 permit. No trip is longer than its own jobs' rows end to end.
24. The order in which a trip's loads are listed changes no price and no floor length.
25. A trip of up to 60 pallets, with sides of 60 cm or more, is answered within two seconds, on any trailer.
26. Each customer's charges are all in their own currency, and add up to their total.
27. A customer's currency changes nobody's weights, and nothing in the plan.
28. If no pallet has a load limit, the weights never change the floor that an ordinary load takes.
29. A customer who has the trip to themselves is charged for just the floor that its plan takes.
30. "Too long", without the ending "but not every plan was tried", means that no permitted plan fits. On a trip, a permitted plan keeps each own job's stacks.

## Other rules that a user would notice
- If several plans for an ordinary load are equally short, any will do that keeps the rules above.
- Any `max_load_kg` makes weight count in all of that load's kinds, even one that's never reached, or is on an unstackable pallet. Another customer's doesn't.
- A load that isn't ordinary needn't get the least length. It's stacked greedily, and if it's large and varied, its rows are searched in batches, and then again as a trip's are. No change may make such a load longer, or noticeably slower.
- Any pallet may be turned a quarter turn. No clearance is added, so give the trailer's usable sizes.
- An unstackable pallet may ride on top of another. Only `floor_only` keeps a pallet on the floor.
- A heavy pallet may go on a light stackable one, within any load limit.
- Where several orders of a stack keep rule 7, any will do, but it doesn't depend on the order in which the job lists its pallets.
- A part-filled row is charged in full, so one euro pallet takes 0.8 loading metres.
- Tolls and fares are shared by chargeable weight over payload, up to the whole. Jobs that are quoted one at a time know nothing of each other, so their shares can add up to more than the whole.
- On a trip, each load that's aboard on a section counts its chargeable weight, up to the payload. Its share is that over the payload, or over the sum of those counts if that's greater. If the rounded shares add up to more than the rounded whole, all of that toll's or fare's shares are rounded down instead.
- If those aboard on a section all pay in one currency, the whole is converted to it and rounded, whatever the loads that are already off pay in.
- If those aboard pay in both currencies, the rounded shares are added up at their exact worth, and if that's more than the toll or the fare as it's given, they're all rounded down. Halves of 100.00 PLN at 4.30 are 50.00 PLN and 11.62 EUR, since with 11.63 they'd be worth 100.009 PLN. So one customer's currency never changes another's fraction, but can move their share by a grosz or a cent, either way.
- `null` counts as left out in every optional field of a job, a trip and the rates. Anywhere else it's wrong input, and that includes a country's table.
- The trip's currency is only the default for its loads. If no load has it, it gets no total and needs no exchange rate.
- A section after every load's last isn't priced, so it needs no rate table and no exchange rate.
- A trip is refused if it has no loads, if a customer's name is blank or repeated, if the route doesn't have a load's last section, if a load's own job is refused, or if the loads together are too heavy or too long. A name is blank by the same rule as an id. The refusal counts the loads from 1.
- Names that differ only in case or white space are different customers. So "A", "a" and "A " may all be on one trip.
- Pallets' ids need only differ within a load.
- Rates are per kilometre, by country and weight band.
- Cheap diesel lowers the price.
- The volume and floor equivalents are each rounded up to a kilogram, for the whole load.
- Each charge is converted and then rounded once, with halves away from zero. The fuel adjustment is worked out on the rounded freight.
- Prices are net: there's no VAT and no minimum charge.
- A job is refused if it has no pallets, no route or a repeated pallet id, or if a country has no table or no band for the weight. Countries' names have to match exactly.
- A job is refused if a pallet's id is empty or only white space, which includes no-break and zero-width spaces. The refusal counts the job's pallets from 1.
- A job is refused if an id has a comma followed by a space. Other commas are allowed, as in "rura 2,5 m".
- An id that only looks blank, or only looks like two, is allowed. That covers a comma followed by a no-break space, and an invisible character that isn't white space, such as the direction mark U+200E.
- If there are several reasons to refuse a job or a trip, only one is given.
- A price in the other currency needs an exchange rate, even if it's zero. A route of ferries alone doesn't use the rate tables, so their currency doesn't matter.
- Bands have to be in strictly rising order of weight. Their rates are taken as given, even if a heavier band is cheaper.
- Amounts and percentages may have 2 decimal places, distances 3, and rates and diesel prices 4. More places, or an unknown field, is an error.
- A weight or a price that doesn't fit in 64 bits is refused. That includes the sum of the freight, before the fuel adjustment. On a trip it includes the trip's total in each currency, and the sum of its loads' counts.
