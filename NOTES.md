# Notes

README.md explains the terms: a stack, a row, a kind, an ordinary load, a trip and a load's own job.

## Rules that must always hold

### Plans
1. Every pallet is placed exactly once, within the trailer and the stacking rules. So nothing is stacked on a pallet that's marked unstackable, and a load or a trip whose arrangement is too long, wide, tall or heavy is refused.
2. On a trip, each load keeps its own job's stacks, so no stack holds two customers' goods. No stack is in a row nearer the doors than one that comes off before it.
3. No pallet is above a lighter one, directly or higher up, with which it could change places within the stacking rules. Putting the weight low never breaks one of those rules, and never changes a price.
4. No plan has a pallet whose id is blank or reads as two.

### Floor length
5. No permitted stacking and rows of an ordinary load take less floor than it's charged for. So neither a stricter mark nor one more pallet shortens a load that's ordinary both before and after. If none of its pallets has a load limit, their weights never change its floor.
6. A job's plan never leaves two stacks whose pallets could make one, or a row whose stacks would all fit in another row's spare width.
7. A trip of up to 14 stacks, or up to 40 of four footprints, gets the shortest rows that rules 1 and 2 permit. No trip is longer than its own jobs' rows end to end.

### Prices
8. A load is charged for the greatest of its actual weight and the equivalents for its volume and floor length.
9. Neither one customer nor all of a trip's together pay more of a toll or a fare than the whole truck does, whatever currencies they pay in.
10. A customer's charges are all in their own currency, and add up to their total. That's never below zero, however cheap diesel gets.
11. A euro is never charged as a złoty, or a złoty as a euro, for want of an exchange rate.
12. No customer pays more on a trip than for their own job, or anything for a section after their last. Their weights, freight and fuel adjustment are that job's, even in a shared row. One who has the trip to themselves is charged for just the floor that its plan takes.
13. No price or floor length depends on what the pallets are called, or on the order in which the pallets or a trip's loads are listed. The pallets' order doesn't change the order within a stack either.
14. A customer's currency changes nobody's weights, and nothing in the plan.

### Refusals
15. A job or a trip is only refused for a reason that's true of it, and the refusal names the right pallet, customer, country or excess.
16. "Too long", without the ending "but not every plan was tried", means that no permitted plan fits. So an ordinary load is too long only if its least length is, and the excess is counted from that. On a trip, a permitted plan keeps each own job's stacks.

### Speed
17. An ordinary load is answered within two seconds, however small its pallets are. So is a trip of up to 60 pallets with sides of 60 cm or more, on any trailer.

## Other rules that a user would notice

### Input
- `null` is wrong input anywhere but in an optional field, and that includes a country's table. So is an unknown field.
- Amounts and percentages may have 2 decimal places, distances 3, and rates and diesel prices 4. More places are wrong input.
- Bands have to be in strictly rising order of weight. Their rates are taken as given, even if a heavier band is cheaper.
- If there are several reasons to refuse a job or a trip, only one is given.
- A job is refused if it has no pallets or no route, or if a country has no table or no band for the weight. Countries' names have to match exactly.
- A job is refused if an id is repeated, is blank, or has a comma followed by a space. Blank means empty or only white space, which includes no-break and zero-width spaces, and that refusal counts the pallets from 1.
- Any other id is allowed, such as "rura 2,5 m". That includes one that only looks like two, with a comma and a no-break space, or only looks blank, as the direction mark U+200E does.
- A trip is refused if it has no loads, if a customer's name is repeated or is blank as an id would be, if the route doesn't have a load's last section, or if a load's own job is refused. The refusal of a blank name counts the loads from 1.
- Names that differ only in case or white space are different customers, so "A", "a" and "A " may share a trip. Pallets' ids need only differ within a load.
- A weight or a price that doesn't fit in 64 bits is refused. That includes the sum of the freight before the fuel adjustment, a trip's total in each currency, and the sum of the weights by which its loads share a toll.

### Plans
- An unstackable pallet may ride on top of another. Only `floor_only` keeps a pallet on the floor.
- A heavy pallet may go on a light stackable one, within any load limit.
- Any `max_load_kg` makes weight count in all of that load's kinds, even one that's never reached, or is on an unstackable pallet. Another customer's doesn't.

### Prices
- The volume and floor equivalents are each rounded up to a kilogram, for the whole load.
- Each charge is converted straight into the customer's currency and then rounded once, with halves away from zero. The fuel adjustment is worked out on the rounded freight.
- A price in the other currency needs an exchange rate, even if it's zero. A route of ferries alone doesn't use the rate tables, so their currency doesn't matter.
- Jobs that are quoted one at a time know nothing of each other, so their shares of a toll can add up to more than the whole.
- If those aboard on a section all pay in one currency, their rounded shares are compared with the whole toll or fare, converted to that currency and rounded. The loads that are already off don't count.
- If those aboard pay in both currencies, their rounded shares are compared at their exact worth with the toll or the fare as it's given. Halves of 100.00 PLN at 4.30 are 50.00 PLN and 11.62 EUR, since with 11.63 they'd be worth 100.009 PLN. So one customer's currency never changes another's fraction, but can move their share by a grosz or a cent, either way.
- A trip needs an exchange rate or a rate table only if some load's own job does. So it needs none for a section after every load's last, or for the trip's currency if no load has it.
