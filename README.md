# partload

A library that quotes for part of a truck, in złoty or euros, with a small command that drives it. It stacks the pallets that it may, with the weight low, arranges them in rows across the trailer, and charges for the greatest of the actual weight and the equivalents for volume and floor length. It also plans and quotes a trip for several customers.

## The command

    stet build
    tmp/main demo/rates.json demo/job.json

prints

    Row  Along × across  Pallets, from the floor up
    1    80 × 120 cm     tiles, lamps
    1    100 × 120 cm    paper, glass
    2    90 × 200 cm     lathe

    Actual weight            2520 kg
    By volume                2626 kg
    By floor length, 1.90 m  3325 kg
    Chargeable weight        3325 kg

    Charge                   Basis                         PLN
    Road PL                  342.5 km at 2.2000 PLN     753.50
    Toll PL                  3325/24000 of 140.00 PLN    19.40
    Ferry Świnoujście–Ystad  3325/24000 of 520.00 EUR   309.78
    Road SE                  60 km at 3.0000 PLN        180.00
    Fuel adjustment                                      28.01
    Total                                              1290.69

With no second file, it reads the job from standard input. It exits with 1 if the load is refused, 2 if an input is wrong, and 3 if output was lost.

[demo/job.json](demo/job.json) and [demo/rates.json](demo/rates.json) show every field, with made-up prices. Sizes are whole centimetres, and weights whole kilograms. Tolls and fares are what the whole truck pays. These may be left out, or be `null`:

| Field | Meaning | If left out |
|-|-|-|
| `trailer`, or any of its fields | its inside sizes and payload | as in the demo |
| `max_load_kg` | the most that may rest on a stackable pallet, in all | no limit |
| `floor_only` | the pallet must not stand on another | false |
| `toll` | a road section's toll | none |
| `pln_per_eur` | the exchange rate | a quote that needs it is refused |

## A trip for several customers

    tmp/main --trip demo/rates.json demo/trip.json

prints

    Row  Along × across  Off after  Customer  Pallets, from the floor up
    1    90 × 200 cm     3          Nordverk  lathe
    2    80 × 120 cm     1          Drukpol   paper, ink
    2    80 × 120 cm     3          Nordverk  tools

    Floor length  1.70 m of 13.60 m
    Weight        1850 kg of 24000 kg

    Customer Nordverk
    Actual weight            1200 kg
    By volume                1219 kg
    By floor length, 1.70 m  2975 kg
    Chargeable weight        2975 kg

    Charge                   Basis                         PLN
    Road PL                  342.5 km at 1.6000 PLN     548.00
    Toll PL                  2975/24000 of 140.00 PLN    17.35
    Ferry Świnoujście–Ystad  2975/24000 of 520.00 EUR   277.17
    Road SE                  60 km at 3.0000 PLN        180.00
    Fuel adjustment                                      21.84
    Total                                              1044.36

    Customer Drukpol
    Actual weight             650 kg
    By volume                 672 kg
    By floor length, 0.80 m  1400 kg
    Chargeable weight        1400 kg

    Charge           Basis                        PLN
    Road PL          342.5 km at 1.1000 PLN    376.75
    Toll PL          1400/24000 of 140.00 PLN    8.17
    Fuel adjustment                             11.30
    Total                                      396.22

    Trip total  1440.58 PLN

[demo/trip.json](demo/trip.json) has a job's `currency`, `route` and optional `trailer`, and `loads` in place of `pallets`. Each load has a `customer` and `pallets`. It goes on at the start, and comes off after its `last_section`, counted from 1, or at the end if that's left out. Standard input and the exit codes are as for a job.

A load may have its own `currency`, `PLN` or `EUR`, and otherwise has the trip's. With `"currency": "EUR"` on Nordverk's load, their charges are in euros, and the quote ends with

    Trip total  396.22 PLN
    Trip total  242.88 EUR

A load's *own job* is its pallets on its sections, in its currency and on the trip's trailer.

- **The plan** keeps each own job's stacks, and loads may share a row. A trip of one customer has just the rows of their own job. Row 1 is at the front wall, and no stack is in a row nearer the doors than one that comes off before it.
- **Weights, freight and the fuel adjustment** are those of the own job, even in a shared row.
- **A toll or a fare** is shared among the loads aboard. Each counts its chargeable weight, up to the payload, and pays that over the payload, or over the sum of the counts if that's greater. If the rounded shares would add up to more than the whole, they're all rounded down. If those aboard pay in both currencies, that goes by the shares' exact worth, so another customer's currency can move a share by a grosz or a cent.
- **Each charge** is converted straight into the customer's currency. An exchange rate is needed only if some own job needs it.
- **A trip total** is given for each currency that some load is in, złoty first. It's the sum of those customers' totals, with nothing converted.

## The library

Add it with `stet add DIR haulier/partload`, where DIR is this folder, and `import haulier/partload`. `partload.quote(job, rates)` returns a `Quote`, and `partload.arrange(pallets, trailer)` just the `Plan`. Both fail with a `Refusal`. `partload.quote_trip(trip, rates)` returns a `TripQuote`, with a `Bill` for each customer in its own `currency`, and `totals`, a `Money` for each currency. It fails with a `TripRefusal`. In both kinds of refusal, `too_long` means that no permitted plan fits, and `maybe_too_long` that [not every plan was tried](#how-short-the-plan-is). [partload.stet](partload.stet) lists the types, and [demo/one_pallet.stet](demo/one_pallet.stet) is a whole program.

## How the price is made

- **Freight** for a road section is its distance times the rate in that country's first band that holds the chargeable weight.
- **Tolls and fares** are shared by chargeable weight over payload, up to the whole.
- **The fuel adjustment** is all the freight × `percent_of_freight`% × (`current_price` − `base_price`) / `base_price`.

## How short the plan is

Stacks stand side by side in rows across the trailer. Pallets never stand one behind another in a row, even beside a long item, so a pipe of 1200 × 40 cm has just two euro pallets beside it.

An *ordinary* load gets the least floor length of any permitted stacking and rows. That's every load of:

- up to 12 pallets, or
- up to 40 pallets of at most three kinds. Pallets are of one kind if they differ only in their ids, or in which side is called the length. If no pallet of the load has a `max_load_kg`, they may differ in weight too. If any has, two that differ by a kilogram are of two kinds.

Other loads are stacked greedily, so a person may find a tighter plan, and a stricter mark or one more pallet can lower the price. For the stacks that are made, the rows are the shortest possible when there are up to 14 stacks, or up to 40 of four sizes. Loads too varied for that are searched in batches, and then again as a trip is, which can only shorten them. On 100 loads of 20 different stacks, with sides from 60 to 160 cm, the first search's rows were 1.7% longer than the shortest on average, and 5.1% at worst. That isn't a limit, even with both searches. Thirteen unstackable crates of 100 × 160 to 172 cm, and thirteen of 100 × 73 to 85 cm, fit in pairs in 13.00 m, but are refused at 14.60 m.

A trip of up to 14 stacks, or up to 40 of four footprints, gets the shortest rows in which nothing is blocked in. So does a larger one, if the stacks that come off at each stop are within those limits. Other trips are searched in batches, and are never longer than their own jobs' rows end to end.

A refusal as too long ends with ", but not every plan was tried" if the load isn't ordinary, and then **the goods may still fit**. A trip's own refusal ends that way too, unless every load is ordinary and the trip has up to 14 stacks, or up to 40 of at most four footprints. That goes by those limits alone, however plain it is that the goods can't fit. Without the ending, no permitted plan fits. On a trip, a permitted plan keeps each own job's stacks.

## Speed

An ordinary load takes about 0.02 s, however small its pallets are. Of the others, those with small, varied stacks are slow, since so many sets of them fit in a row. These times are for loads with randomly drawn sides.

| Load | Half or none stackable | All stackable |
|-|-|-|
| 40 pallets, 60 to 160 cm | up to 0.02 s | under 0.01 s |
| 40 boxes, 20 to 60 cm | up to 0.1 s | under 0.01 s |
| 500 boxes, 20 to 60 cm | up to 0.7 s | 0.2 s |
| 2,000 boxes, 20 to 60 cm | up to 2 s | 0.6 s |

**Thousands of thin pallets with a load limit are slow.** With one, 2,000 stackable sheets of 1 cm take about 7 s, and 8,000 take 30 to 45 s. Without one, they take under half a second.

A trip of up to 60 pallets, with sides of 60 cm or more, takes up to 0.3 s on any trailer. One of 2,000 such pallets takes up to 3 s, and one of 2,000 boxes up to 6 s, however they're shared among its customers.

## What's proved

The claims are on `quote`, `arrange` and `quote_trip` in [partload.stet](partload.stet). The command plans and prices with the same code, but reading its files and printing the quote are only tested.

For every plan of one load, alone or in a quote:
- Every pallet is in it exactly once. None has an id that's blank, or that has a comma followed by a space.
- Nothing stands on an unstackable pallet, and a floor-only pallet is on the floor. No pallet overhangs the one below, or bears more than its limit.
- No pallet is above a lighter one, directly or higher up, if the two could change places within those rules.
- Putting the weight low changes only the order within each stack, so it never changes the price.
- The rows add up to no more than the trailer's length, each stack is within its height, and the load is within its payload.

For every ordinary load, on any trailer:
- No stacking and rows that keep those rules take less floor than its plan. If it's refused as too long, the excess is counted from that least length.
- Its plan never gets shorter when a pallet is added, is marked unstackable or floor-only, or has its load limit lowered.
- If no pallet has a load limit, the weights never change the floor that it takes.

For every quote:
- Its plan is the one that `arrange` gives.
- The chargeable weight is the greatest of the three weights, each worked out from the job's pallets or the plan's rows.
- Each section is charged once, and the charges follow [How the price is made](#how-the-price-is-made), to the grosz or cent.
- A price in the other currency is converted at the given rate. Without a rate, it gets no quote.
- No share of a toll or a fare is more than the whole, converted and rounded in the same way. The total is the sum of the charges, and is never negative.

For a job's refusals:
- A job is refused just when one of the reasons in [src/refusals.stet](src/refusals.stet) is true of it. The reason that's given is true, and so is the pallet, country or number that it names.
- A load gets "too long" with no ending only if no permitted plan fits. It gets the ending just when it isn't ordinary.
- A load that's refused as too long, with the ending or without, gets a plan on a trailer that's longer by the stated excess, and is refused on any shorter one.

For every trip's quote:
- Each customer's pallets are in the plan exactly once, in the stacks of their own job. The rows add up to no more than the trailer's length, each stack is within its height, and the loads are within its payload.
- Each customer's charges are in their load's currency, and their weights, freight and fuel adjustment are those of their own job. They have no charge for a section after their last. Their total is the sum of their charges, and is neither negative nor more than their own job's.
- A customer who has the trip to themselves is charged for just the floor that its plan takes.
- Each currency that a customer is in has one total, złoty first, which is the sum of those customers' totals.
- Each toll and fare is shared by [the rule for trips](#a-trip-for-several-customers), to the grosz or cent. Together, the customers never pay more of one than the whole truck would in their currency. If they pay in both currencies, their shares are worth no more than the whole at the exact rate.
- If two trips differ only in their currencies, and both get a quote, they have the same plan and the same weights.

For a trip's refusals:
- The reason that's given is true, and so is the customer or number that it names.
- Its own "too long" gets the ending just when some load isn't ordinary, or its stacks are found to be past the limits. Counting the stacks and their footprints is only tested.
- A trip is always refused if one of the reasons is true of it, apart from "too large to work out". That refusal comes only if an own job gets it, or if the trip's chargeable weights, or its own jobs' totals in one currency, add up to more than 64 bits hold.

Greedy stacking, weighing and pricing a job never overflow or panic.

### Where the proofs stop

Only an ordinary load's plan is proved to be the shortest. Any other load's plan could stack nothing, or have needless rows, and a trip's rows could be longer than they need be. For those, what's proved of a refusal is only that the rows that this library found are too long.

The proofs cover calls that give an answer. They don't rule out a hang or a panic in the searches for rows and for an ordinary load's stacks, or in the sharing of tolls.

These are checked on every call, and the program panics if one doesn't hold:
- Each row's stacks fit within its length and the trailer's width.
- An ordinary load's rows are exactly as long as the length that the search worked out. What's proved is that no plan is shorter than that, and that without a load limit it doesn't depend on the weights.
- On a trip, no stack is in a row nearer the doors than one that comes off before it.
- A trip is no longer than its own jobs' rows end to end.

So a bug in a search can't give a plan that doesn't fit or can't be unloaded. It could overcharge a load that isn't ordinary, or refuse such a load or a trip that would fit.

These are only tested:
- The searches finish without a panic, on pallets of any size, and on loads of up to 2,000.
- Ordinary loads get the same length as from a model that tries every stacking, and the slowest are answered within two seconds.
- Twenty-four loads just past those limits keep their recorded lengths, and twelve more varied ones are no longer than theirs.
- No row is longer than its pallets need, or has stacks that would all fit in another's spare width.
- The rows are the shortest for their stacks, against brute force for up to seven stacks, and against a second model for 14 different stacks and for 40 of four sizes.
- No two stacks could be made into one, in any order of their pallets. A stack whose weight is already low isn't reordered.
- The order of the job's pallets doesn't change the plan. Their ids only decide which of two identical pallets goes where.
- A trip's rows are the shortest that can be unloaded, against brute force for up to six stacks, and against a second model for 14 different stacks and for 40 of four footprints.
- A trip's "too long" with no ending means that no permitted rows of its stacks fit, against that second model.
- The order of a trip's loads changes no price and no floor length.
- Trips are answered without a panic, for pallets of any size and at any prices, the slowest of 60 pallets within two seconds, and seven of 2,000 pallets in ordinary loads within ten.
- Reading the files, the exit codes, and the words of each refusal.
- The printed quote. Three are compared whole, in złoty and euros. Generated ones are read back, to see that each pallet is there once, the rows fit and the charges add up. Three trips' quotes are compared whole, one of them in both currencies.
