# partload

partload tells a haulier's dispatcher what to charge for part of a truck. You give it a customer's pallets, the route and your rates. It plans how the pallets stand in the trailer, and prices the room that they take, in złoty or euros. It can also plan and quote one trip for several customers. It's a library, with a small command that drives it.

## Quote a job

A *job* is one customer's *load* of pallets, and its route. To quote the demo's job, run this in the project's folder:

    stet build
    tmp/main demo/rates.json demo/job.json

The second command prints the plan, the weights and the charges:

    Row  Along × across  Pallets, from the floor up
    1    80 × 120 cm     tiles, lamps
    1    100 × 120 cm    paper, glass
    2    90 × 200 cm     lathe

    Actual weight            2520 kg
    By volume                2626 kg
    By floor length, 1.90 m  3325 kg
    Chargeable weight        3325 kg

    Charge                   Basis                         PLN
    Road PL                  342.5 km at 2.2000 PLN     753.50
    Toll PL                  3325/24000 of 140.00 PLN    19.40
    Ferry Świnoujście–Ystad  3325/24000 of 520.00 EUR   309.78
    Road SE                  60 km at 3.0000 PLN        180.00
    Fuel adjustment                                      28.01
    Total                                              1290.69

Each line of the plan is a *stack*, which is one pallet or several on top of each other. Its *footprint* is the floor that it covers. Stacks stand side by side in *rows* across the trailer, and row 1 is at the front wall.

With no second file, the command reads the job from standard input. It exits with 1 if the load is refused, 2 if an input is wrong, and 3 if output was lost.

[demo/job.json](demo/job.json) and [demo/rates.json](demo/rates.json) show every field, with made-up prices. Sizes are whole centimetres, and weights are whole kilograms. No clearance is added, so give the trailer's usable sizes. These fields may be left out, or be `null`:

| Field | Meaning | If left out |
|-|-|-|
| `trailer`, or any of its fields | its inside sizes and payload | as in the demo |
| `max_load_kg` | the *load limit*: the most that may rest on the pallet, in all | no limit |
| `floor_only` | the pallet must not stand on another | false |
| `toll` | a road section's toll | none |
| `pln_per_eur` | the exchange rate | a quote that needs it is refused |

[NOTES.md](NOTES.md) has the finer rules on input, rounding and refusals.

## How the price is made

- The **chargeable weight** is the greatest of the actual weight, and the weights that the load's volume and floor length count as.
- A road's **freight** is its kilometres times the rate in that country's first weight band that holds the chargeable weight.
- **Tolls and fares** are given as the whole truck pays them. The load pays its chargeable weight over the payload, up to the whole.
- The **fuel adjustment** is all the freight × `percent_of_freight`% × (`current_price` − `base_price`) / `base_price`, so cheap diesel lowers the price.

There's no VAT and no minimum charge.

## How the plan is made

The *stacking rules* are that nothing stands on an unstackable pallet, a floor-only pallet stays on the floor, and no pallet overhangs the one below or bears more than its load limit. Heavier pallets go lower where those rules allow.

Any pallet may be turned a quarter turn. A row is charged in full however little it holds, so one euro pallet takes 0.8 m. Pallets never stand one behind another in a row, so a pipe of 1200 × 40 cm has just two euro pallets beside it.

A load is *ordinary* if it has up to 12 pallets, or up to 40 of at most three kinds. Pallets are of one *kind* if they differ only in their ids, or in which side is called the length. If no pallet of the load has a load limit, they may differ in weight too. An ordinary load gets the least floor length of any permitted stacks and rows.

Other loads are stacked by a rule of thumb. A person may find a tighter plan, and a stricter mark or one more pallet can even lower the price. Their stacks get the shortest rows if they're *few*, which means up to 14 stacks, or up to 40 of at most four footprints.

**Goods that are refused may still fit,** if the refusal as too long ends with "but not every plan was tried". It ends that way whenever the load isn't ordinary. For example, thirteen unstackable crates of 100 × 160 to 172 cm and thirteen of 100 × 73 to 85 cm fit in pairs in 13.00 m, but are refused at 14.60 m. Without that ending, no permitted stacks and rows fit.

## Quote a trip

On a *trip*, several customers' loads share the trailer. This command prints [demo/trip_quote.txt](demo/trip_quote.txt), which has one plan and each customer's charges:

    tmp/main --trip demo/rates.json demo/trip.json

[demo/trip.json](demo/trip.json) is like a job, with `loads` in place of `pallets`. Each load has a `customer` and `pallets`. It goes on at the start, and comes off after its `last_section`, counted from 1, or else at the end. It's charged in its own `currency`, or else in the trip's. A load's *own job* is its pallets on its sections, in its currency and on the trip's trailer.

- The plan keeps each own job's stacks. Loads may share a row, but nothing is blocked in by goods that stay on. A trip of one customer has their own job's rows.
- The rows are the shortest possible if the stacks that come off at each stop are few. A refusal as too long says that not every plan was tried, unless every load is ordinary and the whole trip's stacks are few.
- Each customer's weights, freight and fuel adjustment are those of their own job, even in a shared row.
- A toll or a fare is shared among the loads aboard. Each counts its chargeable weight, up to the payload. It pays that over the payload, or over the sum of the counts if that's greater. If the rounded shares would add up to more than the whole, they're all rounded down.
- The quote ends with a total for each currency that a customer pays in, złoty first.

## Which loads are slow

An ordinary load takes about 0.02 s. Of the others, those with many small, varied stacks are slow. With random sides from 20 to 60 cm, 40 boxes take up to 0.1 s, 500 take up to 0.7 s, and 2,000 take up to 2 s.

**Thousands of thin pallets with a load limit are the slowest.** With one, 2,000 stackable sheets of 1 cm take about 7 s, and 8,000 take 30 to 45 s. Without one, they take under half a second.

A trip of 60 pallets with sides of 60 cm or more takes up to 0.3 s. One of 2,000 such pallets takes up to 3 s, and one of 2,000 boxes takes up to 6 s.

## Call the library

Add it with `stet add DIR haulier/partload`, where DIR is this folder, and write `import haulier/partload`. `quote(job, rates)` returns a `Quote`, and `arrange(pallets, trailer)` returns just the `Plan`. Both fail with a `Refusal`. `quote_trip(trip, rates)` returns a `TripQuote`, or fails with a `TripRefusal`. In both, `maybe_too_long` means that not every plan was tried. [partload.stet](partload.stet) lists the types, and [demo/one_pallet.stet](demo/one_pallet.stet) is a whole program.

## What's proved

The compiler proves these for every call of the library that gives an answer. The command plans and prices with the same code.

- **A load's plan** has every pallet exactly once, and keeps the stacking rules and the trailer's length, height and payload. No id in it is blank or has a comma and a space. No pallet is above a lighter one with which it could change places, and putting the weight low never changes the price.
- **An ordinary load** gets the least floor. That never shrinks when a pallet is added, made heavier, or given a stricter mark or load limit. With no load limits, the weights never change it.
- **A job's charges** follow [How the price is made](#how-the-price-is-made), to the grosz or cent, and are converted only at a rate that was given. No share is more than the whole toll or fare. The total is the sum of the charges, and is never negative.
- **A job is refused** just when one of the reasons in [src/refusals.stet](src/refusals.stet) is true of it, and the reason that's given is true. "Too long" with no ending means that no permitted plan fits. With or without the ending, the stated excess is just how much longer the trailer has to be for partload to give a plan.
- **A trip's plan** has every pallet exactly once, in its own job's stacks, and keeps the trailer's length, height and payload. Currencies change no plan or weight. A lone customer is charged for just the plan's floor.
- **A trip's charges** and totals follow [Quote a trip](#quote-a-trip), to the grosz or cent. Nobody pays more than for their own job, and together the customers never pay more of a toll or a fare than the whole truck does.
- **A trip is refused** only for a true reason, and always if there is one. The exception is "too large to work out", since a trip's total may fit in 64 bits where the sum of its own jobs' wouldn't.

Weighing and pricing a job never overflow or crash, and nor does stacking by rule of thumb.

## What's checked on every call

The program stops with a panic, and gives no quote, if one of these doesn't hold:

- Each row's stacks fit within its length and the trailer's width.
- An ordinary load's rows are exactly as long as the least length that the search worked out. The proofs about its floor rest on this check.
- On a trip, nothing is blocked in, and the rows are no longer than the own jobs' rows end to end.

So a bug in a search can't give a plan that doesn't fit or can't be unloaded. It could overcharge a load that isn't ordinary, or refuse such a load or a trip that would fit.

## What's only tested

- The searches and the sharing of tolls finish without a panic, for pallets of any size, at any prices, and for loads and trips of up to 2,000 pallets. The slowest ordinary loads and trips of 60 pallets finish within two seconds.
- Few stacks get the shortest rows, on a job and on a trip, as slow models confirm. So a trip's "too long" with no ending means that no rows of its stacks fit. Counting a trip's stacks and footprints is only tested too.
- No two of a job's stacks could be made into one, no row is longer than its pallets need, and no row of a job would fit in another's spare width. Sample loads that aren't ordinary take no more floor than is recorded.
- The pallets' ids, and the order of pallets or loads, change no price and no floor length.
- The command reads its files, prints quotes and refusals, and exits as this page says.
