# Reviews

## 2027-01-08, after each customer got their own currency

I found no wrong price, no plan that breaks a rule, and no panic. The one bug is about speed.

### Bug: a trip of 2,000 pallets takes 30 to 44 s, and README.md says 1 to 3 s

**Input:** the trip that this Python prints, given to `tmp/main --trip demo/rates.json`. It has 2,000 boxes that all differ, 12 to a customer, and fits the default trailer in 12.62 m.

    import json
    boxes = [dict(id=f"p{n}", length_cm=30 + n % 13, width_cm=15 + n % 14, height_cm=15 + n % 11,
                  weight_kg=5, stackable=True) for n in range(2000)]
    loads = [dict(customer=f"c{n}", pallets=boxes[n:n + 12]) for n in range(0, 2000, 12)]
    route = [dict(type="road", country="PL", km=500)]
    print(json.dumps(dict(currency="PLN", loads=loads, route=route)))

**Right answer:** a quote within a few seconds. README.md says of a trip, under "Speed": "One of 2,000 pallets that all differ takes 1 to 3 s."

**What it did:** it gave the quote after 30 to 44 s in four runs, one of them with a release build. The first 50 customers alone took 12 s. The same 2,000 boxes took 0.3 s at 13 to a customer, and 1 s as one load. README.md's other times were about twice as long on this machine, which doesn't account for it. The two seconds for 60 pallets (rule 25) held, at 1.5 s or less.

### For the owner to decide

README.md or NOTES.md allows each of these, but each could hurt a user. They use the demo's rates, the default trailer and 500 km in PL.

1. **Should a kilogram's difference cost a load its shortest plan?** Take 13 pallets of 120 × 100 cm, 80 cm high, and 13 of 120 × 80 cm, 160 cm high, all stackable, 200 kg and with no load limit. They take 6.80 m, for 1648.00 PLN. If one of each weighs 201 kg, the load isn't ordinary, and takes 7.40 m, for 2266.00. Weighed pallets seldom match: of 489 drawn loads of 13 to 30 pallets in two or three sizes, 79 got longer and 13 dearer or refused when their weights went from 200 kg to between 190 and 200.
2. **Should "too long" say when a shorter plan may exist?** You've accepted longer plans past the limits, but the refusal reads the same as a certain one, so a dispatcher may turn away work that fits.
   - 26 each of the two pallets above are refused as 140 cm too long. With the tall ones marked unstackable, they fit in 13.00 m.
   - README.md's 26 crates fit in 13.00 m. They're refused as 124 cm too long as one job, and 142 cm as a trip of 26 customers.
3. **May pallets stand one behind another beside a long item?** A pipe of 1200 × 40 cm and seven euro pallets, all unstackable, are refused as 40 cm too long. All seven would fit beside the pipe, but its row takes only two.
4. **Should a stackable pallet with no `max_load_kg` bear any weight?** The plan puts a euro pallet of 1500 kg on a 120 × 100 cm one of 20 kg, and shows the loader neither weight.
5. **The open question in NOTES.md** behaves as it says there. Half of a 100.00 PLN toll is 11.63 EUR if the other customer pays in euros, and 11.62 if they pay in złoty.

### What I tried

- 4,000 drawn trips in mixed currencies, and each load's own job, read back from the printed quote and compared with a separate model in exact fractions. That covered every charge and total, the stacking rules, unloading, and reordered or renamed input. Lengths matched brute force for loads of up to 7 pallets and trips of up to 10 stacks, and for 60 more trips of six stops with up to 7 stacks each.
- 4,000 jobs and trips with sizes, weights and prices up to the 64-bit limit. Each was quoted or refused.
- Odd JSON: repeated, unknown and null fields, numbers as text or with exponents, a byte order mark, the wrong encoding, deep nesting, and a file that's empty, cut short or given twice over. Ids and names with line breaks, escapes and commas.
- A link, a pipe and a folder as input, and a full or closed output.
- Large loads. The slowest single job was 24,000 cartons with a load limit, at 31 s.

## 2027-01-08, a second review, of what the first left out

I found no wrong price, no plan that breaks a rule, and no panic. There's one small bug, which gives an error and no quote. The slow trip above is still there, and took 14 s this time.

### Bug: `null` is wrong input in some optional fields, and NOTES.md says that it counts as left out

**Input:** the demo's job with `"trailer": null`.

    sed 's/"trailer": {.*}/"trailer": null/' demo/job.json | tmp/main demo/rates.json

**Right answer:** the demo's quote of 1290.69 PLN, as when `trailer` is left out. NOTES.md says that `null` "counts as left out, as for any optional field", and README.md calls `trailer` optional.

**What it did:** exit 2, with `partload: in the job: "trailer": is null`. It's the same for a trip's `trailer`, a trailer's `length_cm` and a pallet's `floor_only`. `null` does count as left out in `max_load_kg`, `toll`, `pln_per_eur`, `last_section` and a load's `currency`.

### For the owner to decide

README.md or NOTES.md allows each of these. They use the demo's rates and the default trailer. In 1 and 2, the pallets are unstackable, 100 cm high and 200 kg.

1. **Should a load be refused, or charged for more floor, when the program's own trip plan for it is shorter?** Of 1,978 drawn loads in five to eight common pallet sizes whose rows fit as a trip's, 260 were longer as a job, by up to 40 cm, and 24 of those were too long.
   - Take seven each of 120 × 120, 120 × 100 and 114 × 114 cm, six of 60 × 40 and five of 80 × 60. As a job, or as one customer's trip, they're refused as 2 cm too long. With the 120 × 120s under a second customer's name, they fit in 13.42 m.
   - Take five each of 120 × 120 and 120 × 100 cm, six of 110 × 110, seven of 80 × 60 and eight of 60 × 40, as one customer's trip. The printout says that the whole trip takes 11.10 m, and charges that customer for 11.50 m. On the demo's route, that's 69.31 PLN more.
2. **Should a trip be refused when it fits with one more stop?** Eight customers have one size each: four of 240 × 80 cm, four of 110 × 110, eight of 120 × 80, seven of 80 × 60, one of 60 × 40, two of 120 × 100, three of 114 × 114 and one of 120 × 120. If all come off at the end, it's refused as 8 cm too long. If the first comes off earlier, it fits in 13.54 m, in rows that would do for both trips.
3. **Should "unstackable" also keep a pallet off the top of another?** An unstackable machine of 900 kg is put on a stackable euro pallet of 20 kg, unless it's marked `floor_only` too. A customer who says "don't stack" may mean both.
4. **Should an id be refused if it's printed as two?** NOTES.md allows the direction mark U+200E, but the printout drops it. So one pallet with the id `"a,\u200e b"` is printed as `a, b`, byte for byte like a stack of two.

### What I tried

- 3,000 drawn loads of 13 to 80 pallets, with marks, load limits, long items and many ties. I read each plan back and checked the stacking rules, rules 11 to 13, and that no row is longer than it needs to be. Each load also went as a trip of one customer, and of two to six in two orders (rule 24).
- The library from another project, added as README.md says. Its three calls gave the demo's answers, and its claims are proved there too. A caller couldn't write or change a stack's pallets, give a size of 0, or put bands out of order.
- The rates file: a repeated country, an empty or null table, equal bands, a weight on a band's edge, rates in euros, decimal commas, thousands points, and diesel just under its base price or nearly free.
- The command line: files swapped, missing or too many, and `--trip` forgotten, misplaced or given with a job. A toll on a ferry and a fare on a road are both wrong input.
- Speed: 500 customers, a route of 2,000 tolls for 60 customers, 16,000 upright tubes, and trips of 60 pallets built to be slow each took under a second. Tall stacks are slow if they have a load limit: 8,000 stackable sheets of 120 × 80 × 1 cm and 2 kg took 0.14 s with none, 13 s with one of 1000 kg that's never reached, and 23 s with one of 500 kg.
