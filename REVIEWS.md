# Reviews

## 2027-01-08, after each customer got their own currency

I found no wrong price, no plan that breaks a rule, and no panic. The one bug is about speed.

### Bug: a trip of 2,000 pallets takes 30 to 44 s, and README.md says 1 to 3 s

**Input:** the trip that this Python prints, given to `tmp/main --trip demo/rates.json`. It has 2,000 boxes that all differ, 12 to a customer, and fits the default trailer in 12.62 m.

    import json
    boxes = [dict(id=f"p{n}", length_cm=30 + n % 13, width_cm=15 + n % 14, height_cm=15 + n % 11,
                  weight_kg=5, stackable=True) for n in range(2000)]
    loads = [dict(customer=f"c{n}", pallets=boxes[n:n + 12]) for n in range(0, 2000, 12)]
    route = [dict(type="road", country="PL", km=500)]
    print(json.dumps(dict(currency="PLN", loads=loads, route=route)))

**Right answer:** a quote within a few seconds. README.md says of a trip, under "Speed": "One of 2,000 pallets that all differ takes 1 to 3 s."

**What it did:** it gave the quote after 30 to 44 s in four runs, one of them with a release build. The first 50 customers alone took 12 s. The same 2,000 boxes took 0.3 s at 13 to a customer, and 1 s as one load. README.md's other times were about twice as long on this machine, which doesn't account for it. The two seconds for 60 pallets (rule 25) held, at 1.5 s or less.

### For the owner to decide

README.md or NOTES.md allows each of these, but each could hurt a user. They use the demo's rates, the default trailer and 500 km in PL.

1. **Should a kilogram's difference cost a load its shortest plan?** Take 13 pallets of 120 × 100 cm, 80 cm high, and 13 of 120 × 80 cm, 160 cm high, all stackable, 200 kg and with no load limit. They take 6.80 m, for 1648.00 PLN. If one of each weighs 201 kg, the load isn't ordinary, and takes 7.40 m, for 2266.00. Weighed pallets seldom match: of 489 drawn loads of 13 to 30 pallets in two or three sizes, 79 got longer and 13 dearer or refused when their weights went from 200 kg to between 190 and 200.
2. **Should "too long" say when a shorter plan may exist?** You've accepted longer plans past the limits, but the refusal reads the same as a certain one, so a dispatcher may turn away work that fits.
   - 26 each of the two pallets above are refused as 140 cm too long. With the tall ones marked unstackable, they fit in 13.00 m.
   - README.md's 26 crates fit in 13.00 m. They're refused as 124 cm too long as one job, and 142 cm as a trip of 26 customers.
3. **May pallets stand one behind another beside a long item?** A pipe of 1200 × 40 cm and seven euro pallets, all unstackable, are refused as 40 cm too long. All seven would fit beside the pipe, but its row takes only two.
4. **Should a stackable pallet with no `max_load_kg` bear any weight?** The plan puts a euro pallet of 1500 kg on a 120 × 100 cm one of 20 kg, and shows the loader neither weight.
5. **The open question in NOTES.md** behaves as it says there. Half of a 100.00 PLN toll is 11.63 EUR if the other customer pays in euros, and 11.62 if they pay in złoty.

### What I tried

- 4,000 drawn trips in mixed currencies, and each load's own job, read back from the printed quote and compared with a separate model in exact fractions. That covered every charge and total, the stacking rules, unloading, and reordered or renamed input. Lengths matched brute force for loads of up to 7 pallets and trips of up to 10 stacks, and for 60 more trips of six stops with up to 7 stacks each.
- 4,000 jobs and trips with sizes, weights and prices up to the 64-bit limit. Each was quoted or refused.
- Odd JSON: repeated, unknown and null fields, numbers as text or with exponents, a byte order mark, the wrong encoding, deep nesting, and a file that's empty, cut short or given twice over. Ids and names with line breaks, escapes and commas.
- A link, a pipe and a folder as input, and a full or closed output.
- Large loads. The slowest single job was 24,000 cartons with a load limit, at 31 s.
