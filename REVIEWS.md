# Reviews

## 2027-01-07, a second look at the same code
**One bug was found:** a panic on a deep formula, where README.md's advice says that the default limit will do. No wrong answer was found.

### Bug: a long sum panics on a 2 MiB stack, which is a Rust thread's default
- **Input.** The types are Text, with one signature, `+` from ("decimal", "decimal") to "decimal", and no conversions. The formula is `x + x + …` with 4,000 terms, nested to the left, so it has 4,000 levels. An `export fn` builds it and asks about it with the default limit. That's built with `stet release --lib rust`, and called inside a plain `std::thread::spawn`, on x86-64 Linux.
- **Right answer.** `ties` and `infer_ties` give an empty list. README.md says that a tree can have 4,096 levels and that a deeper one fails with `TooDeep`. It tells a caller to lower the limit "on a thread whose stack is 1 MiB or less", and this thread has twice that. Its other warning is about very large values for a type, and Text is a kind that it recommends.
- **What it did.** `resolve` types the formula, but `ties` and `infer_ties` run out of stack and panic. The host gets "the call was stopped, as it went too deep: Depth at …/parts/places.stet:85". With `(Text, Text)` as the types, such as a kind and its unit, all five calls panic, at parts/costs.stet:28. They do so at 5,000 terms too, where the right answer is `TooDeep`.
- **Its edges.** Both kinds of type work at 3,500 terms, and on a 3 MiB stack. At 2 MiB, `ties` gets to about 3,990 levels with Text, and 3,630 with pairs. At 1.5 MiB, `resolve` stops short of 4,096 even with a variant of two cases.

The first review's gap 2 is related, but README.md warns of its cases, and not of this one.

### What else was tried
- "With a wanted type, every answer stays as it is." On 93,751 random languages, with formulas of up to 14,794 nodes, `resolve`, `ties` and `costs` gave the same printed answers as the code before `infer` (255711d), at the default limit and at low ones. On the half with no ranks or pins, `resolve` and `costs` also agreed with the code before those (ac5b19c).
- Those formulas were grown from a known typing, and a third were then spoiled. The rest were never refused, and never cost more than that typing. Doubling and shuffling the declarations changed no typed tree, tie's path or refusal's path. Pinning every listed place at once, round after round, always kept the cost and the rank.
- A user's project: `stet release`, `stet prove deps`, a claim of its own that rests on `resolve` and `infer` with its own variant, and `Rules` as a constant. Types that are Decimals, ranged Ints, Chars, Durations, Frozen values, and records that can't be printed. All of these work.
- Text, pairs of Texts and `[Int; 7]` fit the advised 256 levels in JavaScript and Wasm. With Text, 4,094 levels fit in a built program and its tasks.
- Keys that are 2^32 or 2^48 apart, 10,000 repeats of a rule, a 100 MB label, 4,000 mistakes in one formula, and pinning each of a million levels. Each call took under half a second. A million nodes took 452 MB, as README.md says, and a million calls, of which 600,000 failed, leaked nothing.

### For the owner to decide
These aren't bugs, since README.md or NOTES.md gives each rule, but each could hurt a user.
1. **A chain can accept a formula that's a mistake.** With whole to text and text to date declared, `year(qty)` is typed as `year(qty: whole -> text -> date): whole`. A designer can't say that a conversion mustn't be chained.
2. **A formula's writer can't pin every tie.** Let decimal convert to text at cost 4, or lossily to whole at 3 and then to text at 1. If `price` is allowed a loss and text is wanted, the exact route ties with the lossy one, and there's no signature to pin. In the random cases, a third of the ties ended at a place with no choice of signature.
3. **Memory can be far larger than the formula.** With 1,000 units that each convert to and from a base, a sum of 4,000 terms takes 790 MB and 2 s. Listing 65,536 ties at depth 4,000 takes 2.1 GB, where `resolve` takes 160 MB. Only levels are limited, so a server that types strangers' formulas needs its own limit on nodes.

## 2027-01-07, after "Type a formula that has no wanted type"
**No bug was found.**

### What was tried
- README.md's three programs, in another project that adds the package. They print what it says.
- 60,000 random languages and formulas with Text types, compared with a separate brute-force model. They had ranks, pins, losses, free conversions, repeated declarations and costs near 2^32. `resolve`, `infer`, both lists of ties, `costs`, printed trees and named free loops all agreed, and `infer` gave exactly `resolve`'s answer wherever one type was best.
- Types that are optionals, Bools, tuples, lists, records and a recursive variant, and names that are empty, not ASCII, or like the printed syntax. The tests of `infer` pass as JavaScript and Wasm too.
- A call with a million arguments, a free chain and a free loop of a million types, a tie under 2,000 conversions, 65,536 ties at depth 4,000, and an expression a million levels deep, which is refused as too deep. Each timed call took under a second.

### For the owner to decide
None of these is counted as a bug, but each could hurt a user. The likeliest comes first.
1. **One free conversion makes plain cells ambiguous.** With whole to decimal at cost 0 and rank 0, `infer` calls `qty` and `+(qty, qty)` ambiguous. That's so even if ranks on signatures settle the formula for every wanted type. `infer_ties` then offers one signature for the sum, and pinning it changes nothing, so a formula's writer is stuck until the designer ranks the conversion. Should the unconverted type win? This is an open question in NOTES.md.
2. **The default limit on levels panics on a small stack.** A sum of 4,096 terms runs out of stack in JavaScript and in Wasm, where 2,000 terms work. So does a native program with `[Int; 512]` as its types, at 4,096 levels but not at 1,024. README.md warns of both, but a caller who leaves out `level_limit` gets a panic and not `TooDeep`. Comparing two million-level expressions with `==` panics too.
3. **`ties` and `infer_ties` can be much slower than `resolve`,** though README.md says "about as long". It's usually a few times at most, but not where many signatures tie:
   - Take 10 Text types that each convert to the next at cost 1, with `*` for each, and `sum` for each with 1 to 255 arguments. Let `qty` have the first type and `price` the last. For 5,000 cells of `*(sum(qty), price)`, `resolve` takes 0.6 s and `ties` 6.2 s. With 6 types they take 0.3 s and 0.4 s.
   - Let `null()` have N types that each convert to `any` at cost 1, and let `show` take `any`. For `show(null())`, the time of `ties` grows with N squared. It's 1 ms for 1,000 types, and 1.3 s for 30,000, where `resolve` takes 6 ms.
4. **Two types can't convert to each other for free, even with ranks.** `Rules.new` refuses a to b and b to a at cost 0 and rank 1, though the ranks would keep a value from going around. A language with aliases has to charge for one direction, which then shows in its costs.
5. **The order of declarations can decide between a tie and `TooDeep`.** Let a leaf reach the wanted type by chains of one, two and three conversions, all at the same cost, with a limit of 3 levels. One order fails, and another gives the tie. NOTES.md says so.
