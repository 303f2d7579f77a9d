# Reviews

## 2027-01-07, after "Type a formula that has no wanted type"
**No bug was found.**

### What was tried
- README.md's three programs, in another project that adds the package. They print what it says.
- 60,000 random languages and formulas with Text types, compared with a separate brute-force model. They had ranks, pins, losses, free conversions, repeated declarations and costs near 2^32. `resolve`, `infer`, both lists of ties, `costs`, printed trees and named free loops all agreed, and `infer` gave exactly `resolve`'s answer wherever one type was best.
- Types that are optionals, Bools, tuples, lists, records and a recursive variant, and names that are empty, not ASCII, or like the printed syntax. The tests of `infer` pass as JavaScript and Wasm too.
- A call with a million arguments, a free chain and a free loop of a million types, a tie under 2,000 conversions, 65,536 ties at depth 4,000, and an expression a million levels deep, which is refused as too deep. Each timed call took under a second.

### For the owner to decide
None of these is counted as a bug, but each could hurt a user. The likeliest comes first.
1. **One free conversion makes plain cells ambiguous.** With whole to decimal at cost 0 and rank 0, `infer` calls `qty` and `+(qty, qty)` ambiguous. That's so even if ranks on signatures settle the formula for every wanted type. `infer_ties` then offers one signature for the sum, and pinning it changes nothing, so a formula's writer is stuck until the designer ranks the conversion. Should the unconverted type win? This is an open question in NOTES.md.
2. **The default limit on levels panics on a small stack.** A sum of 4,096 terms runs out of stack in JavaScript and in Wasm, where 2,000 terms work. So does a native program with `[Int; 512]` as its types, at 4,096 levels but not at 1,024. README.md warns of both, but a caller who leaves out `level_limit` gets a panic and not `TooDeep`. Comparing two million-level expressions with `==` panics too.
3. **`ties` and `infer_ties` can be much slower than `resolve`,** though README.md says "about as long". It's usually a few times at most, but not where many signatures tie:
   - Take 10 Text types that each convert to the next at cost 1, with `*` for each, and `sum` for each with 1 to 255 arguments. Let `qty` have the first type and `price` the last. For 5,000 cells of `*(sum(qty), price)`, `resolve` takes 0.6 s and `ties` 6.2 s. With 6 types they take 0.3 s and 0.4 s.
   - Let `null()` have N types that each convert to `any` at cost 1, and let `show` take `any`. For `show(null())`, the time of `ties` grows with N squared. It's 1 ms for 1,000 types, and 1.3 s for 30,000, where `resolve` takes 6 ms.
4. **Two types can't convert to each other for free, even with ranks.** `Rules.new` refuses a to b and b to a at cost 0 and rank 1, though the ranks would keep a value from going around. A language with aliases has to charge for one direction, which then shows in its costs.
5. **The order of declarations can decide between a tie and `TooDeep`.** Let a leaf reach the wanted type by chains of one, two and three conversions, all at the same cost, with a limit of 3 levels. One order fails, and another gives the tie. NOTES.md says so.
