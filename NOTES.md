# Notes

## Open questions about the spec
- **Where is a loss allowed?** The spec says "only where the user allowed it". Here that's a place in the tree: the user marks a node, and only that node's value may go through lossy conversions.
- **Do conversions chain?** The spec doesn't say. Here they do, and a chain costs the sum of its steps. So declaring whole to text and text to date also lets a whole number become a date.
- **May a conversion be free?** Here it may. But free conversions that lead around in a loop are refused, since they'd give a value endlessly many equally cheap typings.
- **How deep may a tree be?** The spec sets no limit. Here it's 4,096 levels unless the caller passes another. That's more than fits in JavaScript, in Wasm or on a small thread, where a caller that keeps the default can panic. A default of 256 would fit, but would refuse a sum of 300 terms. Walking trees without recursion would avoid both, and means rewriting every pass and its proofs.

## Rules that must always hold
1. Every operator receives exactly the types that it declares, and the whole tree has the type that I asked for.
2. The result is my expression, with nothing added but conversions that I declared.
3. No other typing costs less.
4. A lossy conversion appears only where I allowed it.
5. A tie is never settled behind my back. If two typings are the cheapest, I'm shown both, and I'm never told of a tie that isn't one.
6. An expression is refused only if it really can't be typed, and then I'm shown the smallest subtree that can't.

## Other rules that a user would notice
- A signature or a conversion that's declared twice counts once, and doesn't tie with itself.
- Two conversions may join the same types, such as a cheap lossy one and a costly exact one. At equal cost they tie, wherever both are allowed.
- Only the total cost decides. Fewer conversions, or exact ones, don't break a tie, so a free conversion can tie with no conversion.
- If three or more typings tie, the order of the rules decides which two are shown. So if only some of them are too deep, it also decides whether the call fails with TooDeep.
