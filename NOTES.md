# Notes

## Open questions about the spec
- **Where is a loss allowed?** The spec says "only where the user allowed it". Here that's a place in the tree: the user marks a node, and only that node's value may go through lossy conversions.
- **Do conversions chain?** The spec doesn't say. Here they do, and a chain costs the sum of its steps.
- **May a conversion be free?** Here it may. But free conversions that lead around in a loop are refused, since they'd give a value endlessly many equally cheap typings.

## Rules that must always hold
1. Every operator receives exactly the types that it declares, and the whole tree has the type that I asked for.
2. The result is my expression, with nothing added but conversions that I declared.
3. No other typing costs less.
4. A lossy conversion appears only where I allowed it.
5. A tie is never settled behind my back. If two typings are the cheapest, I'm shown both, and I'm never told of a tie that isn't one.
6. An expression is refused only if it really can't be typed, and then I'm shown the smallest subtree that can't.

## Other rules that a user would notice
- A signature or a conversion that's declared twice counts once, and doesn't tie with itself.
- Two conversions may join the same types, such as a cheap lossy one and a costly exact one. At equal cost they tie, wherever both are allowed.
- Only the total cost decides. Fewer conversions, or exact ones, don't break a tie, so a free conversion can tie with no conversion.
