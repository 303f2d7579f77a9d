# Notes

## Open questions about the spec
- **Is the time to copy out a place's signatures extra too?** Listing ties should take about three times as long as typing, apart from copying each place's path and subtree. But if thousands of signatures tie among a few hundred types, just copying them takes longer than typing, and listing can take about four times as long. Here that copy counts as extra.

## Rules that must always hold
The *best* typings are those with the lowest cost and, among these, the lowest rank. A typing that doesn't keep my pins doesn't count as one. If I name a wanted type, only typings of that type count. If I don't, those of every type do.

1. Every operator receives exactly the types that it declares, and the whole tree has the type that I asked for, if I named one.
2. The result is my expression, with nothing added but conversions that I declared.
3. No other typing costs less. With no wanted type, no typing of any type does.
4. A lossy conversion appears only where I allowed it.
5. A tie is never settled behind my back. If two typings are the best, I'm shown both, and I'm never told of a tie that isn't one.
6. An expression is refused only if it really can't be typed, and then I'm shown the smallest subtree that can't. With no wanted type, it's refused only if it can have no type at all.
7. A rank only chooses among the cheapest typings. It never buys a dearer one, or a loss that I didn't allow.
8. A pinned call gets exactly its pinned signature, or the expression is refused.
9. Every disagreement between best typings is at or inside a listed place, and every listed place is a real tie.
10. If I pass no limit, no depth of expression or of conversions causes a panic, even when I print the answer or ask its cost. That holds on a thread with 2 MiB of stack, in JavaScript and in Wasm, with types as large as a pair of texts.
11. A language is refused exactly when it has a loop whose total cost and total rank are both 0, and the loop that's named is such a one.

## Other rules that a user would notice
- A loss is allowed by node. I mark a node, and only that node's value may go through lossy conversions.
- Conversions chain, and a chain costs the sum of its steps. So declaring whole to text and text to date also lets a whole number become a date.
- A conversion from a type to itself is ignored, so it's never a loop. A lossy conversion can be part of one.
- The default limit on levels is one number everywhere, and may not be under 512.
- A signature or a conversion that's declared twice counts once, at its lowest rank, and doesn't tie with itself. A place lists such a signature where it was first declared, at any rank.
- Two conversions may join the same types, such as a cheap lossy one and a costly exact one. At equal cost and rank they tie, wherever both are allowed.
- Only the total cost and the total rank decide. Fewer conversions, or exact ones, don't break a tie, so a free conversion can tie with no conversion.
- If three or more typings tie, the order of the rules decides which two are shown. So if only some of them are too deep, it also decides whether the call fails with TooDeep.
- A reason lists types of equal cost in no promised order, and ranks may change it.
- Pinning a leaf fails, and pinning a call again replaces its pin.
- If an operator has signatures for the call's number of arguments, but the call is pinned to a declared one for another number, the reason is that the arguments don't fit the pin.
