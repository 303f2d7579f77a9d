# Notes

## Rules that must always hold
The *best* typings are those with the lowest cost and, among these, the lowest rank. A typing that doesn't keep my pins doesn't count as one. If I name a wanted type, only typings of that type count. If I don't, those of every type do.

1. The result is my expression, with nothing added but conversions that I declared. Every operator receives exactly the types that it declares, and the whole tree has the type that I asked for, if I named one.
2. No other typing costs less. A rank only chooses among the cheapest.
3. A lossy conversion appears only where I allowed it, whatever the ranks.
4. A pinned call gets exactly its pinned signature, or the expression is refused.
5. A tie is never settled behind my back, and I'm never told of a tie that isn't one. If two typings are the best, I'm shown both. If I list the ties, every disagreement between best typings is at or inside a listed place.
6. An expression is refused only if it has no typing that counts, and then I'm shown the smallest subtree that can't be typed.
7. A language is refused exactly when it has a loop whose total cost and total rank are both 0, and the loop that's named is such a one.
8. If I pass no limit, no depth of expression or of conversions causes a panic, even when I print the answer or ask its cost. That holds on a thread with 2 MiB of stack, in JavaScript and in Wasm, with types as large as a pair of texts. The default limit is one number everywhere, and may not be under 512.

## Other rules that a user would notice
- A lossy conversion can be part of a loop that gets a language refused.
- A signature or a conversion that's declared twice counts once, at its lowest rank, and doesn't tie with itself. A place lists such a signature where it was first declared, at any rank.
- Two conversions may join the same types, such as a cheap lossy one and a costly exact one. At equal cost and rank they tie, wherever both are allowed, since having fewer conversions or exact ones never breaks a tie.
- If three or more typings tie, the order of the declarations decides which two are shown. So if only some of them are too deep, it also decides whether the call fails with TooDeep.
- A reason lists types of equal cost in no promised order, and ranks may change it.
- Pinning a call again replaces its pin.
