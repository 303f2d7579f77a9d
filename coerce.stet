// Rewrites a mixed-type expression tree with every conversion made explicit.
//
// Throughout, T is how the caller names its types. That's usually a variant such as
// `whole | decimal | date | text`, or Text if the types are only known at run time.

pub module

import graph { Graph }

part parts/trees, parts/rules, parts/costs

// Trees are walked by recursion, so one with more levels than this fails with TooDeep before it can
// overflow the stack.
pub const max_levels = 4096

// Returns every type that the expression can be given, with the lowest cost of giving it that type.
pub fn Rules.costs(self, expr: Expr<T>) -> Map<T, Int> fails TooDeep { @price(expr).costs }
