// Rewrites a mixed-type expression tree with every conversion made explicit.
//
// Throughout, T is how the caller names its types. That's usually a variant such as
// `whole | decimal | date | text`, or Text if the types are only known at run time.

pub module

import graph { Graph }

part parts/trees, parts/rules
