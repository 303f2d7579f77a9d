// Rewrites a mixed-type expression tree with every conversion made explicit.

pub module
