# coerce
A Stet package that rewrites a mixed-type expression tree with every conversion made explicit.
