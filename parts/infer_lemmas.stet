// Why the types with the lowest score at the root have just the typings that are best overall.

part of coerce

spec fn Priced.is_best_type(self, target: T) -> Bool {
  @scores.get(target) is some(lowest) and every _, score in @scores { lowest <= score }
}

proof fn best_types_are_best<T: Key + Copy + Owned>(
  rules: Rules<T>,
  priced: Priced<T>,
  expr: Expr<T>,
) {
  require rules.is_priced(priced, expr)
  claim every tree: Typed<T> {
    rules.is_best_overall(tree, expr)
      == (priced.is_best_type(tree.result_type())
        and rules.attains(tree, expr, priced, tree.result_type()))
  } by {
    no_typing_is_better(rules, priced, expr)
  }
}
