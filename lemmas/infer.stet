// Why the types with the lowest score at the root have just the typings that are best overall.

part of coerce

spec fn Priced.is_best_type(self, target: T) -> Bool {
  @scores.get(target) is some(lowest) and every _, score in @scores { lowest <= score }
}

proof fn best_types_are_best<T: Key + Copy + Owned>(
  rules: Rules<T>,
  priced: Priced<T>,
  expr: Expr<T>,
) {
  require rules.is_priced(priced, expr)
  claim every tree: Typed<T> {
    rules.is_best_overall(tree, expr)
      == (priced.is_best_type(tree.result_type())
        and rules.attains(tree, expr, priced, tree.result_type()))
  } by {
    no_typing_is_better(rules, priced, expr)
  }
}

// If just one type is best, it has all the ties, and all the signatures that are used.
proof fn one_type_decides<T: Key + Copy + Owned>(
  rules: Rules<T>,
  priced: Priced<T>,
  expr: Expr<T>,
  best: T,
) {
  require rules.is_priced(priced, expr), priced.is_best_type(best)
  require every each: T {
    if priced.is_best_type(each) { each == best }
  }

  claim every path: List<Size> {
    rules.is_tie_overall(expr, path) == rules.is_tie(expr, best, path)
  }

  claim every path: List<Size> {
    every each: Signature<T> {
      rules.is_used_overall(expr, path, each) == rules.is_used(expr, best, path, each)
    }
  }

  prove every tree: Typed<T> {
    rules.is_best_overall(tree, expr) == rules.is_best(tree, expr, best)
  } by {
    best_types_are_best(rules, priced, expr)
    attaining_is_best(rules, priced, expr, best)
  }
}

// Typings of different types have different signatures or conversions at the root.
proof fn two_types_tie<T: Key + Copy + Owned>(
  rules: Rules<T>,
  priced: Priced<T>,
  expr: Expr<T>,
  one: T,
  other: T,
) {
  require rules.is_priced(priced, expr), one != other
  require priced.is_best_type(one), priced.is_best_type(other)
  claim rules.is_tie_overall(expr, [])

  best_types_are_best(rules, priced, expr)
}

// The signatures that are used at the root are just the best ones that return a best type.
proof fn best_calls_are_used<T: Key + Copy + Owned>(
  rules: Rules<T>,
  priced: Priced<T>,
  expr: Expr<T>,
  types: Set<T>,
) {
  require rules.is_priced(priced, expr)
  require every each: T { types.has(each) == priced.is_best_type(each) }
  claim every each: Signature<T> {
    rules.is_used_overall(expr, [], each) == rules.is_best_call(each, expr, priced, types)
  } by {
    best_types_are_best(rules, priced, expr)
    if rules.is_best_call(each, expr, priced, types) {
      step_is_taken(rules, priced, expr, :call(each))
    } else {
      // A conversion never lowers a score, so a best one to a best type comes from a best type.
      prove every target in types { rules.has_sources(types, expr, priced, target) }
      prove every tree: Typed<T> {
        if rules.is_best_overall(tree, expr) { tree.signature_at([]) != each }
      } by {
        signature_is_found(rules, priced, expr, types, tree.result_type(), tree)
      }
    }
  }
}
