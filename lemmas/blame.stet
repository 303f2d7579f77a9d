// Why a refusal blames the right subtree, and its reason lists the right types.

part of coerce

spec fn Rules.is_culprit(self, found: Culprit<T>, expr: Expr<T>) -> Bool {
  expr.has_subtree(found.expr)
    and @is_priced(found.priced, found.expr)
    and not @is_typable(found.expr)
    and found.size == found.expr.node_count()
}

spec fn Rules.is_leftmost(self, found: Culprit<T>, expr: Expr<T>) -> Bool {
  expr.leads_to(found.path_up.reversed(), found.expr)
    and @is_clear_left_of(expr, found.path_up.reversed(), found.size)
}

spec fn Rules.none_smaller(self, smallest: Culprit<T>?, expr: Expr<T>) -> Bool {
  every each: Expr<T> {
    if expr.has_subtree(each) and not @is_typable(each) {
      smallest is some(found) and found.size <= each.node_count()
    }
  }
}

// Whether the list has each key of `scores` once, with the cheapest first.
spec fn are_by_cost<T: Key + Copy + Owned>(types: [T], scores: Map<T, Score>) -> Bool {
  (every each: T { types.has(each) == scores.has(each) }) and every later in 0..types.size {
    every earlier in 0..later {
      types[earlier] != types[later]
        and scores.get(types[later]) is some(limit)
        and scores.get(types[earlier]) is some(score)
        and score.0 <= limit.0
    }
  }
}

proof fn types_are_listed<T: Key + Copy + Owned>(
  rules: Rules<T>,
  priced: Priced<T>,
  expr: Expr<T>,
) {
  require rules.is_priced(priced, expr)
  claim every types: List<T> {
    if are_by_cost(types, priced.scores) { rules.lists_types(types, expr) }
  } by {
    listed_by_cost(rules, priced, expr, types)
  }
}

proof fn arguments_types_are_listed<T: Key + Copy + Owned>(
  rules: Rules<T>,
  priced: Priced<T>,
  expr: Expr<T>,
) {
  require rules.is_priced(priced, expr)
  claim every at in 0..priced.arguments.size {
    every types: List<T> {
      if are_by_cost(types, priced.arguments[at].scores) {
        rules.lists_types(types, expr.arguments()[at])
      }
    }
  } by {
    listed_by_cost(rules, priced.arguments[at], expr.arguments()[at], types)
  }
}

proof fn listed_by_cost<T: Key + Copy + Owned>(
  rules: Rules<T>,
  priced: Priced<T>,
  expr: Expr<T>,
  types: [T],
) {
  require rules.is_priced(priced, expr), are_by_cost(types, priced.scores)
  claim rules.lists_types(types, expr)

  no_typing_is_better(rules, priced, expr)
  prove every each in types {
    any tree: Typed<T> { rules.is_typing(tree, expr, each) }
  } by {
    unfold rules.has_typing_at_score(expr, each, priced.scores[each])
  }

  prove every later in 0..types.size {
    every earlier in 0..later { rules.costs_no_more(expr, types[earlier], types[later]) }
  } by {
    unfold rules.has_typing_at_score(expr, types[earlier], priced.scores[types[earlier]])
  }
}
