// Why the types that a reason lists, in the order of their recorded costs, are the right ones.

part of coerce

// Whether the list has each key of `costs` once, with the cheapest first.
spec fn are_by_cost<T: Key + Copy + Owned>(types: [T], costs: Map<T, Int>) -> Bool {
  (every each: T { types.has(each) == costs.has(each) }) and every later in 0..types.size {
    every earlier in 0..later {
      types[earlier] != types[later]
        and costs.get(types[later]) is some(limit)
        and is_at_most(costs, types[earlier], limit)
    }
  }
}

proof fn types_are_listed<T: Key + Copy + Owned>(
  rules: Rules<T>,
  priced: Priced<T>,
  expr: Expr<T>,
) {
  require rules.is_priced(priced, expr)
  claim every types: List<T> {
    if are_by_cost(types, priced.costs) { rules.lists_types(types, expr) }
  } by {
    listed_by_cost(rules, priced, expr, types)
  }
}

proof fn arguments_types_are_listed<T: Key + Copy + Owned>(
  rules: Rules<T>,
  priced: Priced<T>,
  expr: Expr<T>,
) {
  require rules.is_priced(priced, expr)
  claim every at in 0..priced.arguments.size {
    every types: List<T> {
      if are_by_cost(types, priced.arguments[at].costs) {
        rules.lists_types(types, expr.arguments()[at])
      }
    }
  } by {
    listed_by_cost(rules, priced.arguments[at], expr.arguments()[at], types)
  }
}

proof fn listed_by_cost<T: Key + Copy + Owned>(
  rules: Rules<T>,
  priced: Priced<T>,
  expr: Expr<T>,
  types: [T],
) {
  require rules.is_priced(priced, expr), are_by_cost(types, priced.costs)
  claim rules.lists_types(types, expr)

  no_typing_is_cheaper(rules, priced, expr)
  prove every each in types {
    any tree: Typed<T> { rules.is_typing(tree, expr, each) }
  } by {
    unfold rules.has_typing_at_cost(expr, each, priced.costs[each])
  }

  prove every later in 0..types.size {
    every earlier in 0..later { rules.costs_no_more(expr, types[earlier], types[later]) }
  } by {
    unfold rules.has_typing_at_cost(expr, types[earlier], priced.costs[types[earlier]])
  }
}
