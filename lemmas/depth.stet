// Why the pass down the tree only runs out of levels if a best typing is too deep.

part of coerce

// Whether each best way to give the node the target type has at most this many levels.
spec fn Rules.all_within(self, expr: Expr<T>, priced: Priced<T>, target: T, levels: Int) -> Bool {
  every tree: Typed<T> {
    if @attains(tree, expr, priced, target) { tree.is_within(levels) }
  }
}

// Any best typing can go below a best step, so those have to fit in one level less.
proof fn parts_are_within<T: Key + Copy + Owned>(
  rules: Rules<T>,
  priced: Priced<T>,
  expr: Expr<T>,
  step: Step<T>,
  levels: Int,
) {
  spec target = step.result_type()
  spec is_shallow = rules.all_within(expr, priced, target, levels)

  require rules.is_priced(priced, expr), rules.is_best_step(step, expr, priced, target)

  claim if is_shallow { levels > 0 }
  claim if is_shallow and step is :convert(conversion) {
    rules.all_within(expr, priced, conversion.from, levels - 1)
  }

  claim if is_shallow and step is :call(signature) {
    every at in 0..priced.arguments.size {
      rules.all_within(
        expr.arguments()[at],
        priced.arguments[at],
        signature.parameters[at],
        levels - 1,
      )
    }
  }

  if not is_shallow { return }

  if step is :convert(conversion) {
    prove every inner: Typed<T> {
      if rules.attains(inner, expr, priced, conversion.from) { inner.is_within(levels - 1) }
    } by {
      prove rules.attains(:convert(conversion, inner), expr, priced, target)
    }
  }

  if step is :call(signature) {
    prove every at in 0..priced.arguments.size {
      every chosen: Typed<T> {
        if rules.attains(
          chosen,
          expr.arguments()[at],
          priced.arguments[at],
          signature.parameters[at],
        ) {
          chosen.is_within(levels - 1)
        }
      }
    } by {
      argument_is_within(rules, priced, expr, signature, levels, at, chosen)
    }
  }
}

// A best typing of an argument is in some best typing of its call, one level down.
proof fn argument_is_within<T: Key + Copy + Owned>(
  rules: Rules<T>,
  priced: Priced<T>,
  expr: Expr<T>,
  signature: Signature<T>,
  levels: Int,
  at: Int,
  chosen: Typed<T>,
) {
  spec target = signature.returns

  require rules.is_priced(priced, expr), rules.is_best_step(:call(signature), expr, priced, target)
  require rules.all_within(expr, priced, target, levels), 0 <= at < expr.arguments().size
  require rules.attains(
    chosen,
    expr.arguments()[at],
    priced.arguments[at],
    signature.parameters[at],
  )

  claim chosen.is_within(levels - 1)

  attaining_is_best(rules, priced.arguments[at], expr.arguments()[at], signature.parameters[at])
  step_is_taken(rules, priced, expr, :call(signature))
  prove every tree: Typed<T> {
    if rules.attains(tree, expr, priced, target) and tree.top() == :call(signature) {
      chosen.is_within(levels - 1)
    }
  } by {
    if tree is :call(_, arguments) {
      argument_is_replaced(rules, priced, expr, signature, arguments, at, chosen)
    }
  }
}
