// Why the pass down the tree only runs out of levels if a best typing is too deep.

part of coerce

// Whether each best way to give the node the target type has at most this many levels.
spec fn Rules.all_within(self, expr: Expr<T>, priced: Priced<T>, target: T, levels: Int) -> Bool {
  every tree: Typed<T> {
    if @attains(tree, expr, priced, target) { tree.is_within(levels) }
  }
}

// Any best typing can go below a best step, so those have to fit in one level less.
proof fn parts_are_within<T: Key + Copy + Owned>(
  rules: Rules<T>,
  priced: Priced<T>,
  expr: Expr<T>,
  step: Step<T>,
  levels: Int,
) {
  spec target = step.result_type()
  spec is_shallow = rules.all_within(expr, priced, target, levels)

  require rules.is_priced(priced, expr), rules.is_best_step(step, expr, priced, target)

  claim if is_shallow { levels > 0 }
  claim if is_shallow and step is :convert(conversion) {
    rules.all_within(expr, priced, conversion.from, levels - 1)
  }

  claim if is_shallow and step is :call(signature) {
    every at in 0..priced.arguments.size {
      rules.all_within(
        expr.arguments()[at],
        priced.arguments[at],
        signature.parameters[at],
        levels - 1,
      )
    }
  }

  if not is_shallow { return }

  if step is :convert(conversion) {
    prove every inner: Typed<T> {
      if rules.attains(inner, expr, priced, conversion.from) { inner.is_within(levels - 1) }
    } by {
      prove rules.attains(:convert(conversion, inner), expr, priced, target)
    }
  }

  if step is :call(signature) {
    prove every at in 0..priced.arguments.size {
      every chosen: Typed<T> {
        if rules.attains(
          chosen,
          expr.arguments()[at],
          priced.arguments[at],
          signature.parameters[at],
        ) {
          chosen.is_within(levels - 1)
        }
      }
    } by {
      argument_is_within(rules, priced, expr, signature, levels, at, chosen, [])
    }
  }
}

// Extends best typings of a call's first few arguments to one of the whole call, which has
// `chosen` at `position`.
proof fn argument_is_within<T: Key + Copy + Owned>(
  rules: Rules<T>,
  priced: Priced<T>,
  expr: Expr<T>,
  signature: Signature<T>,
  levels: Int,
  position: Int,
  chosen: Typed<T>,
  done: List<Typed<T>>,
) {
  spec written = expr.arguments()
  spec parameters = signature.parameters

  require rules.is_priced(priced, expr)
  require rules.is_best_step(:call(signature), expr, priced, signature.returns)
  require rules.all_within(expr, priced, signature.returns, levels)
  require 0 <= position < written.size, done.size <= written.size
  require rules.attains(chosen, written[position], priced.arguments[position], parameters[position])
  require if position < done.size { done[position] == chosen }
  require every at in 0..done.size { rules.is_typing(done[at], written[at], parameters[at]) }
  require total_score(done) == lowest_total(parameters, priced.arguments, done.size)
  decreases written.size - done.size

  claim chosen.is_within(levels - 1)

  if done.size == written.size {
    prove rules.attains(:call(signature, done), expr, priced, signature.returns)
  } else if done.size == position {
    argument_is_within(rules, priced, expr, signature, levels, position, chosen, done + [chosen])
  } else {
    below = priced.arguments[done.size]
    prove every next: Typed<T> {
      if rules.attains(next, written[done.size], below, parameters[done.size]) {
        chosen.is_within(levels - 1)
      }
    } by {
      argument_is_within(rules, priced, expr, signature, levels, position, chosen, done + [next])
    }

    unfold rules.has_typing_at_score(
      written[done.size],
      parameters[done.size],
      below.scores[parameters[done.size]],
    )
  }
}
