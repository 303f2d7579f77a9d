// Why the best typings are just those that are made of best steps. The lemmas on depth, ambiguity,
// places and inferred types all build on these.

part of coerce

spec fn Step.result_type(self) -> T {
  match self {
    :leaf(_, own_type) => own_type
    :call(signature) => signature.returns
    :convert(conversion) => conversion.to
  }
}

// Whether the step can be taken at this node, and gives the target type at its recorded score.
spec fn Rules.is_best_step(
  self,
  step: Step<T>,
  expr: Expr<T>,
  priced: Priced<T>,
  target: T,
) -> Bool {
  lowest = priced.scores.get(target) else return false
  match step {
    :leaf(label, own_type) =>
      own_type == target and lowest == (0, 0) and expr.node == :leaf(label, own_type)
    :call(signature) => @has_signature(signature)
      and signature.returns == target
      and expr.node is :call(operator, _)
      and signature.operator == operator
      and expr.keeps_pin(signature)
      and fits(signature.parameters, priced.arguments)
      and lowest == lowest_call(signature, priced.arguments)
    :convert(conversion) => @has_conversion(conversion)
      and conversion.to == target
      and conversion.is_allowed(expr.allows_loss)
      and priced.scores.get(conversion.from) is some(before)
      and lowest == plus(before, conversion.score())
  }
}

// Whether every best way to give the node the step's type has this step at its top.
spec fn Rules.is_only_step(self, step: Step<T>, expr: Expr<T>, priced: Priced<T>) -> Bool {
  @is_best_step(step, expr, priced, step.result_type()) and every other: Step<T> {
    if @is_best_step(other, expr, priced, step.result_type()) { other == step }
  }
}

// Whether the tree is a typing that scores just what was recorded for its type.
spec fn Rules.attains(self, tree: Typed<T>, expr: Expr<T>, priced: Priced<T>, target: T) -> Bool {
  @is_typing(tree, expr, target)
    and priced.scores.get(target) is some(lowest)
    and tree.score() == lowest
}

// The typings that attain a recorded score are just the best ones.
proof fn attaining_is_best<T: Key + Copy + Owned>(
  rules: Rules<T>,
  priced: Priced<T>,
  expr: Expr<T>,
  target: T,
) {
  require rules.is_priced(priced, expr)
  claim every tree: Typed<T> {
    rules.is_best(tree, expr, target) == rules.attains(tree, expr, priced, target)
  }

  no_typing_is_better(rules, priced, expr)
}

// A best typing is a best step on top of best typings.
proof fn parts_attain<T: Key + Copy + Owned>(
  rules: Rules<T>,
  priced: Priced<T>,
  tree: Typed<T>,
  expr: Expr<T>,
  target: T,
) {
  require rules.is_priced(priced, expr), rules.attains(tree, expr, priced, target)
  claim rules.is_best_step(tree.top(), expr, priced, target)
  claim if tree is :convert(conversion, inner) {
    rules.attains(inner, expr, priced, conversion.from)
  }

  claim if tree is :call(signature, arguments) {
    every at in 0..arguments.size {
      rules.attains(
        arguments[at],
        expr.arguments()[at],
        priced.arguments[at],
        signature.parameters[at],
      )
    }
  }

  scores_are_lower_bounds(rules, priced, tree, expr, target)
  if tree is :call(signature, arguments) {
    // The arguments' total is the lowest that it can be, so none of them is over its own bound.
    totals_compare(signature.parameters, priced.arguments, arguments, arguments.size)
    prove arguments[..arguments.size] == arguments
  }
}

proof fn some_step_is_best<T: Key + Copy + Owned>(
  rules: Rules<T>,
  priced: Priced<T>,
  expr: Expr<T>,
  target: T,
) {
  require rules.is_priced(priced, expr), priced.scores.has(target)
  claim any step: Step<T> { rules.is_best_step(step, expr, priced, target) }

  prove every tree: Typed<T> {
    if rules.attains(tree, expr, priced, target) {
      rules.is_best_step(tree.top(), expr, priced, target)
    }
  } by {
    parts_attain(rules, priced, tree, expr, target)
  }
}

spec fn Rules.is_taken(self, step: Step<T>, expr: Expr<T>, priced: Priced<T>) -> Bool {
  opaque
  any tree: Typed<T> {
    @attains(tree, expr, priced, step.result_type()) and tree.top() == step
  }
}

// Each best step is at the top of some best typing.
proof fn step_is_taken<T: Key + Copy + Owned>(
  rules: Rules<T>,
  priced: Priced<T>,
  expr: Expr<T>,
  step: Step<T>,
) {
  spec target = step.result_type()

  require rules.is_priced(priced, expr), rules.is_best_step(step, expr, priced, target)

  claim rules.is_taken(step, expr, priced)

  match step {
    :leaf(label, own_type) => top_is_taken(rules, priced, expr, :leaf(label, own_type))
    :call(signature) => {
      call_is_real(rules, expr, signature, priced.arguments, [])
      unfold rules.has_call_at_score(expr, signature, priced.scores[target])
    }
    :convert(conversion) => {
      prove every inner: Typed<T> {
        if rules.attains(inner, expr, priced, conversion.from) {
          rules.is_taken(step, expr, priced)
        }
      } by {
        top_is_taken(rules, priced, expr, :convert(conversion, inner))
      }

      unfold rules.has_typing_at_score(expr, conversion.from, priced.scores[conversion.from])
    }
  }
}

proof fn top_is_taken<T: Key + Copy + Owned>(
  rules: Rules<T>,
  priced: Priced<T>,
  expr: Expr<T>,
  tree: Typed<T>,
) {
  require rules.attains(tree, expr, priced, tree.top().result_type())
  claim rules.is_taken(tree.top(), expr, priced)
}

// Any best typing of an argument can replace another in a best typing of its call.
proof fn argument_is_replaced<T: Key + Copy + Owned>(
  rules: Rules<T>,
  priced: Priced<T>,
  expr: Expr<T>,
  signature: Signature<T>,
  arguments: List<Typed<T>>,
  at: Int,
  chosen: Typed<T>,
) {
  require rules.is_priced(priced, expr),
    rules.attains(:call(signature, arguments), expr, priced, signature.returns)
  require 0 <= at < arguments.size
  require rules.is_best(chosen, expr.arguments()[at], signature.parameters[at])
  claim rules.attains(
    :call(signature, arguments.with_item_at(at, chosen)),
    expr,
    priced,
    signature.returns,
  )

  attaining_is_best(rules, priced.arguments[at], expr.arguments()[at], signature.parameters[at])
  parts_attain(rules, priced, :call(signature, arguments), expr, signature.returns)
}
