// Why the pass up the tree records the lowest score of each type: no typing scores less, and some
// typing scores just that.

part of coerce

spec fn Typed.score(self) -> Score { (@total_cost(), @total_rank()) }

spec fn total_score<T: Key + Copy + Owned>(trees: [Typed<T>]) -> Score {
  (trees.sum(tree => tree.total_cost()), trees.sum(tree => tree.total_rank()))
}

spec fn plus(a: Score, b: Score) -> Score { (a.0 + b.0, a.1 + b.1) }

spec fn Rules.has_typing_at_score(self, expr: Expr<T>, wanted: T, score: Score) -> Bool {
  opaque
  any tree: Typed<T> { @is_typing(tree, expr, wanted) and tree.score() == score }
}

// The same, for a typing that has this signature at its top.
spec fn Rules.has_call_at_score(
  self,
  expr: Expr<T>,
  signature: Signature<T>,
  score: Score,
) -> Bool {
  opaque
  any tree: Typed<T> {
    @is_typing(tree, expr, signature.returns)
      and tree.top() == :call(signature)
      and tree.score() == score
  }
}

// At every node, each score is that of some typing, and no single step could lower it.
spec fn Rules.is_priced(self, priced: Priced<T>, expr: Expr<T>) -> Bool {
  priced.arguments.size == expr.arguments().size
    and (every at in 0..priced.arguments.size {
      @is_priced(priced.arguments[at], expr.arguments()[at])
    })
    and @are_real(priced.scores, expr)
    and @covers_node(priced.scores, expr, priced.arguments)
    and every source, _ in priced.scores {
      @covers_conversions(priced.scores, source, expr.allows_loss)
    }
}

spec fn Rules.are_real(self, scores: Map<T, Score>, expr: Expr<T>) -> Bool {
  every target, score in scores { @has_typing_at_score(expr, target, score) }
}

spec fn Rules.covers_node(
  self,
  scores: Map<T, Score>,
  expr: Expr<T>,
  arguments: [Priced<T>],
) -> Bool {
  match expr.node {
    :leaf(_, own_type) => is_at_most(scores, own_type, (0, 0))
    :call(operator, _) => every each in @signatures_of(operator) {
      covers_call(scores, expr, each, arguments)
    }
  }
}

spec fn covers_call<T: Key + Copy + Owned>(
  scores: Map<T, Score>,
  expr: Expr<T>,
  signature: Signature<T>,
  arguments: [Priced<T>],
) -> Bool {
  if expr.keeps_pin(signature) and fits(signature.parameters, arguments) {
    is_at_most(scores, signature.returns, lowest_call(signature, arguments))
  } else {
    true
  }
}

spec fn come_from_calls<T: Key + Copy + Owned>(
  scores: Map<T, Score>,
  expr: Expr<T>,
  signatures: [Signature<T>],
  arguments: [Priced<T>],
) -> Bool {
  every target, score in scores {
    any each in signatures {
      each.returns == target
        and expr.keeps_pin(each)
        and fits(each.parameters, arguments)
        and score == lowest_call(each, arguments)
    }
  }
}

spec fn Rules.covers_conversions(
  self,
  scores: Map<T, Score>,
  source: T,
  allows_loss: Bool,
) -> Bool {
  known = scores.get(source) else return true
  every each in @conversions_from(source) {
    if each.is_allowed(allows_loss) { is_at_most(scores, each.to, plus(known, each.score())) }
  }
}

spec fn is_at_most<T: Key + Copy + Owned>(scores: Map<T, Score>, target: T, limit: Score) -> Bool {
  scores.get(target) is some(score) and score <= limit
}

spec fn only_fell<T: Key + Copy + Owned>(before: Map<T, Score>, after: Map<T, Score>) -> Bool {
  every target, score in before { is_at_most(after, target, score) }
}

spec fn fits<T: Key + Copy + Owned>(parameters: [T], arguments: [Priced<T>]) -> Bool {
  parameters.size == arguments.size
    and every at in 0..arguments.size { arguments[at].scores.has(parameters[at]) }
}

// The score of giving the first `count` arguments their parameters' types.
spec fn lowest_total<T: Key + Copy + Owned>(
  parameters: [T],
  arguments: [Priced<T>],
  count: Int,
) -> Score {
  if not (0 < count <= parameters.size and count <= arguments.size) { return (0, 0) }
  plus(
    lowest_total(parameters, arguments, count - 1),
    arguments[count - 1].scores.get(parameters[count - 1]) else (0, 0),
  )
}

spec fn lowest_call<T: Key + Copy + Owned>(
  signature: Signature<T>,
  arguments: [Priced<T>],
) -> Score {
  plus(lowest_total(signature.parameters, arguments, arguments.size), (0, signature.rank))
}

// No typing scores less than the pass up the tree recorded for its type, and nor do its parts.
proof fn scores_are_lower_bounds<T: Key + Copy + Owned>(
  rules: Rules<T>,
  priced: Priced<T>,
  tree: Typed<T>,
  expr: Expr<T>,
  target: T,
) {
  require rules.is_priced(priced, expr), rules.is_typing(tree, expr, target)
  claim is_at_most(priced.scores, target, tree.score())
  claim if tree is :convert(conversion, inner) {
    is_at_most(priced.scores, conversion.from, inner.score())
  }

  claim if tree is :call(signature, arguments) {
    every at in 0..arguments.size {
      is_at_most(priced.arguments[at].scores, signature.parameters[at], arguments[at].score())
    }
  }

  if tree is :call(signature, arguments) {
    prove every at in 0..arguments.size {
      is_at_most(priced.arguments[at].scores, signature.parameters[at], arguments[at].score())
    } by {
      scores_are_lower_bounds(
        rules,
        priced.arguments[at],
        arguments[at],
        expr.arguments()[at],
        signature.parameters[at],
      )
    }

    // Each argument scores at least what was recorded for it, so their total does too.
    totals_compare(signature.parameters, priced.arguments, arguments, arguments.size)
  }

  if tree is :convert(conversion, inner) {
    scores_are_lower_bounds(rules, priced, inner, expr, conversion.from)
  }
}

// The same, for all typings at once.
proof fn no_typing_is_better<T: Key + Copy + Owned>(
  rules: Rules<T>,
  priced: Priced<T>,
  expr: Expr<T>,
) {
  require rules.is_priced(priced, expr)
  claim every target: T {
    every tree: Typed<T> {
      if rules.is_typing(tree, expr, target) { is_at_most(priced.scores, target, tree.score()) }
    }
  } by {
    scores_are_lower_bounds(rules, priced, tree, expr, target)
  }
}

proof fn totals_compare<T: Key + Copy + Owned>(
  parameters: [T],
  priced: [Priced<T>],
  trees: [Typed<T>],
  count: Int,
) {
  require 0 <= count <= trees.size, parameters.size == trees.size, priced.size == trees.size
  require every at in 0..trees.size {
    is_at_most(priced[at].scores, parameters[at], trees[at].score())
  }

  claim lowest_total(parameters, priced, count) <= total_score(trees[..count])
  claim if lowest_total(parameters, priced, count) == total_score(trees[..count]) {
    every at in 0..count {
      priced[at].scores.get(parameters[at]) is some(lowest) and lowest == trees[at].score()
    }
  }

  if count > 0 { totals_compare(parameters, priced, trees, count - 1) }
}

proof fn typable_if_priced<T: Key + Copy + Owned>(
  rules: Rules<T>,
  priced: Priced<T>,
  expr: Expr<T>,
) {
  require rules.is_priced(priced, expr)
  claim rules.is_typable(expr) == not priced.scores.is_empty()

  no_typing_is_better(rules, priced, expr)
}

// The next four lemmas show that each score that's recorded is that of some typing.
proof fn leaf_is_real<T: Key + Copy + Owned>(rules: Rules<T>, expr: Expr<T>) {
  claim if expr.node is :leaf(_, own_type) { rules.has_typing_at_score(expr, own_type, (0, 0)) }

  if expr.node is :leaf(label, own_type) { witness(rules, :leaf(label, own_type), expr, own_type) }
}

proof fn witness<T: Key + Copy + Owned>(rules: Rules<T>, tree: Typed<T>, expr: Expr<T>, target: T) {
  require rules.is_typing(tree, expr, target)
  claim rules.has_typing_at_score(expr, target, tree.score())
  claim if tree is :call(signature, _) { rules.has_call_at_score(expr, signature, tree.score()) }
}

proof fn conversion_is_real<T: Key + Copy + Owned>(
  rules: Rules<T>,
  expr: Expr<T>,
  conversion: Conversion<T>,
  before: Score,
) {
  require rules.has_conversion(conversion), conversion.is_allowed(expr.allows_loss)
  require rules.has_typing_at_score(expr, conversion.from, before)
  claim rules.has_typing_at_score(expr, conversion.to, plus(before, conversion.score()))

  prove every inner: Typed<T> {
    if rules.is_typing(inner, expr, conversion.from) and inner.score() == before {
      rules.has_typing_at_score(expr, conversion.to, plus(before, conversion.score()))
    }
  } by {
    witness(rules, :convert(conversion, inner), expr, conversion.to)
  }

  unfold rules.has_typing_at_score(expr, conversion.from, before)
}

// Extends best typings of a call's first few arguments to one of the whole call.
proof fn call_is_real<T: Key + Copy + Owned>(
  rules: Rules<T>,
  expr: Expr<T>,
  signature: Signature<T>,
  priced: [Priced<T>],
  done: List<Typed<T>>,
) {
  require rules.has_signature(signature),
    expr.keeps_pin(signature),
    fits(signature.parameters, priced)
  require expr.node is :call(operator, written)
    and operator == signature.operator
    and written.size == priced.size
  require every at in 0..priced.size { rules.are_real(priced[at].scores, expr.arguments()[at]) }
  require done.size <= priced.size
  require every at in 0..done.size {
    rules.is_typing(done[at], expr.arguments()[at], signature.parameters[at])
  }

  require total_score(done) == lowest_total(signature.parameters, priced, done.size)
  decreases priced.size - done.size
  claim rules.has_call_at_score(expr, signature, lowest_call(signature, priced))

  if done.size == priced.size {
    witness(rules, :call(signature, done), expr, signature.returns)
    return
  }

  argument = expr.arguments()[done.size]
  parameter = signature.parameters[done.size]
  lowest = priced[done.size].scores[parameter]
  prove every next: Typed<T> {
    if rules.is_typing(next, argument, parameter) and next.score() == lowest {
      rules.has_call_at_score(expr, signature, lowest_call(signature, priced))
    }
  } by {
    call_is_real(rules, expr, signature, priced, done + [next])
  }

  unfold rules.has_typing_at_score(argument, parameter, lowest)
}
