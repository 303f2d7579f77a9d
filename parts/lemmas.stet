// What the two passes rely on, and the lemmas that connect it to the package's claims.

part of coerce

spec fn Typed.score(self) -> Score { (@total_cost(), @total_rank()) }

spec fn total_score<T: Key + Copy + Owned>(trees: [Typed<T>]) -> Score {
  (trees.sum(tree => tree.total_cost()), trees.sum(tree => tree.total_rank()))
}

spec fn plus(a: Score, b: Score) -> Score { (a.0 + b.0, a.1 + b.1) }

spec fn Rules.has_typing_at_score(self, expr: Expr<T>, wanted: T, score: Score) -> Bool {
  opaque
  any tree: Typed<T> { @is_typing(tree, expr, wanted) and tree.score() == score }
}

// At every node, each score is that of some typing, and no single step could lower it.
spec fn Rules.is_priced(self, priced: Priced<T>, expr: Expr<T>) -> Bool {
  priced.arguments.size == expr.arguments().size
    and (every at in 0..priced.arguments.size {
      @is_priced(priced.arguments[at], expr.arguments()[at])
    })
    and @are_real(priced.scores, expr)
    and @covers_node(priced.scores, expr, priced.arguments)
    and every source, _ in priced.scores {
      @covers_conversions(priced.scores, source, expr.allows_loss)
    }
}

spec fn Rules.are_real(self, scores: Map<T, Score>, expr: Expr<T>) -> Bool {
  every target, score in scores { @has_typing_at_score(expr, target, score) }
}

spec fn Rules.covers_node(
  self,
  scores: Map<T, Score>,
  expr: Expr<T>,
  arguments: [Priced<T>],
) -> Bool {
  match expr.node {
    :leaf(_, own_type) => is_at_most(scores, own_type, (0, 0))
    :call(operator, _) => every each in @signatures_of(operator) {
      covers_call(scores, expr, each, arguments)
    }
  }
}

spec fn covers_call<T: Key + Copy + Owned>(
  scores: Map<T, Score>,
  expr: Expr<T>,
  signature: Signature<T>,
  arguments: [Priced<T>],
) -> Bool {
  if expr.keeps_pin(signature) and fits(signature.parameters, arguments) {
    is_at_most(scores, signature.returns, lowest_call(signature, arguments))
  } else {
    true
  }
}

spec fn come_from_calls<T: Key + Copy + Owned>(
  scores: Map<T, Score>,
  expr: Expr<T>,
  signatures: [Signature<T>],
  arguments: [Priced<T>],
) -> Bool {
  every target, score in scores {
    any each in signatures {
      each.returns == target
        and expr.keeps_pin(each)
        and fits(each.parameters, arguments)
        and score == lowest_call(each, arguments)
    }
  }
}

spec fn Rules.covers_conversions(
  self,
  scores: Map<T, Score>,
  source: T,
  allows_loss: Bool,
) -> Bool {
  known = scores.get(source) else return true
  every each in @conversions_from(source) {
    if each.is_allowed(allows_loss) { is_at_most(scores, each.to, plus(known, each.score())) }
  }
}

spec fn is_at_most<T: Key + Copy + Owned>(scores: Map<T, Score>, target: T, limit: Score) -> Bool {
  scores.get(target) is some(score) and score <= limit
}

spec fn only_fell<T: Key + Copy + Owned>(before: Map<T, Score>, after: Map<T, Score>) -> Bool {
  every target, score in before { is_at_most(after, target, score) }
}

spec fn fits<T: Key + Copy + Owned>(parameters: [T], arguments: [Priced<T>]) -> Bool {
  parameters.size == arguments.size
    and every at in 0..arguments.size { arguments[at].scores.has(parameters[at]) }
}

// The score of giving the first `count` arguments their parameters' types.
spec fn lowest_total<T: Key + Copy + Owned>(
  parameters: [T],
  arguments: [Priced<T>],
  count: Int,
) -> Score {
  if not (0 < count <= parameters.size and count <= arguments.size) { return (0, 0) }
  plus(
    lowest_total(parameters, arguments, count - 1),
    arguments[count - 1].scores.get(parameters[count - 1]) else (0, 0),
  )
}

spec fn lowest_call<T: Key + Copy + Owned>(
  signature: Signature<T>,
  arguments: [Priced<T>],
) -> Score {
  plus(lowest_total(signature.parameters, arguments, arguments.size), (0, signature.rank))
}

spec fn Step.result_type(self) -> T {
  match self {
    :leaf(_, own_type) => own_type
    :call(signature) => signature.returns
    :convert(conversion) => conversion.to
  }
}

// Whether the step can be taken at this node, and gives the target type at its recorded score.
spec fn Rules.is_best_step(
  self,
  step: Step<T>,
  expr: Expr<T>,
  priced: Priced<T>,
  target: T,
) -> Bool {
  lowest = priced.scores.get(target) else return false
  match step {
    :leaf(label, own_type) =>
      own_type == target and lowest == (0, 0) and expr.node == :leaf(label, own_type)
    :call(signature) => @has_signature(signature)
      and signature.returns == target
      and expr.node is :call(operator, _)
      and signature.operator == operator
      and expr.keeps_pin(signature)
      and fits(signature.parameters, priced.arguments)
      and lowest == lowest_call(signature, priced.arguments)
    :convert(conversion) => @has_conversion(conversion)
      and conversion.to == target
      and conversion.is_allowed(expr.allows_loss)
      and priced.scores.get(conversion.from) is some(before)
      and lowest == plus(before, conversion.score())
  }
}

// Whether the tree is a typing that scores just what was recorded for its type.
spec fn Rules.attains(self, tree: Typed<T>, expr: Expr<T>, priced: Priced<T>, target: T) -> Bool {
  @is_typing(tree, expr, target)
    and priced.scores.get(target) is some(lowest)
    and tree.score() == lowest
}

spec fn Rules.is_alone(self, tree: Typed<T>, expr: Expr<T>, priced: Priced<T>, target: T) -> Bool {
  every other: Typed<T> {
    if @attains(other, expr, priced, target) { other == tree }
  }
}

// No typing scores less than the pass up the tree recorded for its type.
proof fn scores_are_lower_bounds<T: Key + Copy + Owned>(
  rules: Rules<T>,
  priced: Priced<T>,
  tree: Typed<T>,
  expr: Expr<T>,
  target: T,
) {
  require rules.is_priced(priced, expr), rules.is_typing(tree, expr, target)
  claim is_at_most(priced.scores, target, tree.score())

  if tree is :call(signature, arguments) {
    prove every at in 0..arguments.size {
      is_at_most(priced.arguments[at].scores, signature.parameters[at], arguments[at].score())
    } by {
      scores_are_lower_bounds(
        rules,
        priced.arguments[at],
        arguments[at],
        expr.arguments()[at],
        signature.parameters[at],
      )
    }

    // Each argument scores at least what was recorded for it, so their total does too.
    totals_compare(signature.parameters, priced.arguments, arguments, arguments.size)
  }

  if tree is :convert(conversion, inner) {
    scores_are_lower_bounds(rules, priced, inner, expr, conversion.from)
  }
}

// The same, for all typings at once.
proof fn no_typing_is_better<T: Key + Copy + Owned>(
  rules: Rules<T>,
  priced: Priced<T>,
  expr: Expr<T>,
) {
  require rules.is_priced(priced, expr)
  claim every target: T {
    every tree: Typed<T> {
      if rules.is_typing(tree, expr, target) { is_at_most(priced.scores, target, tree.score()) }
    }
  } by {
    scores_are_lower_bounds(rules, priced, tree, expr, target)
  }
}

proof fn totals_compare<T: Key + Copy + Owned>(
  parameters: [T],
  priced: [Priced<T>],
  trees: [Typed<T>],
  count: Int,
) {
  require 0 <= count <= trees.size, parameters.size == trees.size, priced.size == trees.size
  require every at in 0..trees.size {
    is_at_most(priced[at].scores, parameters[at], trees[at].score())
  }

  claim lowest_total(parameters, priced, count) <= total_score(trees[..count])
  claim if lowest_total(parameters, priced, count) == total_score(trees[..count]) {
    every at in 0..count {
      priced[at].scores.get(parameters[at]) is some(lowest) and lowest == trees[at].score()
    }
  }

  if count > 0 { totals_compare(parameters, priced, trees, count - 1) }
}

// A best typing is a best step on top of best typings.
proof fn parts_attain<T: Key + Copy + Owned>(
  rules: Rules<T>,
  priced: Priced<T>,
  tree: Typed<T>,
  expr: Expr<T>,
  target: T,
) {
  require rules.is_priced(priced, expr), rules.attains(tree, expr, priced, target)
  claim rules.is_best_step(tree.top(), expr, priced, target)
  claim if tree is :convert(conversion, inner) {
    rules.attains(inner, expr, priced, conversion.from)
  }

  claim if tree is :call(signature, arguments) {
    every at in 0..arguments.size {
      rules.attains(
        arguments[at],
        expr.arguments()[at],
        priced.arguments[at],
        signature.parameters[at],
      )
    }
  }

  if tree is :call(signature, arguments) {
    prove every at in 0..arguments.size {
      is_at_most(priced.arguments[at].scores, signature.parameters[at], arguments[at].score())
    } by {
      scores_are_lower_bounds(
        rules,
        priced.arguments[at],
        arguments[at],
        expr.arguments()[at],
        signature.parameters[at],
      )
    }

    totals_compare(signature.parameters, priced.arguments, arguments, arguments.size)
    prove arguments[..arguments.size] == arguments
  }

  if tree is :convert(conversion, inner) {
    scores_are_lower_bounds(rules, priced, inner, expr, conversion.from)
  }
}

// If a tree's top is the only best step, and its parts have no rivals, then it has none.
proof fn same_parts<T: Key + Copy + Owned>(
  rules: Rules<T>,
  priced: Priced<T>,
  tree: Typed<T>,
  other: Typed<T>,
  expr: Expr<T>,
  target: T,
) {
  require rules.is_priced(priced, expr), rules.attains(tree, expr, priced, target)
  require rules.attains(other, expr, priced, target)
  require every step: Step<T> {
    if rules.is_best_step(step, expr, priced, target) { step == tree.top() }
  }

  require if tree is :convert(conversion, inner) {
    rules.is_alone(inner, expr, priced, conversion.from)
  }

  require if tree is :call(signature, arguments) {
    every at in 0..arguments.size {
      rules.is_alone(
        arguments[at],
        expr.arguments()[at],
        priced.arguments[at],
        signature.parameters[at],
      )
    }
  }

  claim other == tree

  parts_attain(rules, priced, other, expr, target)
}

// Whether all best typings are the same as the tree, up to the node that the path leads to.
spec fn Rules.is_settled_before(
  self,
  tree: Typed<T>,
  expr: Expr<T>,
  priced: Priced<T>,
  target: T,
  path: [Size],
) -> Bool {
  every other: Typed<T> {
    if @attains(other, expr, priced, target) { tree.agrees_before(other, path) }
  }
}

// If a tree's top is the only best step, its first tie is the first one in its parts.
proof fn settled_at_top<T: Key + Copy + Owned>(
  rules: Rules<T>,
  priced: Priced<T>,
  tree: Typed<T>,
  expr: Expr<T>,
  target: T,
  path: [Size],
) {
  require rules.is_priced(priced, expr), rules.attains(tree, expr, priced, target)
  require every step: Step<T> {
    if rules.is_best_step(step, expr, priced, target) { step == tree.top() }
  }

  require match tree {
    :leaf(_, _) => false
    :call(signature, arguments) => path.first() is some(at)
      and at < arguments.size
      and rules.is_settled_before(
        arguments[at],
        expr.arguments()[at],
        priced.arguments[at],
        signature.parameters[at],
        path[1..],
      )
      and every done in 0..at {
        rules.is_alone(
          arguments[done],
          expr.arguments()[done],
          priced.arguments[done],
          signature.parameters[done],
        )
      }
    :convert(conversion, inner) =>
      rules.is_settled_before(inner, expr, priced, conversion.from, path)
  }

  claim rules.is_settled_before(tree, expr, priced, target, path)

  prove every other: Typed<T> {
    if rules.attains(other, expr, priced, target) { tree.agrees_before(other, path) }
  } by {
    parts_attain(rules, priced, other, expr, target)
  }
}

spec fn Expr.has_path(self, path: [Size]) -> Bool {
  at = path.first() else return true
  @node is :call(_, arguments) and at < arguments.size and arguments[at].has_path(path[1..])
}

// The next four lemmas show that each score that's recorded is that of some typing.
proof fn leaf_is_real<T: Key + Copy + Owned>(rules: Rules<T>, expr: Expr<T>) {
  claim if expr.node is :leaf(_, own_type) { rules.has_typing_at_score(expr, own_type, (0, 0)) }

  if expr.node is :leaf(label, own_type) { witness(rules, :leaf(label, own_type), expr, own_type) }
}

proof fn witness<T: Key + Copy + Owned>(rules: Rules<T>, tree: Typed<T>, expr: Expr<T>, target: T) {
  require rules.is_typing(tree, expr, target)
  claim rules.has_typing_at_score(expr, target, tree.score())
}

proof fn conversion_is_real<T: Key + Copy + Owned>(
  rules: Rules<T>,
  expr: Expr<T>,
  conversion: Conversion<T>,
  before: Score,
) {
  require rules.has_conversion(conversion), conversion.is_allowed(expr.allows_loss)
  require rules.has_typing_at_score(expr, conversion.from, before)
  claim rules.has_typing_at_score(expr, conversion.to, plus(before, conversion.score()))

  prove every inner: Typed<T> {
    if rules.is_typing(inner, expr, conversion.from) and inner.score() == before {
      rules.has_typing_at_score(expr, conversion.to, plus(before, conversion.score()))
    }
  } by {
    witness(rules, :convert(conversion, inner), expr, conversion.to)
  }

  unfold rules.has_typing_at_score(expr, conversion.from, before)
}

// Extends best typings of a call's first few arguments to one of the whole call.
proof fn call_is_real<T: Key + Copy + Owned>(
  rules: Rules<T>,
  expr: Expr<T>,
  signature: Signature<T>,
  priced: [Priced<T>],
  done: List<Typed<T>>,
) {
  require rules.has_signature(signature),
    expr.keeps_pin(signature),
    fits(signature.parameters, priced)
  require expr.node is :call(operator, written)
    and operator == signature.operator
    and written.size == priced.size
  require every at in 0..priced.size { rules.are_real(priced[at].scores, expr.arguments()[at]) }
  require done.size <= priced.size
  require every at in 0..done.size {
    rules.is_typing(done[at], expr.arguments()[at], signature.parameters[at])
  }

  require total_score(done) == lowest_total(signature.parameters, priced, done.size)
  decreases priced.size - done.size
  claim rules.has_typing_at_score(expr, signature.returns, lowest_call(signature, priced))

  if done.size == priced.size {
    witness(rules, :call(signature, done), expr, signature.returns)
    return
  }

  argument = expr.arguments()[done.size]
  parameter = signature.parameters[done.size]
  lowest = priced[done.size].scores[parameter]
  prove every next: Typed<T> {
    if rules.is_typing(next, argument, parameter) and next.score() == lowest {
      rules.has_typing_at_score(expr, signature.returns, lowest_call(signature, priced))
    }
  } by {
    call_is_real(rules, expr, signature, priced, done + [next])
  }

  unfold rules.has_typing_at_score(argument, parameter, lowest)
}

proof fn some_step_is_best<T: Key + Copy + Owned>(
  rules: Rules<T>,
  priced: Priced<T>,
  expr: Expr<T>,
  target: T,
) {
  require rules.is_priced(priced, expr), priced.scores.has(target)
  claim any step: Step<T> { rules.is_best_step(step, expr, priced, target) }

  prove every tree: Typed<T> {
    if rules.attains(tree, expr, priced, target) {
      rules.is_best_step(tree.top(), expr, priced, target)
    }
  } by {
    parts_attain(rules, priced, tree, expr, target)
  }
}

spec fn Rules.is_culprit(self, found: Culprit<T>, expr: Expr<T>) -> Bool {
  expr.has_subtree(found.expr)
    and @is_priced(found.priced, found.expr)
    and not @is_typable(found.expr)
    and found.size == found.expr.node_count()
}

spec fn Rules.is_leftmost(self, found: Culprit<T>, expr: Expr<T>) -> Bool {
  expr.leads_to(found.path_up.reversed(), found.expr)
    and @is_clear_left_of(expr, found.path_up.reversed(), found.size)
}

// Pushing a position on a path that goes up puts it at the front of the path that goes down.
proof fn path_grows(path_up: [Size], at: Size) {
  claim (path_up + [at]).reversed().first() == at
  claim (path_up + [at]).reversed()[1..] == path_up.reversed()
}

spec fn Rules.none_smaller(self, smallest: Culprit<T>?, expr: Expr<T>) -> Bool {
  every each: Expr<T> {
    if expr.has_subtree(each) and not @is_typable(each) {
      smallest is some(found) and found.size <= each.node_count()
    }
  }
}

proof fn typable_if_priced<T: Key + Copy + Owned>(
  rules: Rules<T>,
  priced: Priced<T>,
  expr: Expr<T>,
) {
  require rules.is_priced(priced, expr)
  claim rules.is_typable(expr) == not priced.scores.is_empty()

  no_typing_is_better(rules, priced, expr)
}

proof fn typings_obey_pins<T: Key + Copy + Owned>(rules: Rules<T>, expr: Expr<T>, target: T) {
  claim every tree: Typed<T> {
    if rules.is_typing(tree, expr, target) { tree.obeys_pins(expr) }
  } by {
    prove every path: List<Size> {
      if expr.pin_at(path) is some(pin) {
        tree.signature_at(path) is some(used) and pin.names(used)
      }
    } by {
      pin_is_obeyed(rules, tree, expr, target, path)
    }
  }
}

proof fn pin_is_obeyed<T: Key + Copy + Owned>(
  rules: Rules<T>,
  tree: Typed<T>,
  expr: Expr<T>,
  target: T,
  path: [Size],
) {
  require rules.is_typing(tree, expr, target)
  claim if expr.pin_at(path) is some(pin) {
    tree.signature_at(path) is some(used) and pin.names(used)
  }

  if tree is :convert(conversion, inner) {
    pin_is_obeyed(rules, inner, expr, conversion.from, path)
  }

  if tree is :call(signature, arguments) and path.first() is some(at) and at < arguments.size {
    pin_is_obeyed(rules, arguments[at], expr.arguments()[at], signature.parameters[at], path[1..])
  }
}
