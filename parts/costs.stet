// The pass up the tree, which works out the lowest cost of every type at every node.

part of coerce

// Mirrors an expression. A type that the node can't be given is missing from its scores.
type Priced<T: Key + Copy + Owned> { scores: Map<T, Int>, arguments: List<Priced<T>> }

fn Rules.price(self, expr: Expr<T>, levels: Int) -> Priced<T> fails TooDeep {
  claim succeeds == expr.is_within(levels)
  claim if succeeds { @is_priced(result, expr) }

  if levels <= 0 { fail TooDeep {} }

  var scores = Map<T, Int>(), arguments = List<Priced<T>>()
  match expr.node {
    :leaf(_, own_type) => {
      proof leaf_is_real(self, expr)
      scores[own_type] = 0
    }
    :call(operator, written) => {
      for at, argument in written {
        invariant arguments.size == at

        arguments.push(@price(argument, levels - 1))
      }

      prove every each in @signatures_of(operator) {
        if fits(each.parameters, arguments) {
          @has_typing_at_cost(
            expr,
            each.returns,
            lowest_total(each.parameters, arguments, arguments.size),
          )
        }
      } by {
        call_is_real(self, expr, each, arguments, [])
      }

      scores = call_scores(@signatures_of(operator), arguments)
    }
  }

  @add_conversions(edit scores, expr)
  Priced { scores, arguments }
}

// The lowest cost of each type that a call can return, before its result is converted.
fn call_scores<T: Key + Copy + Owned>(
  signatures: [Signature<T>],
  arguments: [Priced<T>],
) -> Map<T, Int> {
  claim every each in signatures { covers_call(result, each, arguments) }
  claim come_from_calls(result, signatures, arguments)

  var scores = Map<T, Int>()
  for signature in signatures {
    cost = arguments_score(signature.parameters, arguments) else continue
    if improves(scores, signature.returns, cost) { scores[signature.returns] = cost }
  }

  scores
}

// The lowest cost of giving each argument its parameter's type, or none if that can't be done.
fn arguments_score<T: Key + Copy + Owned>(parameters: [T], arguments: [Priced<T>]) -> Int? {
  claim (result is not none) == fits(parameters, arguments)
  claim if result is some(total) { total == lowest_total(parameters, arguments, arguments.size) }

  if parameters.size != arguments.size { return none }

  var total = 0
  for at, parameter in parameters { total = add(total, try arguments[at].scores.get(parameter)) }

  total
}

// A type whose conversions haven't been followed since it was reached at this cost.
type Reached<T: Key + Copy + Owned> { source: T, cost: Int }

// Follows chains of conversions from the types in `scores`, by Dijkstra's algorithm.
fn Rules.add_conversions(self, edit scores: Map<T, Int>, expr: Expr<T>) {
  proved require @are_real(scores, expr)
  claim only_fell(old scores, scores) and @are_real(scores, expr)
  claim every source, _ in scores { @covers_conversions(scores, source, expr.allows_loss) }
  claim terminates

  var waiting = Heap<Reached<T>>()
  for source, cost in scores {
    invariant is_heap(waiting.items(), is_better)
    invariant every each, known in scores {
      _rest.has(each) or waiting.items().has(Reached { source: each, cost: known })
    }

    waiting.push(Reached { source, cost }, is_better)
  }

  // The cheapest type goes first, so its cost is final. That keeps this fast where many routes lead
  // to one type.
  spec var unfollowed = SpecMap.of(@by_source)
  while waiting.pop(is_better) is some(reached) {
    decreases (unfollowed.size(), waiting.size)
    invariant is_heap(waiting.items(), is_better)
    invariant every source, _ in @by_source {
      unfollowed.has(source)
        or @covers_conversions(scores, source, expr.allows_loss)
          and scores.has(source)
          and every each in waiting.items() { is_at_most(scores, source, each.cost) }
    }

    invariant only_fell(old scores, scores) and @are_real(scores, expr)
    invariant every source, cost in scores {
      waiting.items().has(Reached { source, cost })
        or @covers_conversions(scores, source, expr.allows_loss)
    }

    // The type has been reached more cheaply since this entry was added.
    if scores.get(reached.source) != reached.cost { continue }

    spec left = waiting.size
    ways_out = @conversions_from(reached.source)
    for at, conversion in ways_out {
      invariant is_heap(waiting.items(), is_better)
      invariant every each in waiting.items() { reached.cost <= each.cost }
      invariant unfollowed.has(reached.source) or waiting.size == left
      invariant every source, _ in @by_source {
        unfollowed.has(source)
          or @covers_conversions(scores, source, expr.allows_loss)
            and is_at_most(scores, source, reached.cost)
      }

      invariant only_fell(old scores, scores) and @are_real(scores, expr)
      invariant scores.get(reached.source) == reached.cost
      invariant every done in 0..at {
        if ways_out[done].is_allowed(expr.allows_loss) {
          is_at_most(scores, ways_out[done].to, reached.cost + ways_out[done].cost)
        }
      }

      invariant every source, cost in scores {
        source == reached.source
          or waiting.items().has(Reached { source, cost })
          or @covers_conversions(scores, source, expr.allows_loss)
      }

      cost = add(reached.cost, conversion.cost)
      if conversion.is_allowed(expr.allows_loss) and improves(scores, conversion.to, cost) {
        // A type only lowers another's cost the first time that it's followed.
        prove unfollowed.has(reached.source)
        proof conversion_is_real(self, expr, conversion, reached.cost)
        scores[conversion.to] = cost
        waiting.push(Reached { source: conversion.to, cost }, is_better)
      }
    }

    spec unfollowed = unfollowed.without(reached.source)
  }
}

fn Conversion.is_allowed(self, allows_loss: Bool) -> Bool { allows_loss or not @is_lossy }

fn improves<T: Key + Copy + Owned>(scores: Map<T, Int>, target: T, cost: Int) -> Bool {
  known = scores.get(target) else return true
  cost < known
}

fn is_better<T: Key + Copy + Owned>(a: Reached<T>, b: Reached<T>) -> Bool { a.cost < b.cost }

// Adds costs or sizes. It's a function so that the claims on panics can allow just this overflow,
// which takes a tree of more than two billion nodes and conversions.
fn add(a: Int, b: Int) -> Int { a + b }
