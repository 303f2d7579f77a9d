// The pass up the tree, which works out the lowest score of every type at every node.

part of coerce

// A total cost and a total rank. Tuples compare in order, so the rank only decides between equal
// costs.
type Score = (Int, Int)

// Mirrors an expression. A type that the node can't be given is missing from its scores.
type Priced<T: Key + Copy + Owned> { scores: Map<T, Score>, arguments: List<Priced<T>> }

fn Rules.price(self, expr: Expr<T>, levels: Int) -> Priced<T> fails TooDeep {
  claim succeeds == expr.is_within(levels)
  claim if succeeds { @is_priced(result, expr) }

  if levels <= 0 { fail TooDeep {} }

  var scores = Map<T, Score>(), arguments = List<Priced<T>>()
  match expr.node {
    :leaf(_, own_type) => {
      proof leaf_is_real(self, expr)
      scores[own_type] = (0, 0)
    }
    :call(operator, written) => {
      for at, argument in written {
        invariant arguments.size == at

        arguments.push(@price(argument, levels - 1))
      }

      prove every each in @signatures_of(operator) {
        if expr.keeps_pin(each) and fits(each.parameters, arguments) {
          @has_typing_at_score(expr, each.returns, lowest_call(each, arguments))
        }
      } by {
        call_is_real(self, expr, each, arguments, [])
        unfold @has_call_at_score(expr, each, lowest_call(each, arguments))
      }

      scores = call_scores(expr, @signatures_of(operator), arguments)
    }
  }

  @add_conversions(edit scores, expr)
  Priced { scores, arguments }
}

// The types that share the node's lowest score.
fn Priced.best_types(self) -> List<T> {
  claim every each: T { result.has(each) == @is_best_type(each) }
  claim result.is_empty() == @scores.is_empty()
  claim if result.size > 1 { result[0] != result[1] }

  lowest = @scores.values().min() else return []
  @scores.keys().filter(each => @scores[each] == lowest)
}

// The lowest score of each type that a call can return, before its result is converted.
fn call_scores<T: Key + Copy + Owned>(
  expr: Expr<T>,
  signatures: [Signature<T>],
  arguments: [Priced<T>],
) -> Map<T, Score> {
  claim every each in signatures { covers_call(result, expr, each, arguments) }
  claim come_from_calls(result, expr, signatures, arguments)

  var scores = Map<T, Score>()
  for signature in signatures {
    if not expr.admits(signature) { continue }
    score = signature.score(arguments) else continue
    if improves(scores, signature.returns, score) { scores[signature.returns] = score }
  }

  scores
}

// The lowest score of a call with this signature, or none if the arguments don't fit it.
fn Signature.score(self, arguments: [Priced<T>]) -> Score? {
  claim (result is not none) == fits(@parameters, arguments)
  claim if result is some(total) { total == lowest_call(self, arguments) }

  if @parameters.size != arguments.size { return none }

  var total: Score = (0, 0)
  for at, parameter in @parameters {
    total = add_scores(total, try arguments[at].scores.get(parameter))
  }

  add_scores(total, (0, @rank))
}

fn Conversion.score(self) -> Score { (@cost, @rank) }

// A type whose conversions haven't been followed since it was reached at this score.
type Reached<T: Key + Copy + Owned> { source: T, score: Score }

// Follows chains of conversions from the types in `scores`, by Dijkstra's algorithm.
fn Rules.add_conversions(self, edit scores: Map<T, Score>, expr: Expr<T>) {
  proved require @are_real(scores, expr)
  claim only_fell(old scores, scores) and @are_real(scores, expr)
  claim every source, _ in scores { @covers_conversions(scores, source, expr.allows_loss) }
  claim terminates

  var waiting = Heap<Reached<T>>()
  for source, score in scores {
    invariant is_heap(waiting.items(), is_better)
    invariant every each, known in scores {
      _rest.has(each) or waiting.items().has(Reached { source: each, score: known })
    }

    waiting.push(Reached { source, score }, is_better)
  }

  // The best type goes first, so its score is final. That keeps this fast where many routes lead
  // to one type.
  spec var unfollowed = SpecMap.of(@by_source)
  while waiting.pop(is_better) is some(reached) {
    decreases (unfollowed.size(), waiting.size)
    invariant is_heap(waiting.items(), is_better)
    invariant every source, _ in @by_source {
      unfollowed.has(source)
        or @covers_conversions(scores, source, expr.allows_loss)
          and scores.has(source)
          and every each in waiting.items() { is_at_most(scores, source, each.score) }
    }

    invariant only_fell(old scores, scores) and @are_real(scores, expr)
    invariant every source, score in scores {
      waiting.items().has(Reached { source, score })
        or @covers_conversions(scores, source, expr.allows_loss)
    }

    // The type has been reached at a lower score since this entry was added.
    if scores.get(reached.source) != reached.score { continue }

    spec left = waiting.size
    ways_out = @conversions_from(reached.source)
    for at, conversion in ways_out {
      invariant is_heap(waiting.items(), is_better)
      invariant every each in waiting.items() { reached.score <= each.score }
      invariant unfollowed.has(reached.source) or waiting.size == left
      invariant every source, _ in @by_source {
        unfollowed.has(source)
          or @covers_conversions(scores, source, expr.allows_loss)
            and is_at_most(scores, source, reached.score)
      }

      invariant only_fell(old scores, scores) and @are_real(scores, expr)
      invariant scores.get(reached.source) == reached.score
      invariant every done in 0..at {
        if ways_out[done].is_allowed(expr.allows_loss) {
          is_at_most(scores, ways_out[done].to, plus(reached.score, ways_out[done].score()))
        }
      }

      invariant every source, score in scores {
        source == reached.source
          or waiting.items().has(Reached { source, score })
          or @covers_conversions(scores, source, expr.allows_loss)
      }

      score = add_scores(reached.score, conversion.score())
      if conversion.is_allowed(expr.allows_loss) and improves(scores, conversion.to, score) {
        // A type only lowers another's score the first time that it's followed.
        prove unfollowed.has(reached.source)
        proof conversion_is_real(self, expr, conversion, reached.score)
        scores[conversion.to] = score
        waiting.push(Reached { source: conversion.to, score }, is_better)
      }
    }

    spec unfollowed = unfollowed.without(reached.source)
  }
}

fn Conversion.is_allowed(self, allows_loss: Bool) -> Bool { allows_loss or not @is_lossy }

fn improves<T: Key + Copy + Owned>(scores: Map<T, Score>, target: T, score: Score) -> Bool {
  known = scores.get(target) else return true
  score < known
}

fn is_better<T: Key + Copy + Owned>(a: Reached<T>, b: Reached<T>) -> Bool { a.score < b.score }

fn add_scores(a: Score, b: Score) -> Score { (add(a.0, b.0), add(a.1, b.1)) }

// Adds costs, ranks or sizes. It's a function so that the claims on panics can allow just this
// overflow, which takes a tree of more than two billion nodes and conversions.
fn add(a: Int, b: Int) -> Int { a + b }
