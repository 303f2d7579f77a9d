// Lists every place where the best typings disagree, for `ties` and `infer_ties`.
//
// Above those places the best typings all take the same steps, so each node has just one type to be
// given. This follows those steps without building a tree, and so without counting conversions as
// levels.

part of coerce

// A node where the best typings use different signatures, or convert its value differently. `path`
// leads there from the root, by the position of an argument at each level. `signatures` has each
// one that a best typing uses there, in the order first declared, and is empty for a leaf.
pub data Place<T: Key + Copy + Owned> {
  path: List<Size>,
  subtree: Expr<T>,
  signatures: List<Signature<T>>,
}

// Adds the places at or inside the node that `path` leads to, and leaves `path` as it was.
fn Rules.add_places(
  self,
  expr: Expr<T>,
  priced: Priced<T>,
  target: T,
  edit path: List<Size>,
  edit places: List<Place<T>>,
) {
  spec start = old places.size
  proved require @is_priced(priced, expr), priced.scores.has(target)
  claim path == old path and (old places).is_prefix_of(places)
  claim every each in start..places.size { @is_place(places[each], path, expr, target) }
  claim @are_covered(places, path, expr, target)
  claim every later in start..places.size {
    every earlier in start..later { is_left_of(places[earlier].path, places[later].path) }
  }

  step = @agreed_step(expr, priced, target) else {
    places.push(Place { path, subtree: expr, signatures: @best_signatures(expr, priced, target) })
    return
  }

  proof ties_are_below(self, priced, expr, step)
  :call(signature) = step else return
  for at, argument in expr.arguments() {
    invariant every each in start..places.size {
      @is_place(places[each], path, expr, target)
        and places[each].path.get(path.size) is some(done)
        and done < at
    }

    invariant every done in 0..at {
      @are_covered(places, path + [done], expr.arguments()[done], signature.parameters[done])
    }

    proof uses_are_below(self, priced, expr, signature, at)
    path.push(at)
    @add_places(argument, priced.arguments[at], signature.parameters[at], edit path, edit places)
    _ = path.pop()
  }
}

// The leaf or the call that's under the node's conversions in every best typing, or none if they
// disagree at this node.
fn Rules.agreed_step(self, expr: Expr<T>, priced: Priced<T>, target: T) -> Step<T>? {
  proved require @is_priced(priced, expr), priced.scores.has(target)
  claim match result {
    none => @is_tie(expr, target, [])
    some(step) => step is not :convert(_)
      and @is_only_step(step, expr, priced)
      and @have_same_ties(expr, target, step.result_type())
      and @have_same_uses(expr, target, step.result_type())
  }

  var current = copy target
  spec var unseen = SpecMap.of(priced.scores)
  loop {
    decreases unseen.size()
    invariant unseen.has(current)
    invariant every each, _ in priced.scores {
      unseen.has(each) or @is_outside(expr, priced, each, current)
    }

    invariant priced.scores.has(current) and @have_same_ties(expr, target, current)
    invariant @have_same_uses(expr, target, current)

    var steps = @best_steps(expr, priced, current)
    step = steps.remove(steps.size - 1)
    if steps.first_where(each => each != step) is some(other) {
      proof two_steps_tie(self, priced, expr, current, step, other)
      return none
    }

    :convert(conversion) = step else return step
    proof conversion_keeps_ties(self, priced, expr, conversion)
    proof conversion_keeps_uses(self, priced, expr, conversion)
    proof conversion_leads_inward(self, priced, expr, conversion)
    spec unseen = unseen.without(current)
    current = conversion.from
  }
}

// The signatures that the best ways to give the node the target type use there.
fn Rules.best_signatures(self, expr: Expr<T>, priced: Priced<T>, target: T) -> List<Signature<T>> {
  proved require @is_priced(priced, expr), priced.scores.has(target)
  claim @lists_signatures(result, expr, target, [])

  sources = @best_sources(expr, priced, target)
  prove every each: Signature<T> {
    @is_used(expr, target, [], each) == @is_best_call(each, expr, priced, sources)
  } by {
    best_call_is_used(self, priced, expr, sources, target, each)
  }

  @signatures_returning(expr, priced, sources)
}

// The signatures that give the node one of these types at its lowest score, with no conversion.
fn Rules.signatures_returning(
  self,
  expr: Expr<T>,
  priced: Priced<T>,
  sources: Set<T>,
) -> List<Signature<T>> {
  proved require @is_priced(priced, expr), every each in sources { priced.scores.has(each) }
  claim are_distinct(result)
  claim every each: Signature<T> {
    result.has(each) == @is_best_call(each, expr, priced, sources)
  }

  // A leaf has no signatures, and nor has an unknown operator.
  :call(operator, _) = expr.node else return []
  Overloads { declared, without_repeats } = @by_operator.get(operator) else return []

  var used = List<Signature<T>>()
  for at, position in without_repeats {
    invariant are_distinct(used)
    invariant every each: Signature<T> {
      used.has(each)
        == (@is_best_call(each, expr, priced, sources)
          and any done in 0..at { declared[without_repeats[done]] == each })
    }

    // As in the pass up the tree, a signature that doesn't fit is dropped before any other lookup.
    signature = declared[position]
    if expr.admits(signature)
        and signature.score(priced.arguments) is some(score)
        and sources.has(signature.returns)
        and score == priced.scores[signature.returns] {
      used.push(signature)
    }
  }

  used
}

// The types that the node's value has at some point, in the best ways to give it the target type.
fn Rules.best_sources(self, expr: Expr<T>, priced: Priced<T>, target: T) -> Set<T> {
  proved require @is_priced(priced, expr), priced.scores.has(target)
  claim result.has(target) and every each in result {
    priced.scores.has(each)
      and @feeds(expr, each, target)
      and @has_sources(result, expr, priced, each)
  }

  scores = priced.scores
  ways_in = @best_ways_in(expr, priced)
  start = scores.position(target) else panic("the target has a score")

  // A type may be met once for each conversion from it, so the search goes by position and hashes
  // nothing.
  var is_found = List.filled(scores.size, false), waiting: List<Size> = [start]
  while waiting.pop() is some(current) {
    decreases (is_found.count(each => not each), waiting.size)
    invariant is_found.size == scores.size and (is_found[start] or waiting.has(start))
    invariant every at in 0..scores.size {
      if is_found[at] { @feeds(expr, scores.key_at(at), target) }
    }

    invariant every at in waiting { at < scores.size and @feeds(expr, scores.key_at(at), target) }
    invariant every to in 0..scores.size {
      every from in ways_in[to] { not is_found[to] or is_found[from] or waiting.has(from) }
    }

    if is_found[current] { continue }
    is_found[current] = true
    waiting.extend(ways_in[current])
  }

  var sources = Set<T>()
  sources.reserve(is_found.count(each => each))
  for at in 0..scores.size {
    invariant every each: T {
      sources.has(each) == (scores.position(each) is some(done) and done < at and is_found[done])
    }

    if is_found[at] { sources.add(scores.key_at(at)) }
  }

  sources
}

// For each of the node's types, the types that its best conversions come from. A type is named by
// its position in the node's scores, so that following a conversion takes no further lookup.
//
// This looks at the conversions from those types, just as the pass up the tree did. There may be
// far more that lead to them.
fn Rules.best_ways_in(self, expr: Expr<T>, priced: Priced<T>) -> List<List<Size>> {
  proved require @is_priced(priced, expr)
  claim @are_ways_in(result, expr, priced)
  claim every each: Conversion<T> { @has_way_in(result, expr, priced, each) }

  scores = priced.scores
  var ways_in = List.filled(scores.size, List<Size>())
  for from in 0..scores.size {
    invariant @are_ways_in(ways_in, expr, priced)
    invariant every each: Conversion<T> {
      if scores.position(each.from) is some(done) and done < from {
        @has_way_in(ways_in, expr, priced, each)
      }
    }

    ways_out = @conversions_from(scores.key_at(from))
    for at, conversion in ways_out {
      invariant @are_ways_in(ways_in, expr, priced)
      invariant every each: Conversion<T> {
        if scores.position(each.from) is some(done) and done < from {
          @has_way_in(ways_in, expr, priced, each)
        }
      }

      invariant every done in 0..at { @has_way_in(ways_in, expr, priced, ways_out[done]) }

      if conversion.is_allowed(expr.allows_loss)
          and scores.position(conversion.to) is some(to)
          and add_scores(scores.value_at(from), conversion.score()) == scores.value_at(to) {
        proof conversion_feeds(self, priced, expr, conversion)
        ways_in[to].push(from)
      }
    }
  }

  ways_in
}
