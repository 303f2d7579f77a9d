// Lists every place where the best typings disagree.
//
// Above those places the best typings all take the same steps, so each node has just one type to be
// given. This follows those steps without building a tree, and so without counting conversions as
// levels.

part of coerce

// A node where the best typings use different signatures, or convert its value differently. `path`
// leads there from the root, by the position of an argument at each level. `signatures` has each
// one that a best typing uses there, in the order first declared, and is empty for a leaf.
pub data Place<T: Key + Copy + Owned> {
  path: List<Size>,
  subtree: Expr<T>,
  signatures: List<Signature<T>>,
}

// Adds the places at or inside the node that `path` leads to, and leaves `path` as it was.
fn Rules.add_places(
  self,
  expr: Expr<T>,
  priced: Priced<T>,
  target: T,
  edit path: List<Size>,
  edit places: List<Place<T>>,
) {
  spec start = old places.size
  proved require @is_priced(priced, expr), priced.scores.has(target)
  claim path == old path and (old places).is_prefix_of(places)
  claim every each in start..places.size { @is_place(places[each], path, expr, target) }
  claim @are_covered(places, path, expr, target)
  claim every later in start..places.size {
    every earlier in start..later { is_left_of(places[earlier].path, places[later].path) }
  }

  step = @agreed_step(expr, priced, target) else {
    places.push(Place { path, subtree: expr, signatures: @best_signatures(expr, priced, target) })
    return
  }

  proof ties_are_below(self, priced, expr, step)
  :call(signature) = step else return
  for at, argument in expr.arguments() {
    invariant every each in start..places.size {
      @is_place(places[each], path, expr, target)
        and places[each].path.get(path.size) is some(done)
        and done < at
    }

    invariant every done in 0..at {
      @are_covered(places, path + [done], expr.arguments()[done], signature.parameters[done])
    }

    proof uses_are_below(self, priced, expr, signature, at)
    path.push(at)
    @add_places(argument, priced.arguments[at], signature.parameters[at], edit path, edit places)
    _ = path.pop()
  }
}

// The leaf or the call that's under the node's conversions in every best typing, or none if they
// disagree at this node.
fn Rules.agreed_step(self, expr: Expr<T>, priced: Priced<T>, target: T) -> Step<T>? {
  proved require @is_priced(priced, expr), priced.scores.has(target)
  claim match result {
    none => @is_tie(expr, target, [])
    some(step) => step is not :convert(_)
      and @is_only_step(step, expr, priced)
      and @have_same_ties(expr, target, step.result_type())
      and @have_same_uses(expr, target, step.result_type())
  }

  var current = copy target
  spec var unseen = SpecMap.of(priced.scores)
  loop {
    decreases unseen.size()
    invariant unseen.has(current)
    invariant every each, _ in priced.scores {
      unseen.has(each) or @is_outside(expr, priced, each, current)
    }

    invariant priced.scores.has(current) and @have_same_ties(expr, target, current)
    invariant @have_same_uses(expr, target, current)

    var steps = @best_steps(expr, priced, current)

    // No claim needs this step, but it shows that the panic below can't happen.
    prove not steps.is_empty() by { some_step_is_best(self, priced, expr, current) }
    step = steps.pop() else panic("a type that has a score was reached by some step")
    if steps.first_where(each => each != step) is some(other) {
      proof two_steps_tie(self, priced, expr, current, step, other)
      return none
    }

    :convert(conversion) = step else return step
    proof conversion_keeps_ties(self, priced, expr, conversion)
    proof conversion_keeps_uses(self, priced, expr, conversion)
    proof conversion_leads_inward(self, priced, expr, conversion)
    spec unseen = unseen.without(current)
    current = conversion.from
  }
}

// The signatures that the best ways to give the node the target type use there.
fn Rules.best_signatures(self, expr: Expr<T>, priced: Priced<T>, target: T) -> List<Signature<T>> {
  proved require @is_priced(priced, expr), priced.scores.has(target)
  claim @lists_signatures(result, expr, target, [])

  sources = @best_sources(expr, priced, target)
  prove every each: Signature<T> {
    @is_used(expr, target, [], each) == @is_best_call(each, expr, priced, sources)
  } by {
    best_call_is_used(self, priced, expr, sources, target, each)
  }

  @signatures_returning(expr, priced, sources)
}

// The signatures that give the node one of these types at its lowest score, with no conversion.
fn Rules.signatures_returning(
  self,
  expr: Expr<T>,
  priced: Priced<T>,
  sources: Set<T>,
) -> List<Signature<T>> {
  proved require every each in sources { priced.scores.has(each) }
  claim are_distinct(result)
  claim every each: Signature<T> {
    result.has(each) == @is_best_call(each, expr, priced, sources)
  }

  :call(operator, _) = expr.node else return []
  declarations = @signatures_of(operator)

  var used = Map<Pin<T>, Signature<T>>()
  for at, signature in declarations {
    invariant every pin, each in used {
      pin.names(each) and @is_best_call(each, expr, priced, sources)
    }

    invariant every done in 0..at {
      if @is_best_call(declarations[done], expr, priced, sources) {
        used.has(declarations[done].pin())
      }
    }

    if sources.has(signature.returns)
        and expr.admits(signature)
        and signature.score(priced.arguments) == priced.scores[signature.returns] {
      used[signature.pin()] = signature
    }
  }

  // A signature's first declaration may have a higher rank than the one that's used.
  var ordered = List<Signature<T>>()
  for at, declared in declarations {
    invariant every pin, each in used {
      pin.names(each) and @is_best_call(each, expr, priced, sources) and not ordered.has(each)
    }

    invariant are_distinct(ordered)
      and every each in ordered { @is_best_call(each, expr, priced, sources) }
    invariant every each in 0..declarations.size {
      if @is_best_call(declarations[each], expr, priced, sources) {
        ordered.has(declarations[each]) or each >= at and used.has(declarations[each].pin())
      }
    }

    if used.swap_remove(declared.pin()) is some(signature) { ordered.push(signature) }
  }

  ordered
}

fn Signature.pin(self) -> Pin<T> { Pin { parameters: @parameters, returns: @returns } }

// The types that the node's value has at some point, in the best ways to give it the target type.
fn Rules.best_sources(self, expr: Expr<T>, priced: Priced<T>, target: T) -> Set<T> {
  proved require @is_priced(priced, expr), priced.scores.has(target)
  claim result.has(target) and every each in result {
    priced.scores.has(each)
      and @feeds(expr, each, target)
      and @has_sources(result, expr, priced, each)
  }

  var sources = Set.of([target]), waiting: List<T> = [target]
  spec var unseen = SpecMap.of(priced.scores)
  while waiting.pop() is some(current) {
    decreases unseen.size() + waiting.size
    invariant every each, _ in priced.scores { sources.has(each) or unseen.has(each) }
    invariant sources.has(target) and every each in waiting { sources.has(each) }
    invariant every each in sources { priced.scores.has(each) and @feeds(expr, each, target) }
    invariant every each in sources {
      waiting.has(each) or @has_sources(sources, expr, priced, each)
    }

    steps = @best_steps(expr, priced, current)
    spec left = unseen.size() + waiting.size
    for at, step in steps {
      invariant unseen.size() + waiting.size == left
      invariant every each, _ in priced.scores { sources.has(each) or unseen.has(each) }
      invariant sources.has(target)
        and sources.has(current)
        and every each in waiting { sources.has(each) }
      invariant every each in sources { priced.scores.has(each) and @feeds(expr, each, target) }
      invariant every each in sources {
        each == current or waiting.has(each) or @has_sources(sources, expr, priced, each)
      }

      invariant every done in 0..at {
        if steps[done] is :convert(each) { sources.has(each.from) }
      }

      if step is :convert(conversion) and sources.add(conversion.from) {
        proof conversion_feeds(self, priced, expr, conversion)
        spec unseen = unseen.without(conversion.from)
        waiting.push(conversion.from)
      }
    }
  }

  sources
}
