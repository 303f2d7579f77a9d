// Rewrites a mixed-type expression tree with every conversion made explicit.
//
// Throughout, T is how the caller names its types. That's usually a variant such as
// `whole | decimal | date | text`, or Text if the types are only known at run time.

pub module

import graph { Graph }

// The code.
part parts/trees, parts/rules, parts/costs, parts/choices, parts/ambiguity, parts/places
part parts/untypable, parts/printing

// The words that the claims below are written in, and the lemmas that prove them.
part parts/meaning
part lemmas/rules, lemmas/pricing, lemmas/best_steps, lemmas/pins, lemmas/depth, lemmas/ambiguity
part lemmas/blame, lemmas/places, lemmas/place_signatures, lemmas/infer

// Trees are walked by recursion, so one with more levels than a call's `level_limit` fails with
// TooDeep. This default fits in JavaScript, in Wasm and on a host's thread, with room to spare for
// the caller's own stack. README.md says when to pass a higher or a lower limit.
pub const max_levels = 512

pub type Outcome<T: Key + Copy + Owned> =
  | typed(Typed<T>)
  | ambiguous(Ambiguity<T>)
  | untypable(Untypable<T>)

// Gives the expression the wanted type, at the lowest total cost of conversions, and then the
// lowest total rank. A conversion that has to be inserted counts toward the limit on levels.
pub fn Rules.resolve(self, expr: Expr<T>, wanted: T, level_limit: Int = max_levels) -> Outcome<T>
    fails TooDeep {
  claim terminates
  claim never panics except [add, "deep recursion"]

  // Every other typing costs more, or costs the same and has a higher rank.
  claim if succeeds and result is :typed(tree) {
    @is_cheapest(tree, expr, wanted) and every other: Typed<T> {
      if @is_typing(other, expr, wanted) and other != tree {
        other.total_cost() > tree.total_cost() or other.total_rank() > tree.total_rank()
      }
    }
  }

  // A tie that's shown is a real one.
  claim if succeeds and result is :ambiguous(tie) {
    tie.first != tie.second
      and @is_best(tie.first, expr, wanted)
      and @is_best(tie.second, expr, wanted)
  }

  // A pinned call gets exactly its pinned signature, or the expression is refused.
  claim if succeeds { result.obeys_pins(expr) }

  // The path leads to where the two differ, and there's no tie before it.
  claim if succeeds and result is :ambiguous(tie) {
    expr.leads_to(tie.path, tie.subtree)
      and tie.first.differs_at(tie.second, tie.path)
      and every other: Typed<T> {
        if @is_best(other, expr, wanted) { tie.first.agrees_before(other, tie.path) }
      }
  }

  // It's refused only if it can't have the wanted type, and the smallest subtree is blamed.
  claim if succeeds and result is :untypable(found) {
    @blames_smallest(found, expr) and every tree: Typed<T> { not @is_typing(tree, expr, wanted) }
  }

  // The reason is true, and the path leads to the leftmost subtree that could be blamed.
  claim if succeeds and result is :untypable(found) {
    @is_reason(found.reason, found.subtree, wanted)
      and expr.leads_to(found.path, found.subtree)
      and @is_clear_left_of(expr, found.path, found.subtree.node_count())
  }

  // It only fails if the expression or one of its best typings is too deep.
  claim if fails and expr.is_within(level_limit) {
    any tree: Typed<T> {
      @is_best(tree, expr, wanted) and not tree.is_within(level_limit)
    }
  }

  // Neither the expression nor a typing that's returned is over the limit.
  claim if succeeds {
    expr.is_within(level_limit) and result.is_within(level_limit)
  }

  priced = @price(expr, level_limit)
  proof no_typing_is_better(self, priced, expr)
  proof typings_obey_pins(self, expr, wanted)
  if not priced.scores.has(wanted) { return :untypable(@explain(expr, priced, wanted)) }
  @typing_or_tie(expr, priced, wanted, level_limit)
}

// Answers as `resolve` does for the type that the expression can have at the lowest cost, and then
// the lowest rank. If several types are that good, the expression is ambiguous at its root.
pub fn Rules.infer(self, expr: Expr<T>, level_limit: Int = max_levels) -> Outcome<T> fails TooDeep {
  claim terminates
  claim never panics except [add, "deep recursion"]

  // Every other typing, of any type, costs more, or costs the same and has a higher rank.
  claim if succeeds and result is :typed(tree) {
    @is_best_overall(tree, expr) and every wanted: T {
      every other: Typed<T> {
        if @is_typing(other, expr, wanted) and other != tree {
          other.total_cost() > tree.total_cost() or other.total_rank() > tree.total_rank()
        }
      }
    }
  }

  // A tie that's shown is a real one.
  claim if succeeds and result is :ambiguous(tie) {
    tie.first != tie.second
      and @is_best_overall(tie.first, expr)
      and @is_best_overall(tie.second, expr)
  }

  // A pinned call gets exactly its pinned signature, or the expression is refused.
  claim if succeeds { result.obeys_pins(expr) }

  // The path leads to where the two differ, and there's no tie before it.
  claim if succeeds and result is :ambiguous(tie) {
    expr.leads_to(tie.path, tie.subtree)
      and tie.first.differs_at(tie.second, tie.path)
      and every other: Typed<T> {
        if @is_best_overall(other, expr) { tie.first.agrees_before(other, tie.path) }
      }
  }

  // It's refused only if it can have no type at all, and the smallest subtree is blamed.
  claim if succeeds and result is :untypable(found) {
    not @is_typable(expr) and @blames_smallest(found, expr)
  }

  // The reason is true whatever is wanted, and the path leads to the leftmost subtree that could be
  // blamed.
  claim if succeeds and result is :untypable(found) {
    (every wanted: T { @is_reason(found.reason, found.subtree, wanted) })
      and expr.leads_to(found.path, found.subtree)
      and @is_clear_left_of(expr, found.path, found.subtree.node_count())
  }

  // It only fails if the expression or one of its best typings is too deep.
  claim if fails and expr.is_within(level_limit) {
    any tree: Typed<T> {
      @is_best_overall(tree, expr) and not tree.is_within(level_limit)
    }
  }

  // Neither the expression nor a typing that's returned is over the limit.
  claim if succeeds {
    expr.is_within(level_limit) and result.is_within(level_limit)
  }

  priced = @price(expr, level_limit)
  proof no_typing_is_better(self, priced, expr)
  proof typable_if_priced(self, priced, expr)
  proof best_types_are_best(self, priced, expr)
  match priced.best_types() {
    [] => :untypable(@blame(expr, priced) else panic("an expression with no type has a culprit"))
    [best] => {
      proof typings_obey_pins(self, expr, best)
      @typing_or_tie(expr, priced, best, level_limit)
    }
    [one, other, ..] => {
      proof typings_obey_pins(self, expr, one)
      proof typings_obey_pins(self, expr, other)
      first = @build(expr, priced, @best_step(expr, priced, one), level_limit)
      second = @build(expr, priced, @best_step(expr, priced, other), level_limit)
      :ambiguous(Ambiguity { path: [], subtree: expr, first, second })
    }
  }
}

// Lists the nodes where the best typings disagree, in reading order, leaving out any that's inside
// another. There are none if `resolve` would type or refuse the expression. Only the expression's
// own levels count toward the limit.
pub fn Rules.ties(self, expr: Expr<T>, wanted: T, level_limit: Int = max_levels) -> List<Place<T>>
    fails TooDeep {
  claim terminates
  claim never panics except [add, "deep recursion"]
  claim succeeds == expr.is_within(level_limit)

  // Every listed place is a real tie.
  claim if succeeds {
    every place in result {
      expr.leads_to(place.path, place.subtree) and @is_tie(expr, wanted, place.path)
    }
  }

  // Every disagreement between best typings is at or inside a listed place.
  claim if succeeds {
    every path: List<Size> {
      if @is_tie(expr, wanted, path) {
        any place in result { place.path.is_prefix_of(path) }
      }
    }
  }

  // The places are in reading order, and none is inside another.
  claim if succeeds { are_in_order(result) }

  // A place has each signature that some best typing uses there, once, and no other.
  claim if succeeds {
    every place in result {
      @lists_signatures(place.signatures, expr, wanted, place.path)
    }
  }

  priced = @price(expr, level_limit)
  proof attaining_is_best(self, priced, expr, wanted)
  var path = List<Size>(), places = List<Place<T>>()
  if priced.scores.has(wanted) { @add_places(expr, priced, wanted, edit path, edit places) }
  places
}

// Lists the ties as `ties` does, for the type that `infer` takes. If several types are equally
// good, the one place is the root, with the signatures that any of them uses there.
pub fn Rules.infer_ties(self, expr: Expr<T>, level_limit: Int = max_levels) -> List<Place<T>>
    fails TooDeep {
  claim terminates
  claim never panics except [add, "deep recursion"]
  claim succeeds == expr.is_within(level_limit)

  // Every listed place is a real tie.
  claim if succeeds {
    every place in result {
      expr.leads_to(place.path, place.subtree) and @is_tie_overall(expr, place.path)
    }
  }

  // Every disagreement between best typings is at or inside a listed place.
  claim if succeeds {
    every path: List<Size> {
      if @is_tie_overall(expr, path) {
        any place in result { place.path.is_prefix_of(path) }
      }
    }
  }

  // The places are in reading order, and none is inside another.
  claim if succeeds { are_in_order(result) }

  // A place has each signature that some best typing uses there, once, and no other.
  claim if succeeds {
    every place in result {
      are_distinct(place.signatures) and every each: Signature<T> {
        place.signatures.has(each) == @is_used_overall(expr, place.path, each)
      }
    }
  }

  priced = @price(expr, level_limit)
  types = priced.best_types()
  var path = List<Size>(), places = List<Place<T>>()
  match types {
    [] => {
      proof best_types_are_best(self, priced, expr)
    }
    [best] => {
      proof one_type_decides(self, priced, expr, best)
      @add_places(expr, priced, best, edit path, edit places)
    }
    else => {
      proof two_types_tie(self, priced, expr, types[0], types[1])
      proof best_calls_are_used(self, priced, expr, Set.of(types))

      // A conversion never lowers a score, so a best typing's signature returns a best type too.
      signatures = @signatures_returning(expr, priced, Set.of(types))
      places.push(Place { path, subtree: expr, signatures })
    }
  }

  places
}

// Returns every type that the expression can be given, with the lowest cost of giving it that type.
pub fn Rules.costs(self, expr: Expr<T>, level_limit: Int = max_levels) -> Map<T, Int>
    fails TooDeep {
  claim terminates
  claim never panics except [add, "deep recursion"]
  claim succeeds == expr.is_within(level_limit)

  // Each cost is that of some typing.
  claim if succeeds {
    every each, cost in result { @has_typing_at_cost(expr, each, cost) }
  }

  // No type is left out, and no typing costs less than what's given for its type.
  claim if succeeds {
    every wanted: T {
      every tree: Typed<T> {
        if @is_typing(tree, expr, wanted) {
          result.get(wanted) is some(cost) and cost <= tree.total_cost()
        }
      }
    }
  }

  priced = @price(expr, level_limit)
  proof no_typing_is_better(self, priced, expr)
  Map.of(priced.scores.entry_list(), entry => (entry.key, entry.value.0))
}
