// Compares the package with the model, on random languages and expressions.

import coerce { Ambiguity, Expr, Outcome, Place, Reason, Rules, Signature }
import random
import ./model { Model, Subtree, differ_at, first_difference, pin_to, subtrees, type_count }
import ./random_cases { Extras, add_aliases, add_pins, add_ranks, random_expr, random_model }

// Checks the reason that a subtree was blamed for, and says what kind it was.
fn check_reason(model: Model, reason: Reason<Int>, blamed: Expr<Int>, wanted: Int?) -> Str {
  if not model.typings(blamed).is_empty() {
    expect reason is :not_wanted_type(missing, types)
      and missing == wanted
      and model.lists_types(types, blamed)
    return "not the wanted type"
  }

  :call(operator, arguments) = blamed.node else panic("the model gave a leaf no typing")
  counts =
    model.signatures.filter(each => each.operator == operator).map(each => each.parameters.size)
  if counts.is_empty() {
    expect reason == :unknown_operator
    "unknown operator"
  } else if not counts.has(arguments.size) {
    expect reason == :wrong_argument_count
    "wrong argument count"
  } else if blamed.pin is some(pin) {
    if not model.signatures.any(each => each.operator == operator and pin_to(each) == pin) {
      expect reason == :undeclared_pin(pin)
      return "undeclared pin"
    }

    :pin_does_not_fit(given, choices) = reason else panic("the pin doesn't fit, but got {reason}")
    expect given == pin and choices.size == arguments.size
    for at, types in choices { expect model.lists_types(types, arguments[at]) }
    "pin doesn't fit"
  } else {
    :no_signature_fits(choices) = reason else panic("only the types are wrong, but got {reason}")
    expect choices.size == arguments.size
    for at, types in choices { expect model.lists_types(types, arguments[at]) }
    "no signature fits"
  }
}

fn pin_at(edit expr: Expr<Int>, path: [Size], signature: Signature<Int>) {
  if path.is_empty() {
    expr.pin = pin_to(signature)
  } else if edit expr.node is :call(_, arguments) {
    pin_at(edit arguments[path[0]], path[1..], signature)
  }
}

fn place(path: [Size]) -> Str {
  if path.is_empty() { "at the root" } else { "inside" }
}

fn outcome_of(rules: Rules<Int>, expr: Expr<Int>, wanted: Int?) -> Outcome<Int> {
  if wanted is some(named) { rules.resolve(expr, named) } else { rules.infer(expr) }
}

fn places_of(rules: Rules<Int>, expr: Expr<Int>, wanted: Int?) -> List<Place<Int>> {
  if wanted is some(named) { rules.ties(expr, named) } else { rules.infer_ties(expr) }
}

// Checks one random case, and says what kind it was.
fn check_case(seed: u16, extras: Extras, names_type: Bool) -> Text {
  var rng = random.new(u64(seed))
  var model = random_model(edit rng)

  // Aliases give each node many more typings to list.
  size = 1 + rng.below(if extras == :aliases { 3 } else { 6 })
  var expr = random_expr(edit rng, size)
  wanted: Int? = if names_type { rng.below(type_count) } else { none }
  if extras != :plain { add_ranks(edit model, edit rng) }
  if extras == :aliases { add_aliases(edit model, edit rng) }
  if extras == :ranks_and_pins { add_pins(model, edit rng, edit expr) }

  rules = Rules.new(model.signatures, model.conversions) catch refusal {
    expect model.has_free_loop() and model.is_free_loop(refusal.types)
    return "free loop"
  }

  expect not model.has_free_loop()

  lowest = model.lowest_costs(expr)
  expect rules.costs(expr) == lowest

  candidates = model.typings(expr).filter(typing => wanted is none or typing.returns == wanted)
  lowest_cost = candidates.map(typing => typing.cost).min()
  cheapest = candidates.filter(typing => typing.cost == lowest_cost)
  lowest_rank = cheapest.map(typing => typing.rank).min()
  best_typings = cheapest.filter(typing => typing.rank == lowest_rank)
  best = best_typings.map(typing => typing.tree)
  best_types = Set.of(best_typings.map(typing => typing.returns)).keys()

  places = places_of(rules, expr, wanted)
  expect places == model.places(expr, best)

  // Pinning a signature that's listed leaves just the best typings that used it.
  for listed in places {
    for signature in listed.signatures {
      var pinned = copy expr
      pin_at(edit pinned, listed.path, signature)
      expect outcome_of(rules, pinned, wanted) is :typed(tree)
          | :ambiguous(Ambiguity { first: tree, .. })
        and best.has(tree)
    }
  }

  // Unless several types tie, naming none gives just the answer that naming the best one does.
  outcome = outcome_of(rules, expr, wanted)
  if wanted is none and best_types.size <= 1 {
    expect outcome == rules.resolve(expr, best_types.first() else rng.below(type_count))
  }

  match outcome {
    :typed(tree) => {
      expect best == [tree] and tree.cost() == lowest_cost
      if cheapest.size > 1 { return "settled by rank" }
      if expr.node is :leaf(_, _) { "typed leaf" } else { "typed call" }
    }
    :ambiguous(found) => {
      expect best.has(found.first) and best.has(found.second)
      expect differ_at(found.first, found.second, found.path)
      expect subtrees(expr).has(Subtree { path: found.path, expr: found.subtree })

      // Paths sort in reading order, since a call's path is a prefix of its arguments' paths.
      ties = Set.of(best.filter_map(other => first_difference(best[0], other))).keys()
      expect ties.min() == found.path and places[0].path == found.path
      if best_types.size > 1 {
        types_shown = best_typings
          .filter(typing => typing.tree == found.first or typing.tree == found.second)
          .map(typing => typing.returns)
        expect Set.of(types_shown).size == 2
        return "several types tie"
      }

      "{if ties.size == 1 { "one tie" } else { "first of several ties" }}, {place(found.path)}"
    }
    :untypable(found) => {
      hopeless = subtrees(expr).filter(each => model.typings(each.expr).is_empty())
      smallest = hopeless.min_by(each => subtrees(each.expr).size) else Subtree { path: [], expr }
      expect cheapest.is_empty()
      expect Subtree { path: found.path, expr: found.subtree } == smallest
      expect (found.reason is :not_wanted_type(_, _)) == hopeless.is_empty()
      "{check_reason(model, found.reason, found.subtree, wanted)}, {place(found.path)}"
    }
  }
}

// Counts the cases of each kind.
fn check_cases(count: u16, extras: Extras, names_type: Bool = true) -> Map<Text, Int> {
  var kinds = Map<Text, Int>()
  for seed in 0..count { kinds.increment(check_case(seed, extras, names_type)) }
  kinds
}

test "it agrees with a list of every typing" (seed: u16, extras: Extras) {
  _ = check_case(seed, extras, names_type: each(true, false))
}

test "it agrees on a fixed run of cases, which has every kind of outcome" {
  set_time_limit(120s)
  kinds = check_cases(10_000, :plain)
  expect kinds.size == 14 and kinds.all((_, count) => count >= 50)
}

test "it agrees on a fixed run of cases with ranks" {
  set_time_limit(120s)
  kinds = check_cases(10_000, :ranks)
  expect kinds.size == 15 and kinds.all((_, count) => count >= 10)
}

test "it agrees on a fixed run of cases with ranks and pins" {
  set_time_limit(120s)
  kinds = check_cases(30_000, :ranks_and_pins)
  expect kinds.size == 19 and kinds.all((_, count) => count >= 10)
}

// No refusal is for the wanted type, and there's a new kind of tie, so there are as many kinds.
test "it agrees on a fixed run of cases with no wanted type" {
  set_time_limit(120s)
  kinds = check_cases(10_000, :plain, names_type: false)
  expect kinds.size == 14 and kinds.all((_, count) => count >= 10)
}

test "it agrees on a fixed run of cases with ranks and pins, and no wanted type" {
  set_time_limit(120s)
  kinds = check_cases(60_000, :ranks_and_pins, names_type: false)
  expect kinds.size == 19 and kinds.all((_, count) => count >= 10)
}

test "it agrees on a fixed run of cases with aliases, few of which are refused" {
  set_time_limit(120s)
  kinds = check_cases(5000, :aliases, names_type: each(true, false))
  expect kinds.size >= 14 and kinds["free loop"] < 1000
}
