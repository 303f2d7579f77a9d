// Compares the package with the model, on random languages and expressions.

import coerce { Ambiguity, Expr, Outcome, Place, Reason, Rules, Signature, Untypable }
import ./model { Best, Model, Subtree, differ_at, pin_to, subtrees }
import ./random_cases { Case, Extras, random_case }

test "it agrees with a list of every typing" (seed: u16, extras: Extras) {
  _ = check_case(random_case(seed, extras, names_type: each(true, false)))
}

test "it agrees on a fixed run of cases, which has every kind of outcome" {
  set_time_limit(120s)
  expect_kinds(check_cases(10_000, :plain), common_kinds + [:not_wanted_type], at_least: 50)
}

test "it agrees on a fixed run of cases with ranks" {
  set_time_limit(120s)
  kinds = common_kinds + [:not_wanted_type, :settled_by_rank]
  expect_kinds(check_cases(10_000, :ranks), kinds, at_least: 10)
}

test "it agrees on a fixed run of cases with ranks and pins" {
  set_time_limit(120s)
  kinds = common_kinds + pin_kinds + [:not_wanted_type, :settled_by_rank]
  expect_kinds(check_cases(30_000, :ranks_and_pins), kinds, at_least: 10)
}

test "it agrees on a fixed run of cases with no wanted type" {
  set_time_limit(120s)
  kinds = common_kinds + [:several_types_tie]
  expect_kinds(check_cases(10_000, :plain, names_type: false), kinds, at_least: 10)
}

test "it agrees on a fixed run of cases with ranks and pins, and no wanted type" {
  set_time_limit(120s)
  kinds = common_kinds + pin_kinds + [:several_types_tie, :settled_by_rank]
  expect_kinds(check_cases(60_000, :ranks_and_pins, names_type: false), kinds, at_least: 10)
}

test "it agrees on a fixed run of cases with aliases, few of which are refused" {
  set_time_limit(120s)
  names_type = each(true, false)
  counts = check_cases(5000, :aliases, names_type)
  extra: CaseKind = if names_type { :not_wanted_type } else { :several_types_tie }
  expect_kinds(counts, common_kinds + [extra, :settled_by_rank], at_least: 1)
  expect counts[:free_loop] < 1000
}

// The fixed runs count the cases of each kind, to show that the random ones miss no kind.
type CaseKind =
  | free_loop
  | typed_leaf
  | typed_call
  | settled_by_rank
  | one_tie(Position)
  | first_of_several_ties(Position)
  | several_types_tie
  | not_wanted_type
  | unknown_operator(Position)
  | wrong_argument_count(Position)
  | no_signature_fits(Position)
  | undeclared_pin(Position)
  | pin_does_not_fit(Position)

type Position = at_root | inside

// These take no rank and no pin, and come up whether or not a type is wanted.
const common_kinds: List<CaseKind> = [
  :free_loop,
  :typed_leaf,
  :typed_call,
  :one_tie(:at_root),
  :one_tie(:inside),
  :first_of_several_ties(:at_root),
  :first_of_several_ties(:inside),
  :unknown_operator(:at_root),
  :unknown_operator(:inside),
  :wrong_argument_count(:at_root),
  :wrong_argument_count(:inside),
  :no_signature_fits(:at_root),
  :no_signature_fits(:inside),
]

const pin_kinds: List<CaseKind> = [
  :undeclared_pin(:at_root),
  :undeclared_pin(:inside),
  :pin_does_not_fit(:at_root),
  :pin_does_not_fit(:inside),
]

fn expect_kinds(counts: Map<CaseKind, Int>, expected: [CaseKind], at_least: Int) {
  too_rare = expected.filter(kind => (counts.get(kind) else 0) < at_least)
  expect too_rare == []

  unexpected = counts.keys().filter(kind => not expected.has(kind))
  expect unexpected == []
}

fn kind_of(outcome: Outcome<Int>, expr: Expr<Int>, best: Best) -> CaseKind {
  match outcome {
    :typed(_) if best.cheapest_count > 1 => :settled_by_rank
    :typed(_) => if expr.node is :leaf(_, _) { :typed_leaf } else { :typed_call }
    :ambiguous(_) if best.types().size > 1 => :several_types_tie
    :ambiguous(tie) if best.first_differences().size == 1 => :one_tie(position_of(tie.path))
    :ambiguous(tie) => :first_of_several_ties(position_of(tie.path))
    :untypable(problem) => match problem.reason {
      :not_wanted_type(_, _) => :not_wanted_type
      :unknown_operator => :unknown_operator(position_of(problem.path))
      :wrong_argument_count => :wrong_argument_count(position_of(problem.path))
      :no_signature_fits(_) => :no_signature_fits(position_of(problem.path))
      :undeclared_pin(_) => :undeclared_pin(position_of(problem.path))
      :pin_does_not_fit(_, _) => :pin_does_not_fit(position_of(problem.path))
    }
  }
}

fn position_of(path: [Size]) -> Position {
  if path.is_empty() { :at_root } else { :inside }
}

// Counts the cases of each kind.
fn check_cases(count: u16, extras: Extras, names_type: Bool = true) -> Map<CaseKind, Int> {
  var counts = Map<CaseKind, Int>()
  for seed in 0..count {
    counts.increment(check_case(random_case(seed, extras, names_type)))
  }

  counts
}

fn check_case(case: Case) -> CaseKind {
  Case { model, expr, wanted, .. } = case
  rules = Rules.new(model.signatures, model.conversions) catch refusal {
    expect model.has_free_loop() and model.is_free_loop(refusal.types)
    return :free_loop
  }

  expect not model.has_free_loop()
  expect rules.costs(expr) == model.lowest_costs(expr)

  best = model.best(expr, wanted)
  places = places_of(rules, expr, wanted)
  expect places == model.places(expr, best)
  check_pinning(rules, case, best, places)

  outcome = outcome_of(rules, expr, wanted)
  check_inferring(rules, case, best, outcome)
  match outcome {
    :typed(tree) => expect best.trees() == [tree] and tree.cost() == best.typings[0].cost
    :ambiguous(tie) => check_ambiguity(tie, expr, best, places)
    :untypable(problem) => check_refusal(problem, case, best)
  }

  kind_of(outcome, expr, best)
}

fn outcome_of(rules: Rules<Int>, expr: Expr<Int>, wanted: Int?) -> Outcome<Int> {
  if wanted is some(named) { rules.resolve(expr, named) } else { rules.infer(expr) }
}

fn places_of(rules: Rules<Int>, expr: Expr<Int>, wanted: Int?) -> List<Place<Int>> {
  if wanted is some(named) { rules.ties(expr, named) } else { rules.infer_ties(expr) }
}

// Pinning a signature that's listed leaves just the best typings that used it.
fn check_pinning(rules: Rules<Int>, case: Case, best: Best, places: [Place<Int>]) {
  for place in places {
    for signature in place.signatures {
      var pinned = copy case.expr
      pin_at(edit pinned, place.path, signature)
      expect outcome_of(rules, pinned, case.wanted) is :typed(tree)
          | :ambiguous(Ambiguity { first: tree, .. })
        and best.trees().has(tree)
    }
  }
}

fn pin_at(edit expr: Expr<Int>, path: [Size], signature: Signature<Int>) {
  if path.is_empty() {
    expr.pin = pin_to(signature)
  } else if edit expr.node is :call(_, arguments) {
    pin_at(edit arguments[path[0]], path[1..], signature)
  }
}

// Unless several types tie, naming none gives just the answer that naming the best one does.
fn check_inferring(rules: Rules<Int>, case: Case, best: Best, outcome: Outcome<Int>) {
  if case.wanted is not none or best.types().size > 1 { return }
  expect outcome == rules.resolve(case.expr, best.types().first() else case.any_type)
}

fn check_ambiguity(tie: Ambiguity<Int>, expr: Expr<Int>, best: Best, places: [Place<Int>]) {
  expect best.trees().has(tie.first) and best.trees().has(tie.second)
  expect differ_at(tie.first, tie.second, tie.path)
  expect subtrees(expr).has(Subtree { path: tie.path, expr: tie.subtree })

  // Paths sort in reading order, since a call's path is a prefix of its arguments' paths.
  expect best.first_differences().min() == tie.path and places[0].path == tie.path
  if best.types().size > 1 {
    types_shown = best.typings
      .filter(typing => typing.tree == tie.first or typing.tree == tie.second)
      .map(typing => typing.returns)
    expect Set.of(types_shown).size == 2
  }
}

fn check_refusal(problem: Untypable<Int>, case: Case, best: Best) {
  Case { model, expr, wanted, .. } = case
  hopeless = subtrees(expr).filter(each => model.typings(each.expr).is_empty())
  smallest = hopeless.min_by(each => subtrees(each.expr).size) else Subtree { path: [], expr }
  expect best.typings.is_empty()
  expect Subtree { path: problem.path, expr: problem.subtree } == smallest
  if hopeless.is_empty() {
    expect problem.reason is :not_wanted_type(missing, types)
      and missing == wanted
      and model.lists_types(types, expr)
  } else {
    check_reason(problem.reason, problem.subtree, model)
  }
}

// Checks the reason that's given for a subtree that can have no type.
fn check_reason(reason: Reason<Int>, blamed: Expr<Int>, model: Model) {
  :call(operator, arguments) = blamed.node else panic("the model gave a leaf no typing")
  declared = model.signatures.filter(each => each.operator == operator)
  if declared.is_empty() {
    expect reason == :unknown_operator
  } else if declared.all(each => each.parameters.size != arguments.size) {
    expect reason == :wrong_argument_count
  } else if blamed.pin is some(pin) and declared.all(each => pin_to(each) != pin) {
    expect reason == :undeclared_pin(pin)
  } else if blamed.pin is some(pin) {
    :pin_does_not_fit(given, choices) = reason else panic("the pin doesn't fit, but got {reason}")
    expect given == pin
    check_choices(choices, arguments, model)
  } else {
    :no_signature_fits(choices) = reason else panic("only the types are wrong, but got {reason}")
    check_choices(choices, arguments, model)
  }
}

fn check_choices(choices: [List<Int>], arguments: [Expr<Int>], model: Model) {
  expect choices.size == arguments.size
  for at, types in choices { expect model.lists_types(types, arguments[at]) }
}
