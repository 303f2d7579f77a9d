// Tries each outcome on both sides of the depth limit.

import coerce { Conversion, Expr, Outcome, Rules, Signature, call, leaf, max_levels }
import tasks
import ./formulas { Kind, decimal, formula_rules, whole }

// Puts the expression under this many additions.
fn buried(take expr: Expr<Kind>, additions: Int, addend: Expr<Kind>) -> Expr<Kind> {
  var sum = expr
  for _ in 0..additions { sum = call("+", [sum, addend]) }
  sum
}

fn nested(levels: Int) -> Expr<Kind> { buried(whole("n"), levels - 1, whole("n")) }

// The claims and the tests below follow the constant, so they wouldn't notice if it were lowered.
test "the limit is the one that README.md promises" { expect max_levels == 512 }

test "a tree can have max_levels levels, counting its conversions" {
  rules = formula_rules()
  expect rules.resolve(nested(max_levels), :whole) is :typed(_)
  expect rules.resolve(nested(max_levels - 1), :decimal) is :typed(_)
  expect rules.resolve(nested(max_levels), :decimal) fails TooDeep {}
  expect rules.resolve(nested(max_levels + 1), :whole) fails TooDeep {}
}

test "costs takes max_levels levels, and doesn't count the conversions that it only prices" {
  expect formula_rules().costs(nested(max_levels))
    == Map.of_pairs([(Kind.whole, 0), (:decimal, 1), (:text, 6)])
  expect formula_rules().costs(nested(max_levels + 1)) fails TooDeep {}
}

// The unknown operator is on the last level.
fn deep_mistake(levels: Int) -> Expr<Kind> { buried(call("pi", []), levels - 1, whole("n")) }

test "a refusal can point to the last level, and one level more is too deep" {
  expect formula_rules().resolve(deep_mistake(max_levels), :whole) is :untypable(found)
    and found.path == List.filled(max_levels - 1, 0)
    and found.reason == :unknown_operator
  expect formula_rules().resolve(deep_mistake(max_levels + 1), :whole) fails TooDeep {}
}

test "the deepest expression can be blamed as a whole" {
  expr = nested(max_levels)
  expect formula_rules().resolve(expr, :date) is :untypable(found) and found.subtree == expr
  expect formula_rules().resolve(nested(max_levels + 1), :date) fails TooDeep {}
}

// Both typings have this many levels, of which the last three are abs, its argument and a
// conversion.
fn deep_tie(levels: Int) -> Expr<Kind> {
  buried(call("abs", [whole("n")]), levels - 3, decimal("x"))
}

test "a tie's typings can have max_levels levels, counting their conversions" {
  expect formula_rules().resolve(deep_tie(max_levels), :decimal) is :ambiguous(tie)
    and tie.path == List.filled(max_levels - 3, 0)
  expect formula_rules().resolve(deep_tie(max_levels + 1), :decimal) fails TooDeep {}
}

// Type 0 converts to type `steps` at once, or at the same cost by that many steps.
fn two_routes(steps: Size, is_direct_first: Bool) -> Rules<Int> {
  var conversions = List.filled_by(steps, from => Conversion<Int> { from, to: from + 1, cost: 1 })
  conversions.push(Conversion { from: 0, to: steps, cost: u32(steps) })
  if is_direct_first { conversions.reverse() }
  Rules.new([Signature { operator: "f", parameters: [steps], returns: steps }], conversions)
}

test "a tie is too deep if either typing is, whichever rule was declared first" {
  steps = each(2, max_levels / 2, max_levels - 1)
  rules = two_routes(steps, is_direct_first: each(true, false))
  var expr = leaf("x", 0)
  for _ in 0..max_levels - steps - 1 { expr = call("f", [expr]) }

  expect rules.resolve(expr, steps) is :ambiguous(_)
  expect rules.resolve(call("f", [expr]), steps) fails TooDeep {}
}

test "ties takes max_levels levels, and doesn't count conversions" {
  rules = formula_rules()
  expect rules.ties(deep_tie(max_levels + 1), :decimal).map(place => place.path)
    == [List.filled(max_levels - 2, 0)]
  expect rules.ties(deep_tie(max_levels + 2), :decimal) fails TooDeep {}
  expect rules.ties(nested(max_levels), :decimal).is_empty()
  expect rules.ties(deep_mistake(max_levels + 1), :whole) fails TooDeep {}
}

test "infer and infer_ties take max_levels levels, counted as with a wanted type" {
  rules = formula_rules()
  expect rules.infer(nested(max_levels)) is :typed(_)
  expect rules.infer(nested(max_levels + 1)) fails TooDeep {}
  expect rules.infer(deep_tie(max_levels)) is :ambiguous(_)
  expect rules.infer(deep_tie(max_levels + 1)) fails TooDeep {}
  expect rules.infer(deep_mistake(max_levels)) is :untypable(_)
  expect rules.infer(deep_mistake(max_levels + 1)) fails TooDeep {}
  expect rules.infer_ties(deep_tie(max_levels + 1)).size == 1
  expect rules.infer_ties(deep_tie(max_levels + 2)) fails TooDeep {}
}

fn shown(outcome: Outcome<Kind>) -> Text {
  match outcome {
    :typed(tree) => "{tree}"
    :ambiguous(tie) => "{tie}"
    :untypable(problem) => "{problem}"
  }
}

// README.md says that a native program and its tasks can pass this.
const native_limit = 4096

test "with a limit of 4,096, a sum of 4,096 terms is typed, and one more is too deep" {
  x = decimal("x")
  expect formula_rules().resolve(buried(copy x, 4095, x), :decimal, native_limit) is :typed(_)
  expect formula_rules().resolve(buried(copy x, 4096, x), :decimal, native_limit) fails TooDeep {}
}

test "tasks can share one set of rules, and the deepest of each outcome fits on a task's stack" {
  rules = formula_rules()
  questions: List<(Expr<Kind>, Kind)> = [
    (nested(2), :whole),
    (nested(native_limit), :whole),
    (deep_tie(native_limit), :decimal),
    (deep_mistake(native_limit), :whole),
  ]

  answers =
    tasks.map(questions, ((expr, wanted)) => shown(rules.resolve(expr, wanted, native_limit)))
  expect answers[0] == "+(n: whole, n: whole): whole"
  expect answers[1].starts_with("+(".repeat(native_limit - 1) + "n: whole")
  expect answers[2].starts_with("abs(n) is ambiguous, as these both cost 1:\n")
  expect answers[3] == "can't type pi(): its operator is unknown"
}

test "a caller with enough stack can raise the limit" {
  rules = formula_rules()
  expect rules.resolve(nested(10_000), :whole, level_limit: 10_000) is :typed(_)
  expect rules.resolve(nested(10_001), :whole, level_limit: 10_000) fails TooDeep {}
  expect rules.costs(nested(10_000), level_limit: 10_000).get(:text) == 6
}

test "a leaf takes one level, so nothing fits under a lower limit" {
  rules = formula_rules()
  expect rules.resolve(whole("n"), :whole, level_limit: 1) is :typed(_)

  level_limit = each(0, -1, Int.min_value())
  expect rules.resolve(whole("n"), :whole, level_limit) fails TooDeep {}
  expect rules.costs(whole("n"), level_limit) fails TooDeep {}
  expect rules.ties(whole("n"), :whole, level_limit) fails TooDeep {}
  expect rules.infer(whole("n"), level_limit) fails TooDeep {}
  expect rules.infer_ties(whole("n"), level_limit) fails TooDeep {}
}

// README.md recommends this for a small stack. test/small_stack.sh runs the tests below again, as
// JavaScript and as Wasm.
const small_limit = 256

const depths = [4, small_limit, small_limit + 1, 1000, 3000, native_limit, 100_000]

test "on a small stack, a sum of 4,000 terms is too deep" {
  expect formula_rules().resolve(nested(4000), :whole, small_limit) fails TooDeep {}
}

test "on a small stack, each outcome is given and printed up to the limit, and no further" {
  levels = each(depths)
  (expr, wanted, ending) = each(
    (nested(levels), Kind.whole, "n: whole): whole"),
    (deep_tie(levels), Kind.decimal, "x: decimal): decimal"),
    (deep_mistake(levels), Kind.whole, "its operator is unknown"),
    (nested(levels), Kind.date, "but not date"),
  )

  if levels <= small_limit {
    expect shown(formula_rules().resolve(expr, wanted, small_limit)).ends_with(ending)
  } else {
    expect formula_rules().resolve(expr, wanted, small_limit) fails TooDeep {}
  }
}

test "on a small stack, costs answers up to the limit, and no further" {
  levels = each(depths)
  if levels <= small_limit {
    expect formula_rules().costs(nested(levels), small_limit).get(:text) == 6
  } else {
    expect formula_rules().costs(nested(levels), small_limit) fails TooDeep {}
  }
}

test "on a small stack, ties answers up to the limit, and no further" {
  levels = each(depths)
  expr = deep_tie(levels + 1)
  if levels <= small_limit {
    expect formula_rules().ties(expr, :decimal, small_limit).size == 1
  } else {
    expect formula_rules().ties(expr, :decimal, small_limit) fails TooDeep {}
  }
}

test "on a small stack, infer and infer_ties answer up to the limit, and no further" {
  levels = each(depths)
  rules = formula_rules()
  if levels <= small_limit {
    expect shown(rules.infer(nested(levels), small_limit)).ends_with("n: whole): whole")
    expect shown(rules.infer(deep_tie(levels), small_limit)).ends_with("x: decimal): decimal")
    expect shown(rules.infer(deep_mistake(levels), small_limit)).ends_with("is unknown")
    expect rules.infer_ties(deep_tie(levels + 1), small_limit).size == 1
  } else {
    expect rules.infer(nested(levels), small_limit) fails TooDeep {}
    expect rules.infer_ties(nested(levels), small_limit) fails TooDeep {}
  }
}

test "on a small stack, ties follows a chain of conversions of any length" {
  steps = each(depths)
  rules = two_routes(steps, is_direct_first: true)
  expect rules.ties(leaf("x", 0), steps - 1, level_limit: 1).is_empty()
  expect rules.ties(call("f", [leaf("x", 0)]), steps, level_limit: 2).map(place => place.path)
    == [[0]]
}

test "on a small stack, a chain of conversions is inserted up to the limit, and no further" {
  steps = each(depths) - 1
  rules = two_routes(steps, is_direct_first: each(true, false))
  if steps < small_limit {
    expect rules.resolve(leaf("x", 0), steps, small_limit) is :ambiguous(tie)
      and tie.first.cost() == steps
      and tie.second.cost() == steps
  } else {
    expect rules.resolve(leaf("x", 0), steps, small_limit) fails TooDeep {}
  }
}
