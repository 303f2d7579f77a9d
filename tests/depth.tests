// Tries each outcome on both sides of the depth limit.

import coerce { Conversion, Expr, Rules, Signature, call, leaf, max_levels }
import tasks
import /test/helpers { buried, native_limit }
import ./language { Kind, abs, language, price, qty, shown }

fn nested(levels: Int) -> Expr<Kind> { buried(qty(), qty(), levels - 1) }

// The claims and the tests below follow the constant, so they wouldn't notice if it were lowered.
test "the limit is the one that README.md promises" { expect max_levels == 512 }

test "a tree can have max_levels levels, counting its conversions" {
  rules = language().rules()
  expect rules.resolve(nested(max_levels), :whole) is :typed(_)
  expect rules.resolve(nested(max_levels - 1), :decimal) is :typed(_)
  expect rules.resolve(nested(max_levels), :decimal) fails TooDeep {}
  expect rules.resolve(nested(max_levels + 1), :whole) fails TooDeep {}
}

test "costs takes max_levels levels, and doesn't count the conversions that it only prices" {
  expect language().rules().costs(nested(max_levels))
    == Map.of_pairs([(Kind.whole, 0), (:decimal, 1), (:text, 6)])
  expect language().rules().costs(nested(max_levels + 1)) fails TooDeep {}
}

// The unknown operator is on the last level.
fn deep_mistake(levels: Int) -> Expr<Kind> { buried(call("pi", []), qty(), levels - 1) }

test "a refusal can point to the last level, and one level more is too deep" {
  expect language().rules().resolve(deep_mistake(max_levels), :whole) is :untypable(found)
    and found.path == List.filled(max_levels - 1, 0)
    and found.reason == :unknown_operator
  expect language().rules().resolve(deep_mistake(max_levels + 1), :whole) fails TooDeep {}
}

test "the deepest expression can be blamed as a whole" {
  expr = nested(max_levels)
  expect language().rules().resolve(expr, :date) is :untypable(found) and found.subtree == expr
  expect language().rules().resolve(nested(max_levels + 1), :date) fails TooDeep {}
}

// Both typings have this many levels, of which the last three are abs, its argument and a
// conversion.
fn deep_tie(levels: Int) -> Expr<Kind> { buried(abs(qty()), price(), levels - 3) }

test "a tie's typings can have max_levels levels, counting their conversions" {
  expect language().rules().resolve(deep_tie(max_levels), :decimal) is :ambiguous(tie)
    and tie.path == List.filled(max_levels - 3, 0)
  expect language().rules().resolve(deep_tie(max_levels + 1), :decimal) fails TooDeep {}
}

// Type 0 converts to type `steps` at once, or at the same cost by that many steps.
fn two_routes(steps: Size, is_direct_first: Bool) -> Rules<Int> {
  var conversions = List.filled_by(steps, from => Conversion<Int> { from, to: from + 1, cost: 1 })
  conversions.push(Conversion { from: 0, to: steps, cost: u32(steps) })
  if is_direct_first { conversions.reverse() }
  Rules.new([Signature { operator: "f", parameters: [steps], returns: steps }], conversions)
}

test "a tie is too deep if either typing is, whichever rule was declared first" {
  steps = each(2, max_levels / 2, max_levels - 1)
  rules = two_routes(steps, is_direct_first: each(true, false))
  var expr = leaf("x", 0)
  for _ in 0..max_levels - steps - 1 { expr = call("f", [expr]) }

  expect rules.resolve(expr, steps) is :ambiguous(_)
  expect rules.resolve(call("f", [expr]), steps) fails TooDeep {}
}

test "ties takes max_levels levels, and doesn't count conversions" {
  rules = language().rules()
  expect rules.ties(deep_tie(max_levels + 1), :decimal).map(place => place.path)
    == [List.filled(max_levels - 2, 0)]
  expect rules.ties(deep_tie(max_levels + 2), :decimal) fails TooDeep {}
  expect rules.ties(nested(max_levels), :decimal).is_empty()
  expect rules.ties(deep_mistake(max_levels + 1), :whole) fails TooDeep {}
}

test "infer and infer_ties take max_levels levels, counted as with a wanted type" {
  rules = language().rules()
  expect rules.infer(nested(max_levels)) is :typed(_)
  expect rules.infer(nested(max_levels + 1)) fails TooDeep {}
  expect rules.infer(deep_tie(max_levels)) is :ambiguous(_)
  expect rules.infer(deep_tie(max_levels + 1)) fails TooDeep {}
  expect rules.infer(deep_mistake(max_levels)) is :untypable(_)
  expect rules.infer(deep_mistake(max_levels + 1)) fails TooDeep {}
  expect rules.infer_ties(deep_tie(max_levels + 1)).size == 1
  expect rules.infer_ties(deep_tie(max_levels + 2)) fails TooDeep {}
}

test "with a limit of 4,096, a sum of 4,096 terms is typed, and one more is too deep" {
  x = price()
  expect language().rules().resolve(buried(copy x, x, 4095), :decimal, native_limit) is :typed(_)
  expect language()
    .rules()
    .resolve(buried(copy x, x, 4096), :decimal, native_limit) fails TooDeep {}
}

test "tasks can share one set of rules, and the deepest of each outcome fits on a task's stack" {
  rules = language().rules()
  questions: List<(Expr<Kind>, Kind)> = [
    (nested(2), :whole),
    (nested(native_limit), :whole),
    (deep_tie(native_limit), :decimal),
    (deep_mistake(native_limit), :whole),
  ]

  answers =
    tasks.map(questions, ((expr, wanted)) => shown(rules.resolve(expr, wanted, native_limit)))
  expect answers[0] == "+(qty: whole, qty: whole): whole costs 0"
  expect answers[1].starts_with("+(".repeat(native_limit - 1) + "qty: whole")
  expect answers[2].starts_with("abs(qty) is ambiguous, as these both cost 1:\n")
  expect answers[3] == "can't type pi(): its operator is unknown"
}

test "a caller with enough stack can raise the limit" {
  rules = language().rules()
  expect rules.resolve(nested(10_000), :whole, level_limit: 10_000) is :typed(_)
  expect rules.resolve(nested(10_001), :whole, level_limit: 10_000) fails TooDeep {}
  expect rules.costs(nested(10_000), level_limit: 10_000).get(:text) == 6
}

test "a leaf takes one level, so nothing fits under a lower limit" {
  rules = language().rules()
  expect rules.resolve(qty(), :whole, level_limit: 1) is :typed(_)

  level_limit = each(0, -1, Int.min_value())
  expect rules.resolve(qty(), :whole, level_limit) fails TooDeep {}
  expect rules.costs(qty(), level_limit) fails TooDeep {}
  expect rules.ties(qty(), :whole, level_limit) fails TooDeep {}
  expect rules.infer(qty(), level_limit) fails TooDeep {}
  expect rules.infer_ties(qty(), level_limit) fails TooDeep {}
}

// README.md recommends this for a small stack. test/small_stack.sh runs the tests below again, as
// JavaScript and as Wasm.
const small_limit = 256

const depths = [4, small_limit, small_limit + 1, 1000, 3000, native_limit, 100_000]

test "on a small stack, a sum of 4,000 terms is too deep" {
  expect language().rules().resolve(nested(4000), :whole, small_limit) fails TooDeep {}
}

test "on a small stack, each outcome is given and printed up to the limit, and no further" {
  levels = each(depths)
  (expr, wanted, ending) = each(
    (nested(levels), Kind.whole, "qty: whole): whole costs 0"),
    (deep_tie(levels), Kind.decimal, "price: decimal): decimal"),
    (deep_mistake(levels), Kind.whole, "its operator is unknown"),
    (nested(levels), Kind.date, "but not date"),
  )

  if levels <= small_limit {
    expect shown(language().rules().resolve(expr, wanted, small_limit)).ends_with(ending)
  } else {
    expect language().rules().resolve(expr, wanted, small_limit) fails TooDeep {}
  }
}

test "on a small stack, costs answers up to the limit, and no further" {
  levels = each(depths)
  if levels <= small_limit {
    expect language().rules().costs(nested(levels), small_limit).get(:text) == 6
  } else {
    expect language().rules().costs(nested(levels), small_limit) fails TooDeep {}
  }
}

test "on a small stack, ties answers up to the limit, and no further" {
  levels = each(depths)
  expr = deep_tie(levels + 1)
  if levels <= small_limit {
    expect language().rules().ties(expr, :decimal, small_limit).size == 1
  } else {
    expect language().rules().ties(expr, :decimal, small_limit) fails TooDeep {}
  }
}

test "on a small stack, infer and infer_ties answer up to the limit, and no further" {
  levels = each(depths)
  rules = language().rules()
  if levels <= small_limit {
    expect shown(rules.infer(nested(levels), small_limit)).ends_with("qty: whole): whole costs 0")
    expect shown(rules.infer(deep_tie(levels), small_limit)).ends_with("price: decimal): decimal")
    expect shown(rules.infer(deep_mistake(levels), small_limit)).ends_with("is unknown")
    expect rules.infer_ties(deep_tie(levels + 1), small_limit).size == 1
  } else {
    expect rules.infer(nested(levels), small_limit) fails TooDeep {}
    expect rules.infer_ties(nested(levels), small_limit) fails TooDeep {}
  }
}

test "on a small stack, ties follows a chain of conversions of any length" {
  steps = each(depths)
  rules = two_routes(steps, is_direct_first: true)
  expect rules.ties(leaf("x", 0), steps - 1, level_limit: 1).is_empty()
  expect rules.ties(call("f", [leaf("x", 0)]), steps, level_limit: 2).map(place => place.path)
    == [[0]]
}

test "on a small stack, a chain of conversions is inserted up to the limit, and no further" {
  steps = each(depths) - 1
  rules = two_routes(steps, is_direct_first: each(true, false))
  if steps < small_limit {
    expect rules.resolve(leaf("x", 0), steps, small_limit) is :ambiguous(tie)
      and tie.first.cost() == steps
      and tie.second.cost() == steps
  } else {
    expect rules.resolve(leaf("x", 0), steps, small_limit) fails TooDeep {}
  }
}
