// How each call counts levels against its limit, with each outcome, on both sides of that limit.
//
// These limits fit every stack, so test/small_stack.sh runs this file as JavaScript and as Wasm
// too. tests/raised_limit.tests has those that only fit a native one. Whether the default limit is
// safe for any shape of tree, with large types, is a question for test/deep/deep.stet.

import coerce { Conversion, Expr, Rules, Signature, call, leaf, max_levels }
import ../test/helpers { buried }
import ./language { Kind, abs, language, price, qty, shown }

// README.md recommends the first for a small stack.
const limits = [256, max_levels]

fn levels_within(limit: Int) -> Size { each(4, limit) }
fn levels_beyond(limit: Int) -> Size { each(limit + 1, 1000, 3000, 4000, 4096, 100_000) }

// Each of these three has this many levels of its own. This one is a whole, with no conversion.
pub fn deep_sum(levels: Int) -> Expr<Kind> { buried(qty(), qty(), levels - 1) }

// The unknown operator is on the last level.
pub fn deep_mistake(levels: Int) -> Expr<Kind> { buried(call("pi", []), qty(), levels - 1) }

// The tie is at `abs`. Both typings insert a conversion there, which takes one more level.
pub fn deep_tie(levels: Int) -> Expr<Kind> { buried(abs(qty()), price(), levels - 2) }

// The claims and the other tests follow the constant, so they wouldn't notice if it were lowered.
test "the default limit is the one that README.md promises" { expect max_levels == 512 }

test "with no limit passed, each call takes max_levels levels, and no more" {
  rules = language().rules()
  deepest = deep_sum(max_levels)
  expect rules.resolve(deepest, :whole) is :typed(_) and rules.infer(deepest) is :typed(_)
  expect rules.ties(deepest, :whole).is_empty() and rules.infer_ties(deepest).is_empty()
  expect rules.costs(deepest).has(:whole)

  deeper = deep_sum(max_levels + 1)
  expect rules.resolve(deeper, :whole) fails TooDeep {}
  expect rules.infer(deeper) fails TooDeep {}
  expect rules.ties(deeper, :whole) fails TooDeep {}
  expect rules.infer_ties(deeper) fails TooDeep {}
  expect rules.costs(deeper) fails TooDeep {}
}

fn expect_too_deep(expr: Expr<Kind>, limit: Int) {
  rules = language().rules()
  for wanted in [Kind.whole, :decimal, :date] {
    expect rules.resolve(expr, wanted, limit) fails TooDeep {}
    expect rules.ties(expr, wanted, limit) fails TooDeep {}
  }

  expect rules.infer(expr, limit) fails TooDeep {}
  expect rules.infer_ties(expr, limit) fails TooDeep {}
  expect rules.costs(expr, limit) fails TooDeep {}
}

test "an expression with more levels than the limit is too deep for every call" {
  limit = each(limits)
  levels = levels_beyond(limit)
  expect_too_deep(deep_sum(levels), limit)
  expect_too_deep(deep_mistake(levels), limit)
  expect_too_deep(deep_tie(levels), limit)
}

test "a leaf takes one level, so nothing fits under a lower limit" {
  expect language().rules().resolve(qty(), :whole, level_limit: 1) is :typed(_)
  expect_too_deep(qty(), limit: each(0, -1, Int.min_value()))
}

test "a typed tree can have as many levels as the limit" {
  rules = language().rules()
  limit = each(limits)
  expr = deep_sum(levels_within(limit))
  outcome = each(rules.resolve(expr, :whole, limit), rules.infer(expr, limit))
  expect outcome is :typed(_) and shown(outcome).ends_with("qty: whole): whole costs 0")
}

test "a conversion that's inserted takes a level" {
  rules = language().rules()
  limit = each(limits)
  expect rules.resolve(deep_sum(limit - 1), :decimal, limit) is :typed(_)
  expect rules.resolve(deep_sum(limit), :decimal, limit) fails TooDeep {}
}

test "a refusal can point to the last level" {
  rules = language().rules()
  limit = each(limits)
  levels = levels_within(limit)
  expr = deep_mistake(levels)
  expect each(rules.resolve(expr, :whole, limit), rules.infer(expr, limit)) is :untypable(found)
    and found.path == List.filled(levels - 1, 0)
    and found.reason == :unknown_operator
    and "{found}" == "can't type pi(): its operator is unknown"
}

test "the deepest expression can be blamed as a whole" {
  limit = each(limits)
  expr = deep_sum(levels_within(limit))
  expect language().rules().resolve(expr, :date, limit) is :untypable(found)
    and found.subtree == expr
    and "{found}".ends_with("but not date")
}

test "a tie's typings can have as many levels as the limit, counting their conversions" {
  rules = language().rules()
  limit = each(limits)
  levels = levels_within(limit) - 1
  expr = deep_tie(levels)
  expect each(rules.resolve(expr, :decimal, limit), rules.infer(expr, limit)) is :ambiguous(tie)
    and tie.path == List.filled(levels - 2, 0)
    and "{tie}".ends_with("price: decimal): decimal")

  expect rules.resolve(deep_tie(limit), :decimal, limit) fails TooDeep {}
  expect rules.infer(deep_tie(limit), limit) fails TooDeep {}
}

test "costs doesn't count the conversions that it only prices" {
  limit = each(limits)
  expect language().rules().costs(deep_sum(levels_within(limit)), limit)
    == Map.of_pairs([(Kind.whole, 0), (:decimal, 1), (:text, 6)])
}

test "the lists of ties don't count conversions" {
  rules = language().rules()
  limit = each(limits)
  levels = levels_within(limit)
  expr = deep_tie(levels)
  places = each(rules.ties(expr, :decimal, limit), rules.infer_ties(expr, limit))
  expect places.map(place => place.path) == [List.filled(levels - 2, 0)]
  expect rules.ties(deep_sum(levels), :decimal, limit).is_empty()
}

// Type 0 converts to type `steps` at once, or at the same cost by that many steps.
fn two_routes(steps: Size, is_direct_first: Bool) -> Rules<Int> {
  var conversions = List.filled_by(steps, from => Conversion<Int> { from, to: from + 1, cost: 1 })
  conversions.push(Conversion { from: 0, to: steps, cost: u32(steps) })
  if is_direct_first { conversions.reverse() }
  Rules.new([Signature { operator: "f", parameters: [steps], returns: steps }], conversions)
}

test "a tie is too deep if either typing is, whichever rule was declared first" {
  limit = each(limits)
  steps = each(2, limit / 2, limit - 1)
  rules = two_routes(steps, is_direct_first: each(true, false))
  var expr = leaf("x", 0)
  for _ in 0..limit - steps - 1 { expr = call("f", [expr]) }

  expect rules.resolve(expr, steps, limit) is :ambiguous(_)
  expect rules.resolve(call("f", [expr]), steps, limit) fails TooDeep {}
}

test "a chain of conversions is inserted up to the limit" {
  limit = each(limits)
  steps = levels_within(limit) - 1
  rules = two_routes(steps, is_direct_first: each(true, false))
  expect rules.resolve(leaf("x", 0), steps, limit) is :ambiguous(tie)
    and tie.first.cost() == steps
    and tie.second.cost() == steps
}

test "a longer chain of conversions is too deep" {
  limit = each(limits)
  steps = levels_beyond(limit) - 1
  rules = two_routes(steps, is_direct_first: each(true, false))
  expect rules.resolve(leaf("x", 0), steps, limit) fails TooDeep {}
}

test "ties follows a chain of conversions of any length" {
  steps = each(4, 256, 257, 1000, 3000, 4096, 100_000)
  rules = two_routes(steps, is_direct_first: true)
  expect rules.ties(leaf("x", 0), steps - 1, level_limit: 1).is_empty()
  expect rules.ties(call("f", [leaf("x", 0)]), steps, level_limit: 2).map(place => place.path)
    == [[0]]
}
