// Limits on levels above the default, which only a native program has the stack for.

import coerce { Expr, call, leaf }
import tasks
import ../test/helpers { buried, native_limit }
import ./depth { deep_mistake, deep_sum, deep_tie }
import ./language { Kind, Language, language, price, shown }

test "with a limit of 4,096, a sum of 4,096 terms is typed, and one more is too deep" {
  rules = language().rules()
  expect rules.resolve(buried(price(), price(), 4095), :decimal, native_limit) is :typed(_)
  expect rules.resolve(buried(price(), price(), 4096), :decimal, native_limit) fails TooDeep {}
}

test "tasks can share one set of rules, and the deepest of each outcome fits on a task's stack" {
  rules = language().rules()
  questions: List<(Expr<Kind>, Kind)> = [
    (deep_sum(2), :whole),
    (deep_sum(native_limit), :whole),
    (deep_tie(native_limit - 1), :decimal),
    (deep_mistake(native_limit), :whole),
  ]

  answers =
    tasks.map(questions, ((expr, wanted)) => shown(rules.resolve(expr, wanted, native_limit)))
  expect answers[0] == "+(qty: whole, qty: whole): whole costs 0"
  expect answers[1].starts_with("+(".repeat(native_limit - 1) + "qty: whole")
  expect answers[2].starts_with("abs(qty) is ambiguous, as these both cost 1:\n")
  expect answers[3] == "can't type pi(): its operator is unknown"
}

test "a caller with enough stack can raise the limit" {
  rules = language().rules()
  expect rules.resolve(deep_sum(10_000), :whole, level_limit: 10_000) is :typed(_)
  expect rules.resolve(deep_sum(10_001), :whole, level_limit: 10_000) fails TooDeep {}
  expect rules.costs(deep_sum(10_000), level_limit: 10_000).get(:text) == 6
}

test "a tie in 1,000 levels is listed with a limit of 1,000, and shown with one of 1,001" {
  rules = Language<Text> {}
    .with_signature("+", ["decimal", "decimal"], "decimal")
    .with_signature("neg", ["whole"], "whole")
    .with_signature("neg", ["decimal"], "decimal")
    .with_conversion("whole", "decimal", cost: 1)
    .rules()

  expr = buried(call("neg", [leaf<Text>("qty", "whole")]), leaf("price", "decimal"), 998)
  expect rules.ties(expr, "decimal", 999) fails TooDeep {}
  expect rules.infer_ties(expr, 999) fails TooDeep {}
  for limit in [999, 1000] {
    expect rules.resolve(expr, "decimal", limit) fails TooDeep {}
    expect rules.infer(expr, limit) fails TooDeep {}
  }

  places = rules.ties(expr, "decimal", 1000)
  expect places.map(place => place.path) == [List.filled(998, 0)]
  for limit in [1000, 1001] {
    expect rules.ties(expr, "decimal", limit) == places and rules.infer_ties(expr, limit) == places
  }

  expect rules.resolve(expr, "decimal", 1001) is :ambiguous(_)
  expect rules.infer(expr, 1001) is :ambiguous(_)
}
