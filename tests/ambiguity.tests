// The one ambiguity that `resolve` or `infer` shows. Lists of ties are in tests/places.tests.

import coerce { call, leaf }
import ./language { Kind, Language, abs, due, language, note, plus, price, qty, tax }

test "converting before or after a call at the same cost is ambiguous, and both are shown" {
  expect "{language().ambiguity(abs(qty()), :decimal)}" == """
    abs(qty) is ambiguous, as these both cost 1:
      abs(qty: whole): whole -> decimal
      abs(qty: whole -> decimal): decimal
    """
}

test "a tie deep inside is pointed to, and both typings are of the whole tree" {
  tied = abs(qty())
  found = language().ambiguity(call("&", [note(), plus(tied, price())]), :text)

  expect found.path == [1, 0] and found.subtree == tied
  expect "{found.first}"
    == "&(note: text, +(abs(qty: whole): whole -> decimal, price: decimal): decimal -> text): text"
  expect "{found.second}"
    == "&(note: text, +(abs(qty: whole -> decimal): decimal, price: decimal): decimal -> text): text"
}

test "a tie in a type that the cheapest typing doesn't use isn't reported" {
  expr = plus(due(), abs(qty()))
  expect language().rules().resolve(expr, :date) is :typed(_)
}

test "of several ties, the first in reading order is reported" {
  tied = abs(qty())
  expect language().ambiguity(call("&", [tied, tied]), :text).path == [0]
}

test "a tie at a call comes before one in its arguments" {
  tied = abs(qty())
  expect language().ambiguity(abs(plus(tied, price())), :decimal).path == [0, 0]
  expect language().ambiguity(abs(abs(tied)), :decimal).path == []
}

test "a deep tie on the left comes before a shallow one on the right" {
  tied = abs(qty())
  deep = plus(price(), plus(tax(), tied))
  expect language().ambiguity(plus(deep, tied), :decimal).path == [0, 1, 1]
}

test "two equally cheap chains of conversions are ambiguous" {
  own = Language<Kind> {}
    .with_conversion(:whole, :text, cost: 3)
    .with_conversion(:whole, :decimal, cost: 1)
    .with_conversion(:decimal, :text, cost: 2)

  found = own.ambiguity(qty(), :text)
  expect "{found.first}" == "qty: whole -> decimal -> text"
    and "{found.second}" == "qty: whole -> text"
}

test "a free conversion ties with no conversion" {
  own = Language<Kind> {}
    .with_signature("show", [:whole], :text)
    .with_signature("show", [:decimal], :text)
    .with_conversion(:whole, :decimal, cost: 0)

  expect own.ambiguity(call("show", [qty()]), :text).second.cost() == 0
}

test "a rule that's declared twice doesn't tie with itself" {
  own = Language<Kind> {}
    .with_signature("show", [:decimal], :text)
    .with_signature("show", [:decimal], :text)
    .with_conversion(:whole, :decimal, cost: 1)
    .with_conversion(:whole, :decimal, cost: 1)

  expect own.rules().resolve(call("show", [qty()]), :text) is :typed(_)
}

test "of three signatures that tie, the last and the first that were declared are shown" {
  (first, last) = each(("a", "c"), ("c", "a"))
  own = Language<Text> {}
    .with_signature("show", [first], "text")
    .with_signature("show", ["b"], "text")
    .with_signature("show", [last], "text")
    .with_conversion("whole", "a", cost: 1)
    .with_conversion("whole", "b", cost: 1)
    .with_conversion("whole", "c", cost: 1)

  expr = call("show", [leaf<Text>("qty", "whole")])
  found = own.ambiguity(expr, "text")
  expect found.path == []
  expect "{found.first}" == "show(qty: whole -> {last}): text"
  expect "{found.second}" == "show(qty: whole -> {first}): text"
  expect own.rules().ties(expr, "text").map(place => place.signatures) == [own.signatures]
}

test "of three types that tie, the first two that were declared are shown" {
  own = Language<Text> {}
    .with_signature("null", [], "a")
    .with_signature("null", [], "b")
    .with_signature("null", [], "c")

  expect own.rules().infer(call("null", [])) is :ambiguous(tie)
    and tie.path == []
    and "{tie.first}" == "null(): a"
    and "{tie.second}" == "null(): b"
}
