import coerce { call, leaf }
import ./language { Kind, Language, abs, days, due, language, note, plus, price, qty, tax }

test "an expression that needs no conversion gets none" {
  expect language().answer(qty(), :whole) == "qty: whole costs 0"
  expect language().answer(plus(call("today", []), days()), :date)
    == "+(today(): date, days: whole): date costs 0"
}

test "an argument is converted to the type that its operator declares" {
  expect language().answer(plus(qty(), price()), :decimal)
    == "+(qty: whole -> decimal, price: decimal): decimal costs 1"
}

test "one conversion of the result beats two of the arguments" {
  expect language().answer(plus(qty(), days()), :decimal)
    == "+(qty: whole, days: whole): whole -> decimal costs 1"
}

test "conversions chain, and each step is a node" {
  expect language().answer(call("&", [note(), qty()]), :text)
    == "&(note: text, qty: whole -> decimal -> text): text costs 6"
}

test "the best conversion deep inside depends on what's wanted above" {
  own = Language<Kind> {}
    .with_signature("abs", [:whole], :whole)
    .with_signature("abs", [:decimal], :decimal)
    .with_conversion(:text, :whole, cost: 1)
    .with_conversion(:text, :decimal, cost: 2)

  expr = abs(abs(note()))
  expect own.answer(expr, :whole) == "abs(abs(note: text -> whole): whole): whole costs 1"
  expect own.answer(expr, :decimal) == "abs(abs(note: text -> decimal): decimal): decimal costs 2"
}

test "a lossy conversion goes only where it's allowed, even if it would be cheaper elsewhere" {
  expect language().answer(plus(price(), tax()), :whole)
    == "can't type +(price, tax): it can be decimal or text, but not whole"
  expect language().answer(plus(price(), tax()).allowing_loss(), :whole)
    == "+(price: decimal, tax: decimal): decimal ~> whole costs 3"
  expect language().answer(plus(price().allowing_loss(), tax().allowing_loss()), :whole)
    == "+(price: decimal ~> whole, tax: decimal ~> whole): whole costs 6"
}

test "allowing a loss at a call doesn't allow one in its arguments" {
  expect language().answer(plus(due(), price()).allowing_loss(), :date)
    == "can't type +(due, price): no signature takes (date or text, decimal or text)"
}

test "a lossy and an exact conversion may join the same types" {
  own = Language<Kind> {}
    .with_conversion(:decimal, :text, cost: 1, is_lossy: true)
    .with_conversion(:decimal, :text, cost: 2)

  expect own.answer(price(), :text) == "price: decimal -> text costs 2"
  expect own.answer(price().allowing_loss(), :text) == "price: decimal ~> text costs 1"
}

test "a free conversion is still made explicit" {
  own = Language<Kind> {}.with_conversion(:whole, :decimal, cost: 0)
  expect own.answer(qty(), :decimal) == "qty: whole -> decimal costs 0"
}

test "a total can be larger than any one cost" {
  cost = u32.max_value()
  own = Language<Text> {}.with_signature("pair", ["b", "b"], "b").with_conversion("a", "b", cost)
  expect own.rules().resolve(call("pair", [leaf("x", "a"), leaf("y", "a")]), "b") is :typed(tree)
    and tree.cost() == 8_589_934_590
}

test "a literal that could be several types takes the one that's needed" {
  own = Language<Kind> {}
    .with_signature("0", [], :whole)
    .with_signature("0", [], :decimal)
    .with_conversion(:whole, :decimal, cost: 1)

  expect own.answer(call("0", []), :whole) == "0(): whole costs 0"
  expect own.answer(call("0", []), :decimal) == "0(): decimal costs 0"
}

test "a language with no declarations gives a leaf its own type, and refuses all else" {
  empty = Language<Text> {}
  expr = leaf<Text>("qty", "whole")
  expect empty.answer(expr, "whole") == "qty: whole costs 0"
  expect empty.inferred(expr) == "qty: whole costs 0"
  expect empty.rules().costs(expr) == Map.of_pairs([("whole", 0)])

  expect empty.answer(expr, "text") == "can't type qty: it can be whole, but not text"
  expect empty.rules().ties(expr, "text").is_empty()

  unknown = call("f", [expr])
  expect each(empty.answer(unknown, "whole"), empty.inferred(unknown))
    == "can't type f(qty): its operator is unknown"
}

// A whole can become a date by way of text.
fn years(is_parsing_lossy: Bool) -> Language<Text> {
  Language<Text> {}.with_signature("year", ["date"], "whole")
    .with_conversion("whole", "text", cost: 2)
    .with_conversion("text", "date", cost: 4, is_lossy: is_parsing_lossy)
}

test "marking a conversion lossy keeps it out of a chain, unless a loss is allowed" {
  number = leaf<Text>("qty", "whole")
  expect years(is_parsing_lossy: false).inferred(call("year", [number]))
    == "year(qty: whole -> text -> date): whole costs 6"

  strict = years(is_parsing_lossy: true)
  expect strict.inferred(call("year", [number]))
    == "can't type year(qty): no signature takes (whole or text)"
  expect strict.inferred(call("year", [number.allowing_loss()]))
    == "year(qty: whole -> text ~> date): whole costs 6"
  expect strict.inferred(call("year", [])) == "can't type year(): no signature takes 0 arguments"
}
