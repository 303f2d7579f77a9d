import coerce { call }
import ./language { Kind, Language, abs, due, language, note, plus, price, qty }

test "the call that no signature fits is blamed, and not the calls around it" {
  bad = plus(due(), price())
  found = language().refusal(call("&", [note(), call("year", [bad])]), :text)

  expect found.path == [1, 0] and found.subtree == bad
  expect found.reason == :no_signature_fits([[:date, :text], [:decimal, :text]])
  expect "{found}" == "can't type +(due, price): no signature takes (date or text, decimal or text)"
}

test "an unknown operator is told apart from a wrong number of arguments" {
  expect language().answer(call("sqrt", [qty()]), :whole)
    == "can't type sqrt(qty): its operator is unknown"
  expect language().answer(call("+", [qty()]), :whole)
    == "can't type +(qty): no signature takes 1 argument"
}

test "an operator for one argument or two is only said to lack the other numbers" {
  own = Language<Kind> {}
    .with_signature("-", [:whole], :whole)
    .with_signature("-", [:whole, :whole], :whole)

  expect own.refusal(call("-", []), :whole).reason == :wrong_argument_count
  expect own.refusal(call("-", [note()]), :whole).reason == :no_signature_fits([[:text]])
  expect own.refusal(call("-", [note(), note()]), :whole).reason
    == :no_signature_fits([[:text], [:text]])
  expect own.answer(call("-", [note(), note(), note()]), :whole)
    == "can't type -(note, note, note): no signature takes 3 arguments"
}

test "a reason lists the cheapest type first, even if a costlier one was found before it" {
  own = Language<Kind> {}.with_signature("year", [:date], :whole)
    .with_conversion(:whole, :text, cost: 9)
    .with_conversion(:whole, :decimal, cost: 1)

  expect own.answer(qty(), :date)
    == "can't type qty: it can be whole or decimal or text, but not date"
  expect own.answer(call("year", [qty()]), :whole)
    == "can't type year(qty): no signature takes (whole or decimal or text)"
}

test "the whole tree is blamed if only the wanted type is out of reach" {
  expr = plus(qty(), price())
  found = language().refusal(expr, :whole)

  expect found.path == [] and found.subtree == expr
  expect "{found}" == "can't type +(qty, price): it can be decimal or text, but not whole"
}

test "the subtree with the fewest nodes is blamed, even if another is earlier and deeper" {
  larger = abs(abs(call("year", [abs(qty())])))
  smaller = call("year", [note()])
  expect language().refusal(plus(larger, smaller), :whole).path == [1]
}

test "of two equally small subtrees, the leftmost is blamed" {
  bad = call("year", [note()])
  expect language().refusal(plus(abs(bad), bad), :whole).path == [0, 0]
}
