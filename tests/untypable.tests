import coerce { Conversion, Expr, Rules, Untypable, call }
import ./formulas { Kind, date, decimal, formula_rules, signature, text, whole }

fn refusal(
  expr: Expr<Kind>,
  wanted: Kind,
  rules: Rules<Kind> = formula_rules(),
) -> Untypable<Kind> {
  :untypable(found) = rules.resolve(expr, wanted) else panic("{expr} was typed")
  found
}

test "the call that no signature fits is blamed, and not the calls around it" {
  bad = call("+", [date("due"), decimal("x")])
  found = refusal(call("&", [text("label"), call("year", [bad])]), :text)

  expect found.path == [1, 0] and found.subtree == bad
  expect found.reason == :no_signature_fits([[:date, :text], [:decimal, :text]])
  expect "{found}" == "can't type +(due, x): no signature takes (date or text, decimal or text)"
}

test "an unknown operator is told apart from a wrong number of arguments" {
  expect "{refusal(call("sqrt", [whole("n")]), :whole)}"
    == "can't type sqrt(n): its operator is unknown"
  expect "{refusal(call("+", [whole("n")]), :whole)}"
    == "can't type +(n): no signature takes 1 argument"
}

test "an operator for one argument or two is only said to lack the other numbers" {
  rules = Rules<Kind>.new(
    [signature("-", [:whole], :whole), signature("-", [:whole, :whole], :whole)],
    [],
  )

  t = text("t")
  expect refusal(call("-", []), :whole, rules).reason == :wrong_argument_count
  expect refusal(call("-", [t]), :whole, rules).reason == :no_signature_fits([[:text]])
  expect refusal(call("-", [t, t]), :whole, rules).reason == :no_signature_fits([[:text], [:text]])
  expect "{refusal(call("-", [t, t, t]), :whole, rules)}"
    == "can't type -(t, t, t): no signature takes 3 arguments"
}

test "a reason lists the cheapest type first, even if a costlier one was found before it" {
  rules = Rules<Kind>.new(
    [signature("year", [:date], :whole)],
    [
      Conversion { from: :whole, to: :text, cost: 9 },
      Conversion { from: :whole, to: :decimal, cost: 1 },
    ],
  )

  expect "{refusal(whole("n"), :date, rules)}"
    == "can't type n: it can be whole or decimal or text, but not date"
  expect "{refusal(call("year", [whole("n")]), :whole, rules)}"
    == "can't type year(n): no signature takes (whole or decimal or text)"
}

test "the whole tree is blamed if only the wanted type is out of reach" {
  expr = call("+", [whole("n"), decimal("x")])
  found = refusal(expr, :whole)

  expect found.path == [] and found.subtree == expr
  expect "{found}" == "can't type +(n, x): it can be decimal or text, but not whole"
}

test "the subtree with the fewest nodes is blamed, even if another is earlier and deeper" {
  larger = call("abs", [call("abs", [call("year", [call("abs", [whole("n")])])])])
  smaller = call("year", [text("t")])
  expect refusal(call("+", [larger, smaller]), :whole).path == [1]
}

test "of two equally small subtrees, the leftmost is blamed" {
  bad = call("year", [text("t")])
  expect refusal(call("+", [call("abs", [bad]), bad]), :whole).path == [0, 0]
}
