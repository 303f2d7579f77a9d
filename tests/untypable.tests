import coerce { Expr, Untypable, call }
import ./formulas { Kind, date, decimal, formula_rules, text, whole }

fn refusal(expr: Expr<Kind>, wanted: Kind) -> Untypable<Kind> {
  :untypable(found) = formula_rules().resolve(expr, wanted) else panic("{expr} was typed")
  found
}

test "the call that no signature fits is blamed, and not the calls around it" {
  bad = call("+", [date("due"), decimal("x")])
  found = refusal(call("&", [text("label"), call("year", [bad])]), :text)

  expect found.path == [1, 0] and found.subtree == bad
  expect found.reason == :no_signature_fits([[:date, :text], [:decimal, :text]])
  expect "{found}" == "can't type +(due, x): no signature takes (date or text, decimal or text)"
}

test "an unknown operator is told apart from a wrong number of arguments" {
  expect "{refusal(call("sqrt", [whole("n")]), :whole)}"
    == "can't type sqrt(n): its operator is unknown"
  expect "{refusal(call("+", [whole("n")]), :whole)}"
    == "can't type +(n): no signature takes 1 argument"
}

test "the whole tree is blamed if only the wanted type is out of reach" {
  expr = call("+", [whole("n"), decimal("x")])
  found = refusal(expr, :whole)

  expect found.path == [] and found.subtree == expr
  expect "{found}" == "can't type +(n, x): it can be decimal or text, but not whole"
}

test "the subtree with the fewest nodes is blamed, even if another is earlier and deeper" {
  larger = call("abs", [call("abs", [call("year", [call("abs", [whole("n")])])])])
  smaller = call("year", [text("t")])
  expect refusal(call("+", [larger, smaller]), :whole).path == [1]
}

test "of two equally small subtrees, the leftmost is blamed" {
  bad = call("year", [text("t")])
  expect refusal(call("+", [call("abs", [bad]), bad]), :whole).path == [0, 0]
}
