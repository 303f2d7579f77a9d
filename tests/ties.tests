import coerce { Ambiguity, Conversion, Expr, Rules, call }
import ./formulas { Kind, date, decimal, formula_rules, signature, text, whole }

fn ambiguity(
  expr: Expr<Kind>,
  wanted: Kind,
  rules: Rules<Kind> = formula_rules(),
) -> Ambiguity<Kind> {
  :ambiguous(found) = rules.resolve(expr, wanted) else panic("{expr} isn't ambiguous")
  found
}

test "converting before or after a call at the same cost is ambiguous, and both are shown" {
  expect "{ambiguity(call("abs", [whole("n")]), :decimal)}" == """
    abs(n) is ambiguous, as these both cost 1:
      abs(n: whole): whole -> decimal
      abs(n: whole -> decimal): decimal
    """
}

test "a tie deep inside is pointed to, and both typings are of the whole tree" {
  tied = call("abs", [whole("n")])
  found = ambiguity(call("&", [text("t"), call("+", [tied, decimal("x")])]), :text)

  expect found.path == [1, 0] and found.subtree == tied
  expect "{found.first}"
    == "&(t: text, +(abs(n: whole): whole -> decimal, x: decimal): decimal -> text): text"
  expect "{found.second}"
    == "&(t: text, +(abs(n: whole -> decimal): decimal, x: decimal): decimal -> text): text"
}

test "a tie in a type that the cheapest typing doesn't use isn't reported" {
  expr = call("+", [date("due"), call("abs", [whole("n")])])
  expect formula_rules().resolve(expr, :date) is :typed(_)
}

test "of several ties, the first in reading order is reported" {
  tied = call("abs", [whole("n")])
  expect ambiguity(call("&", [tied, tied]), :text).path == [0]
}

test "a tie at a call comes before one in its arguments" {
  tied = call("abs", [whole("n")])
  expect ambiguity(call("abs", [call("+", [tied, decimal("x")])]), :decimal).path == [0, 0]
  expect ambiguity(call("abs", [call("abs", [tied])]), :decimal).path == []
}

test "a deep tie on the left comes before a shallow one on the right" {
  tied = call("abs", [whole("n")])
  deep = call("+", [decimal("x"), call("+", [decimal("y"), tied])])
  expect ambiguity(call("+", [deep, tied]), :decimal).path == [0, 1, 1]
}

test "two equally cheap chains of conversions are ambiguous" {
  rules = Rules<Kind>.new(
    [],
    [
      Conversion { from: :whole, to: :text, cost: 3 },
      Conversion { from: :whole, to: :decimal, cost: 1 },
      Conversion { from: :decimal, to: :text, cost: 2 },
    ],
  )

  found = ambiguity(whole("n"), :text, rules)
  expect "{found.first}" == "n: whole -> decimal -> text" and "{found.second}" == "n: whole -> text"
}

test "a free conversion ties with no conversion" {
  rules = Rules<Kind>.new(
    [signature("show", [:whole], :text), signature("show", [:decimal], :text)],
    [Conversion { from: :whole, to: :decimal, cost: 0 }],
  )

  expect ambiguity(call("show", [whole("n")]), :text, rules).second.cost() == 0
}

test "a rule that's declared twice doesn't tie with itself" {
  show = signature("show", [:decimal], :text)
  widen = Conversion<Kind> { from: :whole, to: :decimal, cost: 1 }
  rules = Rules<Kind>.new([show, show], [widen, widen])
  expect rules.resolve(call("show", [whole("n")]), :text) is :typed(_)
}
