import coerce { Conversion, Expr, Rules, call, leaf }
import ./formulas { Kind, date, decimal, formula_rules, whole }

fn costs(expr: Expr<Kind>) -> List<(Kind, Int)> {
  formula_rules().costs(expr).map((kind, cost) => (kind, cost)).sorted_by(((_, cost)) => cost)
}

test "a leaf has its own type for free, and others by chains of conversions" {
  expect costs(whole("n")) == [(:whole, 0), (:decimal, 1), (:text, 6)]
}

test "a lossy conversion only counts at a node that allows it" {
  expect costs(decimal("x")) == [(:decimal, 0), (:text, 5)]
  expect costs(decimal("x").allowing_loss()) == [(:decimal, 0), (:whole, 3), (:text, 5)]
}

test "a call costs what its arguments do under the best signature for each type" {
  expect costs(call("+", [whole("n"), decimal("x")])) == [(:decimal, 1), (:text, 6)]
  expect costs(call("+", [whole("n"), whole("m")])) == [(:whole, 0), (:decimal, 1), (:text, 6)]
}

test "a call that no signature fits has no types" {
  expect costs(call("+", [date("a"), date("b")])) == []
  expect costs(call("+", [whole("n")])) == []
  expect costs(call("unknown", [])) == []
}

test "a cheap chain beats a costly conversion that was found first" {
  rules = Rules<Text>.new(
    [],
    [
      Conversion { from: "a", to: "c", cost: 9 },
      Conversion { from: "c", to: "d", cost: 1 },
      Conversion { from: "a", to: "b", cost: 1 },
      Conversion { from: "b", to: "c", cost: 1 },
    ],
  )

  expect rules.costs(leaf("x", "a")) == Map.of_pairs([("a", 0), ("b", 1), ("c", 2), ("d", 3)])
}
