import coerce { Expr, call, leaf }
import ./language { Kind, Language, days, due, language, plus, price, qty }

fn costs(expr: Expr<Kind>) -> List<(Kind, Int)> {
  language().rules().costs(expr).map((kind, cost) => (kind, cost)).sorted_by(((_, cost)) => cost)
}

test "a leaf has its own type for free, and others by chains of conversions" {
  expect costs(qty()) == [(:whole, 0), (:decimal, 1), (:text, 6)]
}

test "a lossy conversion only counts at a node that allows it" {
  expect costs(price()) == [(:decimal, 0), (:text, 5)]
  expect costs(price().allowing_loss()) == [(:decimal, 0), (:whole, 3), (:text, 5)]
}

test "a call costs what its arguments do under the best signature for each type" {
  expect costs(plus(qty(), price())) == [(:decimal, 1), (:text, 6)]
  expect costs(plus(qty(), days())) == [(:whole, 0), (:decimal, 1), (:text, 6)]
}

test "a call that no signature fits has no types" {
  expect costs(plus(due(), due())) == []
  expect costs(call("+", [qty()])) == []
  expect costs(call("unknown", [])) == []
}

test "a cheap chain beats a costly conversion that was found first" {
  own = Language<Text> {}
    .with_conversion("a", "c", cost: 9)
    .with_conversion("c", "d", cost: 1)
    .with_conversion("a", "b", cost: 1)
    .with_conversion("b", "c", cost: 1)

  expect own.rules().costs(leaf("x", "a")) == Map.of_pairs([("a", 0), ("b", 1), ("c", 2), ("d", 3)])
}
