// Two types that convert to each other for free, where a rank keeps a value from going around.

import coerce { Conversion, Expr, FreeLoop, Outcome, Rules, Signature, call, leaf }

const addition = Signature<Text> {
  operator: "+",
  parameters: ["decimal", "decimal"],
  returns: "decimal",
}

fn aliases(rank_to_decimal: u32) -> List<Conversion<Text>> {
  [
    Conversion { from: "money", to: "decimal", cost: 0, rank: rank_to_decimal },
    Conversion { from: "decimal", to: "money", cost: 0, rank: 1 },
  ]
}

fn fee() -> Expr<Text> { leaf("fee", "money") }
fn total() -> Expr<Text> { call("+", [fee(), leaf("price", "decimal")]) }

fn typed(outcome: Outcome<Text>) -> Text? {
  :typed(tree) = outcome else return none
  "{tree} costs {tree.cost()}"
}

test "aliases are accepted if either way has a rank, and a sum of them has no tie" {
  rules = Rules.new([addition], aliases(rank_to_decimal: each(1, 0)))
  expect typed(rules.resolve(total(), "money"))
    == "+(fee: money -> decimal, price: decimal): decimal -> money costs 0"
  expect typed(rules.infer(total())) == "+(fee: money -> decimal, price: decimal): decimal costs 0"
  expect typed(rules.resolve(fee(), "money")) == "fee: money costs 0"
  expect rules.ties(total(), "money").is_empty() and rules.infer_ties(total()).is_empty()
  expect rules.ties(fee(), "money").is_empty()
}

test "with a rank each way, a value keeps its own type" {
  rules = Rules.new([addition], aliases(rank_to_decimal: 1))
  expect typed(rules.infer(fee())) == "fee: money costs 0"
  expect rules.infer_ties(fee()).is_empty()
}

test "with no rank on the way out, a value is ambiguous at its root" {
  rules = Rules.new([addition], aliases(rank_to_decimal: 0))
  expect rules.infer(fee()) is :ambiguous(tie)
    and tie.path.is_empty()
    and "{tie.first}" == "fee: money"
    and "{tie.second}" == "fee: money -> decimal"
  expect rules.infer_ties(fee()).map(place => place.path) == [[]]
}

test "a conversion that's declared twice closes a free loop at its lowest rank" {
  var conversions = aliases(rank_to_decimal: 0)
  conversions.insert(each(0, 2), Conversion { from: "decimal", to: "money", cost: 0 })
  expect Rules.new([addition], conversions) fails FreeLoop {
    types: ["money", "decimal"] | ["decimal", "money"],
  }
}
