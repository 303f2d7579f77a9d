// Types that convert to each other for free, where a rank keeps a value from going around.

import coerce { Expr, call, leaf }
import ./language { Language }

fn aliases(rank_to_decimal: u32) -> Language<Text> {
  Language<Text> {}.with_signature("+", ["decimal", "decimal"], "decimal")
    .with_conversion("money", "decimal", cost: 0, rank: rank_to_decimal)
    .with_conversion("decimal", "money", cost: 0, rank: 1)
}

fn fee() -> Expr<Text> { leaf("fee", "money") }
fn total() -> Expr<Text> { call("+", [fee(), leaf("price", "decimal")]) }

test "aliases are accepted if either way has a rank, and a sum of them has no tie" {
  declared = aliases(rank_to_decimal: each(1, 0))
  expect declared.answer(total(), "money")
    == "+(fee: money -> decimal, price: decimal): decimal -> money costs 0"
  expect declared.inferred(total()) == "+(fee: money -> decimal, price: decimal): decimal costs 0"
  expect declared.answer(fee(), "money") == "fee: money costs 0"

  rules = declared.rules()
  expect rules.ties(total(), "money").is_empty() and rules.infer_ties(total()).is_empty()
  expect rules.ties(fee(), "money").is_empty()
}

test "with a rank each way, a value keeps its own type" {
  declared = aliases(rank_to_decimal: 1)
  expect declared.inferred(fee()) == "fee: money costs 0"
  expect declared.rules().infer_ties(fee()).is_empty()
}

test "with no rank on the way out, a value is ambiguous at its root" {
  rules = aliases(rank_to_decimal: 0).rules()
  expect rules.infer(fee()) is :ambiguous(tie)
    and tie.path.is_empty()
    and "{tie.first}" == "fee: money"
    and "{tie.second}" == "fee: money -> decimal"
  expect rules.infer_ties(fee()).map(place => place.path) == [[]]
}

test "three aliases need just one rank, and a value goes only as far around as it has to" {
  ring = Language<Text> {}.with_signature("+", ["decimal", "decimal"], "decimal")
    .with_conversion("money", "decimal", cost: 0)
    .with_conversion("decimal", "amount", cost: 0)
    .with_conversion("amount", "money", cost: 0, rank: 1)

  tip = leaf<Text>("tip", "amount")
  sum = call("+", [tip, leaf("price", "decimal")])
  expect ring.answer(sum, "money")
    == "+(tip: amount -> money -> decimal, price: decimal): decimal -> amount -> money costs 0"
  expect ring.inferred(tip) == "tip: amount costs 0"
  expect ring.rules().infer(sum) is :ambiguous(tie)
    and tie.path.is_empty()
    and tie.first.result_type() == "decimal"
    and tie.second.result_type() == "amount"
}
