import ./language { Kind, abs, language, less, neg, one, plus, price, qty, times_price }

test "a rank on either signature settles a tie in favor of the other" {
  expr = times_price(neg(qty()))
  expect language().rules().resolve(expr, :decimal) is :ambiguous(_)
  expect language().ranking("neg", [:decimal], :decimal, rank: 1).answer(expr, :decimal)
    == "*(neg(qty: whole): whole -> decimal, price: decimal): decimal costs 1"
  expect language().ranking("neg", [:whole], :whole, rank: 1).answer(expr, :decimal)
    == "*(neg(qty: whole -> decimal): decimal, price: decimal): decimal costs 1"
}

test "a rank settles a tie that has no conversions" {
  expr = less(one(), one())
  expect language().rules().resolve(expr, :bool) is :ambiguous(tie) and tie.first.cost() == 0
  expect language().ranking("one", [], :decimal, rank: 1).answer(expr, :bool)
    == "<(one(): whole, one(): whole): bool costs 0"
}

test "no rank buys a dearer typing, or shows in a cost" {
  ranked = language().ranking("+", [:whole, :whole], :whole, rank: 4_294_967_295)
  sum = plus(qty(), qty())
  expect ranked.answer(sum, :decimal) == "+(qty: whole, qty: whole): whole -> decimal costs 1"

  // The ranks add up to more than any one can be.
  sums = plus(sum, sum)
  expect ranked.answer(sums, :decimal).ends_with("): whole -> decimal costs 1")
  expect ranked.rules().costs(sums) == Map.of_pairs([(Kind.whole, 0), (:decimal, 1), (:text, 6)])
}

test "no rank buys a loss that wasn't allowed" {
  ranked = language()
    .repricing(:decimal, :text, cost: 5, rank: 9)
    .with_conversion(:decimal, :text, cost: 5, is_lossy: true)
  expect ranked.answer(price(), :text) == "price: decimal -> text costs 5"
  expect ranked.answer(price().allowing_loss(), :text) == "price: decimal ~> text costs 5"
}

test "typings of equal total rank tie, and one of a higher rank isn't shown" {
  ranked = language()
    .ranking("abs", [:whole], :whole, rank: 2)
    .ranking("abs", [:decimal], :decimal, rank: 1)
    .ranking("neg", [:decimal], :decimal, rank: 1)
  expect ranked.answer(neg(abs(qty())), :decimal) == """
    neg(abs(qty)) is ambiguous, as these both cost 1:
      neg(abs(qty: whole): whole): whole -> decimal
      neg(abs(qty: whole -> decimal): decimal): decimal
    """
}

test "a rank counts at each use" {
  ranked = language()
    .ranking("one", [], :whole, rank: 2)
    .ranking("<", [:decimal, :decimal], :bool, rank: 3)
  expect ranked.answer(less(one(), one()), :bool)
    == "<(one(): decimal, one(): decimal): bool costs 0"
}

test "a conversion's rank settles a tie between chains, and the lowest that's declared counts" {
  expect language().with_conversion(:whole, :text, cost: 6).rules().resolve(qty(), :text)
    is :ambiguous(_)

  ranked = language().with_conversion(:whole, :text, cost: 6, rank: 1)
  expect ranked.answer(qty(), :text) == "qty: whole -> decimal -> text costs 6"
  expect ranked.with_conversion(:whole, :text, cost: 6, rank: 0).rules().resolve(qty(), :text)
    is :ambiguous(_)
}

test "a signature that's declared at several ranks doesn't tie with itself" {
  ranked = language()
    .ranking("neg", [:whole], :whole, rank: 2)
    .with_signature("neg", [:whole], :whole, rank: 1)
    .with_signature("neg", [:whole], :whole, rank: 3)
    .with_signature("neg", [:whole], :whole, rank: 1)
  expect ranked.rules().resolve(neg(qty()), :whole) is :typed(:call(used, _)) and used.rank == 1
}
