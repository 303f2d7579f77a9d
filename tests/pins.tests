import coerce { Expr, Pin, PinnedLeaf, call }
import ./language { Kind, abs, language, neg, plus, price, qty, times_price }

fn as_decimals(sum: Expr<Kind>) -> Expr<Kind> { sum.pinned([:decimal, :decimal], :decimal) }

test "a pinned call gets its signature, even if another costs less" {
  sum = as_decimals(plus(qty(), qty()))
  expect language().answer(sum, :decimal)
    == "+(qty: whole -> decimal, qty: whole -> decimal): decimal costs 2"
  expect language().rules().costs(sum) == Map.of_pairs([(Kind.decimal, 2), (:text, 7)])
  expect language().answer(sum, :whole)
    == "can't type +(qty, qty): it can be decimal or text, but not whole"
}

test "a call can be allowed a loss before or after it's pinned" {
  sum = plus(qty(), qty())
  both = each(as_decimals(sum).allowing_loss(), as_decimals(sum.allowing_loss()))
  expect language().answer(both, :whole)
    == "+(qty: whole -> decimal, qty: whole -> decimal): decimal ~> whole costs 5"
}

test "a pin settles a tie, whatever the ranks" {
  ranked = language().ranking("neg", [:decimal], :decimal, rank: each(0, 9))
  expect ranked.answer(times_price(neg(qty()).pinned([:decimal], :decimal)), :decimal)
    == "*(neg(qty: whole -> decimal): decimal, price: decimal): decimal costs 1"
}

test "a pin allows no loss, so the arguments may not fit it" {
  found = language().refusal(times_price(neg(price()).pinned([:whole], :whole)), :decimal)
  expect found.path == [0]
  expect found.reason
    == :pin_does_not_fit(Pin { parameters: [:whole], returns: :whole }, [[:decimal, :text]])
  expect "{found}"
    == "can't type neg(price): its pin, from (whole) to whole, doesn't take (decimal or text)"

  allowed = times_price(neg(price().allowing_loss()).pinned([:whole], :whole))
  expect language().answer(allowed, :decimal)
    == "*(neg(price: decimal ~> whole): whole -> decimal, price: decimal): decimal costs 4"
}

test "a pin has to be a declared signature of the call's own operator" {
  mixed = language().refusal(times_price(neg(price()).pinned([:whole], :decimal)), :decimal)
  expect mixed.path == [0]
  expect mixed.reason == :undeclared_pin(Pin { parameters: [:whole], returns: :decimal })
  expect "{mixed}"
    == "can't type neg(price): its pin, from (whole) to decimal, isn't a declared signature"

  binary = language().refusal(times_price(neg(price()).pinned([:whole, :whole], :whole)), :decimal)
  expect binary.path == [0]
  expect binary.reason == :undeclared_pin(Pin { parameters: [:whole, :whole], returns: :whole })
}

test "an unknown operator or a wrong number of arguments is reported before the pin" {
  expect language().refusal(call("sqrt", [qty()]).pinned([:whole], :whole), :decimal).reason
    == :unknown_operator
  expect language().refusal(call("+", [qty()]).pinned([:whole], :whole), :decimal).reason
    == :wrong_argument_count
  expect language().refusal(as_decimals(call("+", [qty()])), :decimal).reason
    == :wrong_argument_count
}

test "one argument doesn't fit a declared pin for two" {
  declared = language().with_signature("+", [:whole], :whole)
  expect declared.answer(as_decimals(call("+", [qty()])), :decimal)
    == "can't type +(qty): its pin, from (decimal, decimal) to decimal, doesn't take (whole or decimal or text)"
}

test "a pin that only clashes with the call around it gets that call blamed" {
  expr = abs(neg(qty()).pinned([:decimal], :decimal)).pinned([:whole], :whole)
  expect language().refusal(expr, :decimal).subtree == expr
}

test "pinning a call again replaces its pin" {
  sum = plus(qty(), qty())
  expect as_decimals(sum.pinned([:whole, :whole], :whole)) == as_decimals(sum)
}

test "a leaf can't be pinned" {
  expect qty().pinned([], :whole) fails PinnedLeaf { label: "qty" }
  expect "{PinnedLeaf { label: "qty" }}" == "qty is a leaf, so it can't be pinned"
}
