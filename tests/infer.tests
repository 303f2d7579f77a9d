// Types expressions with no wanted type.

import coerce { Place, call }
import ./language {
  Kind, Language, language, less, neg, one, plus, price, qty, signature, times_price,
}

// The shared language, with another cost and rank for whole to decimal.
fn widening_at(cost: u32, rank: u32 = 0) -> Language<Kind> {
  language().repricing(:whole, :decimal, cost, rank)
}

test "an expression takes its cheapest type" {
  expect language().inferred(qty()) == "qty: whole costs 0"
  expect language().inferred(plus(qty(), qty())) == "+(qty: whole, qty: whole): whole costs 0"
  expect language().inferred(neg(qty())) == "neg(qty: whole): whole costs 0"
  expect language().inferred(times_price(qty()))
    == "*(qty: whole -> decimal, price: decimal): decimal costs 1"
  expect language().inferred(less(qty(), price()))
    == "<(qty: whole -> decimal, price: decimal): bool costs 1"
}

test "the type can be read from the tree" {
  expect language().rules().infer(less(qty(), price())) is :typed(tree)
    and tree.result_type() == :bool
}

test "a loss is taken only if it's allowed and it's cheaper" {
  lossy = call("*", [qty(), price().allowing_loss()])
  expect language().inferred(lossy) == "*(qty: whole -> decimal, price: decimal): decimal costs 1"
  expect widening_at(4).inferred(lossy) == "*(qty: whole, price: decimal ~> whole): whole costs 3"
  expect widening_at(4).inferred(times_price(qty()))
    == "*(qty: whole -> decimal, price: decimal): decimal costs 4"
}

test "a tie within the cheapest type is the one that asking for that type shows" {
  rules = language().rules()
  expr = times_price(neg(qty()))
  expect rules.infer(expr) is :ambiguous(tie) and tie.path == [0] and tie.first.cost() == 1
  expect rules.infer(expr) == rules.resolve(expr, :decimal)
}

test "a pin is kept, though another type would cost less without it" {
  expect language().inferred(plus(qty(), qty()).pinned([:decimal, :decimal], :decimal))
    == "+(qty: whole -> decimal, qty: whole -> decimal): decimal costs 2"
}

test "a rank chooses among the cheapest types, and never buys a dearer one" {
  ranked = language().ranking("one", [], :whole, rank: 1)
  expect ranked.inferred(neg(one())) == "neg(one(): decimal): decimal costs 0"
  expect ranked.inferred(plus(one(), qty())) == "+(one(): whole, qty: whole): whole costs 0"
}

test "an expression with no type is refused as it is for any wanted type" {
  rules = language().rules()
  unknown = neg(call("nope", [qty()]))
  expect rules.infer(unknown) is :untypable(found)
    and found.path == [0]
    and found.reason == :unknown_operator

  mismatched = plus(qty(), less(qty(), qty()))
  expect rules.infer(mismatched) is :untypable(found)
    and found.path == []
    and found.reason == :no_signature_fits([[:whole, :decimal, :text], [:bool]])

  expr = each(unknown, mismatched, neg(price()).pinned([:whole], :whole))
  expect rules.infer(expr) == rules.resolve(expr, each(Kind.all))
}

test "the limit on levels counts the conversions that are inserted" {
  rules = language().rules()
  expect rules.infer(neg(neg(qty())), level_limit: 3) is :typed(_)
  expect rules.infer(neg(neg(qty())), level_limit: 2) fails TooDeep {}
  expect rules.infer(times_price(qty()), level_limit: 2) fails TooDeep {}
}

test "a worse type isn't taken because it fits the limit" {
  declared = widening_at(0)
    .with_signature("f", [:decimal], :decimal)
    .with_signature("f", [:whole], :bool, rank: 1)
  expect declared.rules().resolve(call("f", [qty()]), :bool, level_limit: 2) is :typed(_)
  expect declared.rules().infer(call("f", [qty()]), level_limit: 2) fails TooDeep {}
}

test "two types that are equally good tie at the root, until a pin settles it" {
  expect language().inferred(neg(one())) == """
    neg(one()) is ambiguous, as these both cost 0:
      neg(one(): whole): whole
      neg(one(): decimal): decimal
    """
  expect language().rules().infer(neg(one())) is :ambiguous(tie) and tie.path == []
  expect language().inferred(neg(one().pinned([], :decimal)))
    == "neg(one(): decimal): decimal costs 0"
}

test "a loss that costs as much as widening ties with it" {
  expect widening_at(3).inferred(call("*", [qty(), price().allowing_loss()])) == """
    *(qty, price) is ambiguous, as these both cost 3:
      *(qty: whole, price: decimal ~> whole): whole
      *(qty: whole -> decimal, price: decimal): decimal
    """
}

test "a free conversion of the result ties with none, until a rank settles it" {
  expect widening_at(0).inferred(qty()) == """
    qty is ambiguous, as these both cost 0:
      qty: whole
      qty: whole -> decimal
    """
  expect widening_at(0, rank: 1).inferred(qty()) == "qty: whole costs 0"
}

test "a tie between types is too deep if either typing is" {
  expect widening_at(0).rules().infer(qty(), level_limit: 2) is :ambiguous(_)
  expect widening_at(0).rules().infer(qty(), level_limit: 1) fails TooDeep {}
}

test "the ties within the cheapest type are listed" {
  rules = language().rules()
  signatures = [signature("neg", [:whole], :whole), signature("neg", [:decimal], :decimal)]
  expect rules.infer_ties(times_price(neg(qty())))
    == [Place { path: [0], subtree: neg(qty()), signatures }]
}

test "a tie that only a dearer type has isn't listed" {
  expect language().rules().ties(neg(qty()), :decimal).size == 1
  expect language().rules().infer_ties(neg(qty())).is_empty()
}

test "an expression with no type has no ties" {
  expr = each(neg(call("nope", [qty()])), plus(qty(), less(qty(), qty())))
  expect language().rules().infer_ties(expr).is_empty()
}

test "the list of ties counts only the expression's own levels" {
  rules = language().rules()
  expect rules.infer_ties(times_price(qty()), level_limit: 2).is_empty()
  expect rules.infer_ties(neg(neg(qty())), level_limit: 2) fails TooDeep {}
}

test "types that tie make the root the one place, with the signatures of them all" {
  // The tie in the argument is inside that place.
  declared = language()
    .with_signature("f", [:decimal], :text)
    .with_signature("f", [:decimal], :whole, rank: 1)
    .with_signature("f", [:decimal], :bool)
  expr = call("f", [neg(qty())])
  signatures = [signature("f", [:decimal], :text), signature("f", [:decimal], :bool)]
  expect declared.rules().infer_ties(expr) == [Place { path: [], subtree: expr, signatures }]
}

test "a free conversion of the result makes the root a place" {
  rules = widening_at(0).rules()
  expect rules.infer_ties(qty()) == [Place { path: [], subtree: qty(), signatures: [] }]

  pinned = neg(qty()).pinned([:whole], :whole)
  signatures = [signature("neg", [:whole], :whole)]
  expect rules.infer_ties(pinned) == [Place { path: [], subtree: pinned, signatures }]
}
