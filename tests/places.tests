import coerce { Expr, Place, call, leaf }
import ./language { Kind, Language, abs, language, neg, plus, qty, signature, times_price }

fn paths(expr: Expr<Kind>, wanted: Kind = :decimal) -> List<List<Size>> {
  language().rules().ties(expr, wanted).map(place => place.path)
}

fn sum_of_products(left: Expr<Kind>, right: Expr<Kind>) -> Expr<Kind> {
  plus(times_price(left), times_price(right))
}

// A place where the operator can take a whole or a decimal.
fn either(path: List<Size>, subtree: Expr<Kind>, operator: Str) -> Place<Kind> {
  signatures = [signature(operator, [:whole], :whole), signature(operator, [:decimal], :decimal)]
  Place { path, subtree, signatures }
}

test "each tie is listed in reading order, unless it's inside another" {
  expr = sum_of_products(neg(qty()), abs(neg(qty())))
  expect language().rules().ties(expr, :decimal)
    == [either([0, 0], neg(qty()), "neg"), either([1, 0], abs(neg(qty())), "abs")]
  expect language().rules().resolve(expr, :decimal) is :ambiguous(tie) and tie.path == [0, 0]
}

test "pinning a place settles it, or uncovers a tie inside it" {
  outer = abs(neg(qty()))
  expect paths(sum_of_products(neg(qty()), outer.pinned([:decimal], :decimal)))
    == [[0, 0], [1, 0, 0]]
  expect paths(sum_of_products(neg(qty()), outer.pinned([:whole], :whole))) == [[0, 0]]

  settled = sum_of_products(neg(qty()).pinned([:whole], :whole), outer.pinned([:whole], :whole))
  expect paths(settled).is_empty()
  expect language().rules().resolve(settled, :decimal) is :typed(tree) and tree.cost() == 2
}

test "a refused expression has no places" {
  expr = sum_of_products(neg(qty()), abs(neg(qty())))
  expect language().rules().resolve(expr, :bool) is :untypable(_) and paths(expr, :bool).is_empty()
}

test "a leaf that can be converted in two ways is a place with no signatures" {
  tied = language().with_conversion(:whole, :text, cost: 6)
  expect tied.rules().ties(qty(), :text) == [Place { path: [], subtree: qty(), signatures: [] }]
}

test "a call that's only converted differently is a place with one signature" {
  tied = language().with_conversion(:whole, :text, cost: 6)
  expr = plus(qty(), qty())
  signatures = [signature("+", [:whole, :whole], :whole)]
  expect tied.rules().ties(expr, :text) == [Place { path: [], subtree: expr, signatures }]
}

test "a place has the signatures under every chain of conversions that ties" {
  expect language().rules().ties(neg(qty()), :text) == [either([], neg(qty()), "neg")]
}

test "a place leaves out a signature that only a higher rank uses" {
  declared =
    language().with_conversion(:whole, :text, cost: 1).with_signature("neg", [:text], :decimal)
  expect declared.rules().ties(neg(qty()), :decimal)[0].signatures.size == 3

  ranked = declared.ranking("neg", [:text], :decimal, rank: 1)
  expect ranked.rules().ties(neg(qty()), :decimal) == [either([], neg(qty()), "neg")]
}

test "a signature is listed once, at its lowest rank, where it was first declared" {
  declared = language()
    .ranking("neg", [:whole], :whole, rank: 5)
    .with_signature("neg", [:whole], :whole)
    .with_signature("neg", [:whole], :whole)
  expect declared.rules().ties(neg(qty()), :decimal) == [either([], neg(qty()), "neg")]
}

test "a place's signatures keep their ranks, and no rank, pin or allowed loss is printed" {
  own = Language<Text> {}
    .with_signature("neg", ["whole"], "whole", rank: 3)
    .with_signature("neg", ["decimal"], "decimal", rank: 3)
    .with_conversion("whole", "decimal", cost: 1, rank: 2)

  number = leaf<Text>("qty", "whole")
  places = own.rules().ties(call("neg", [number]), "decimal")
  expect places.size == 1 and places[0].signatures.map(each => each.rank) == [3, 3]
  expect "{places[0].signatures}"
    == `[Signature { operator: "neg", parameters: ["whole"], returns: "whole" }, Signature { operator: "neg", parameters: ["decimal"], returns: "decimal" }]`
  expect "{call("neg", [number.allowing_loss()]).pinned(["whole"], "whole")}" == "neg(qty)"
}

test "16,384 ties are listed from left to right, and one rank settles them all" {
  var expr = times_price(neg(qty()))
  for _ in 0..14 { expr = plus(expr, expr) }

  places = language().rules().ties(expr, :decimal)
  expect places.size == 16_384
  for at, place in places {
    path = List.filled_by(14, level => Size((at >> (13 - level)) % 2)) + [0]
    expect place == either(path, neg(qty()), "neg")
  }

  ranked = language().ranking("neg", [:decimal], :decimal, rank: 1).rules()
  expect ranked.ties(expr, :decimal).is_empty()
  expect ranked.resolve(expr, :decimal) is :typed(tree) and tree.cost() == 16_384
}
