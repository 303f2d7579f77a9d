// Types a few spreadsheet formulas, shows each of the three outcomes, and settles a tie.

import coerce { Conversion, Expr, Rules, Signature, call, leaf }

type Kind = whole | decimal | date | text

const signatures: List<Signature<Kind>> = [
  Signature { operator: "+", parameters: [:whole, :whole], returns: :whole },
  Signature { operator: "+", parameters: [:date, :whole], returns: :date },
  Signature { operator: "*", parameters: [:whole, :whole], returns: :whole },
  Signature { operator: "*", parameters: [:decimal, :decimal], returns: :decimal },
  Signature { operator: "abs", parameters: [:whole], returns: :whole },
  Signature { operator: "abs", parameters: [:decimal], returns: :decimal },
  Signature { operator: "&", parameters: [:text, :text], returns: :text },
]

const conversions: List<Conversion<Kind>> = [
  Conversion { from: :whole, to: :decimal, cost: 1 },
  Conversion { from: :decimal, to: :whole, cost: 3, is_lossy: true },
  Conversion { from: :decimal, to: :text, cost: 5 },
  Conversion { from: :date, to: :text, cost: 5 },
]

fn show(rules: Rules<Kind>, expr: Expr<Kind>, wanted: Kind) {
  Console.print("{expr} as {wanted}")
  match rules.resolve(expr, wanted) {
    :typed(tree) => Console.print("{tree} costs {tree.cost()}\n")
    :ambiguous(tie) => Console.print("{tie}\n")
    :untypable(problem) => Console.print("{problem}\n")
  }
}

// A cell has no declared type, and takes whatever its formula gives.
fn show_cell(rules: Rules<Kind>, expr: Expr<Kind>) {
  Console.print("{expr} in a cell")
  match rules.infer(expr) {
    :typed(tree) => Console.print("{tree} makes the cell {tree.result_type()}\n")
    :ambiguous(_) => Console.print("tied at {rules.infer_ties(expr).map(place => place.path)}\n")
    :untypable(problem) => Console.print("{problem}\n")
  }
}

fn main() {
  rules = Rules.new(signatures, conversions)
  count = leaf("count", Kind.whole)
  price = leaf("price", Kind.decimal)
  show(rules, call("&", [leaf("label", Kind.text), call("*", [count, price])]), :text)

  // A date can only be moved by whole days, so this needs permission to drop the fraction.
  start = leaf("start", Kind.date)
  days = call("*", [leaf("weeks", Kind.decimal), leaf("7", Kind.whole)])
  show(rules, call("+", [start, days]), :date)
  show(rules, call("+", [start, days.allowing_loss()]), :date)

  // The count could be converted before or after abs, at the same cost.
  magnitude = call("abs", [count])
  tied = call("*", [magnitude, price])
  show(rules, tied, :decimal)

  // An editor can mark each tie, and offer its signatures for the formula's writer to pin.
  for place in rules.ties(tied, :decimal) {
    Console.print(
      "{place.subtree} at {place.path} can return {place.signatures.map(each => each.returns)}\n"
    )
  }

  show(rules, call("*", [magnitude.pinned([:decimal], :decimal), price]), :decimal)

  // Or the language's designer can prefer whole numbers everywhere, by ranking decimals higher.
  ranked =
    signatures.map(each => Signature { ..each, rank: if each.returns == :decimal { 1 } else { 0 } })
  show(Rules.new(ranked, conversions), tied, :decimal)

  show_cell(rules, call("*", [count, price]))
  show_cell(rules, tied)
}
