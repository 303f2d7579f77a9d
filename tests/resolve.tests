import coerce { Conversion, Expr, Rules, Signature, call, leaf }
import ./formulas { Kind, date, decimal, formula_rules, signature, text, whole }

// The typed tree as text, or none if there's no single cheapest one.
fn resolved(expr: Expr<Kind>, wanted: Kind, rules: Rules<Kind> = formula_rules()) -> Text? {
  :typed(tree) = rules.resolve(expr, wanted) else return none
  "{tree}"
}

test "an expression that needs no conversion gets none" {
  expect resolved(whole("n"), :whole) == "n: whole"
  expect resolved(call("+", [call("today", []), whole("7")]), :date)
    == "+(today(): date, 7: whole): date"
}

test "an argument is converted to the type that its operator declares" {
  expect resolved(call("+", [whole("n"), decimal("x")]), :decimal)
    == "+(n: whole -> decimal, x: decimal): decimal"
}

test "one conversion of the result beats two of the arguments" {
  expect resolved(call("+", [whole("n"), whole("m")]), :decimal)
    == "+(n: whole, m: whole): whole -> decimal"
}

test "conversions chain, and each step is a node" {
  expect resolved(call("&", [text("label"), whole("n")]), :text)
    == "&(label: text, n: whole -> decimal -> text): text"
}

test "the best conversion deep inside depends on what's wanted above" {
  rules = Rules<Kind>.new(
    [signature("abs", [:whole], :whole), signature("abs", [:decimal], :decimal)],
    [
      Conversion { from: :text, to: :whole, cost: 1 },
      Conversion { from: :text, to: :decimal, cost: 2 },
    ],
  )

  expr = call("abs", [call("abs", [text("cell")])])
  expect resolved(expr, :whole, rules) == "abs(abs(cell: text -> whole): whole): whole"
  expect resolved(expr, :decimal, rules) == "abs(abs(cell: text -> decimal): decimal): decimal"
}

test "a lossy conversion goes only where it's allowed, even if it would be cheaper elsewhere" {
  expect resolved(call("+", [decimal("x"), decimal("y")]), :whole) is none
  expect resolved(call("+", [decimal("x"), decimal("y")]).allowing_loss(), :whole)
    == "+(x: decimal, y: decimal): decimal ~> whole"
  expect resolved(call("+", [decimal("x").allowing_loss(), decimal("y").allowing_loss()]), :whole)
    == "+(x: decimal ~> whole, y: decimal ~> whole): whole"
}

test "allowing a loss at a call doesn't allow one in its arguments" {
  expect resolved(call("+", [date("due"), decimal("x")]).allowing_loss(), :date) is none
}

test "a lossy and an exact conversion may join the same types" {
  rules = Rules<Kind>.new(
    [],
    [
      Conversion { from: :decimal, to: :text, cost: 1, is_lossy: true },
      Conversion { from: :decimal, to: :text, cost: 2 },
    ],
  )

  expect resolved(decimal("x"), :text, rules) == "x: decimal -> text"
  expect resolved(decimal("x").allowing_loss(), :text, rules) == "x: decimal ~> text"
}

test "a free conversion is still made explicit" {
  rules = Rules<Kind>.new([], [Conversion { from: :whole, to: :decimal, cost: 0 }])
  expect resolved(whole("n"), :decimal, rules) == "n: whole -> decimal"
}

test "a total can be larger than any one cost" {
  cost = u32.max_value()
  rules = Rules<Text>.new(
    [Signature { operator: "pair", parameters: ["b", "b"], returns: "b" }],
    [Conversion { from: "a", to: "b", cost }],
  )

  expect rules.resolve(call("pair", [leaf("x", "a"), leaf("y", "a")]), "b") is :typed(tree)
    and tree.cost() == 8_589_934_590
}

test "a literal that could be several types takes the one that's needed" {
  rules = Rules<Kind>.new(
    [signature("0", [], :whole), signature("0", [], :decimal)],
    [Conversion { from: :whole, to: :decimal, cost: 1 }],
  )

  expect resolved(call("0", []), :whole, rules) == "0(): whole"
  expect resolved(call("0", []), :decimal, rules) == "0(): decimal"
}
