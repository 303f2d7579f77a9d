import coerce { Conversion, Expr, Typed }
import ./language { Kind, abs, price, signature }

test "allowing a loss marks one node, and not its arguments" {
  expect abs(price()).allowing_loss() == Expr { node: :call("abs", [price()]), allows_loss: true }
  expect not price().allows_loss
}

test "a typed tree prints every type, and marks the lossy conversions" {
  widen = Conversion<Kind> { from: :whole, to: :decimal, cost: 1 }
  truncate = Conversion<Kind> { from: :decimal, to: :whole, cost: 3, is_lossy: true }
  add = signature("+", [:decimal, :decimal], :decimal)
  sum: Typed<Kind> = :call(add, [:convert(widen, :leaf("count", :whole)), :leaf("2.5", :decimal)])
  truncated: Typed<Kind> = :convert(truncate, sum)

  expect sum.result_type() == :decimal and truncated.result_type() == :whole
  expect sum.cost() == 1 and truncated.cost() == 4
  expect "{truncated}" == "+(count: whole -> decimal, 2.5: decimal): decimal ~> whole"
}
