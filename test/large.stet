// Runs large and deep inputs through a built program. Each takes about a second at most, and would
// take minutes if some pass were quadratic.

import coerce { Conversion, Expr, Outcome, Rules, Signature, call, leaf, max_levels }

// The types are 0, 1, 2 and so on. Each converts to the next, and lossily to the one before.
fn ladder(type_count: Size) -> Rules<Int> {
  var signatures = List<Signature<Int>>(), conversions = List<Conversion<Int>>()
  for rung in reverse 0..type_count {
    signatures.push(Signature { operator: "+", parameters: [rung, rung], returns: rung })
    signatures.push(Signature { operator: "abs", parameters: [rung], returns: rung })
    if rung == 0 { continue }
    conversions.push(Conversion { from: rung - 1, to: rung, cost: 1 })
    conversions.push(Conversion { from: rung, to: rung - 1, cost: 2, is_lossy: true })
  }

  Rules.new(signatures, conversions) catch e { panic("{e}") }
}

// A balanced sum of 2^height leaves of type 0.
fn balanced(height: Int) -> Expr<Int> {
  var sum = leaf("x", 0)
  for _ in 0..height { sum = call("+", [copy sum, sum]) }
  sum
}

// Puts the expression at the bottom left of this many additions.
fn buried(take expr: Expr<Int>, levels: Int, own_type: Int) -> Expr<Int> {
  var sum = expr
  for _ in 0..levels { sum = call("+", [sum, leaf("y", own_type)]) }
  sum
}

fn summary(outcome: Outcome<Int>) -> Text {
  match outcome {
    :typed(tree) => "cost {tree.cost()}, in {"{tree}".size} bytes"
    :ambiguous(found) => "tie at depth {found.path.size}, in {"{found}".size} bytes"
    :untypable(found) => "untypable at depth {found.path.size}, in {"{found}".size} bytes"
  }
}

data WrongAnswer { name: Text, answer: Text }

fn check(name: Str, rules: Rules<Int>, expr: Expr<Int>, wanted: Int, expected: Str) {
  start = Clock.monotonic()
  answer = summary(rules.resolve(expr, wanted)) catch _ { "too deep" }
  Console.print("{name}: {answer} ({Clock.monotonic() - start})")
  if not answer.starts_with(expected) { fail WrongAnswer { name, answer } }
}

fn main() {
  rules = ladder(4)
  check("a million nodes", rules, balanced(19), 3, "cost 3,")
  check("4,000 types", ladder(4000), balanced(7), 3999, "cost 3999,")
  check("the deepest tree", rules, buried(leaf("x", 0), max_levels - 1, 0), 0, "cost 0,")
  check("one level more", rules, buried(leaf("x", 0), max_levels, 0), 0, "too deep")

  abyss = buried(leaf("x", 0), 1_000_000, 0)
  check("a million levels", rules, abyss, 0, "too deep")
  if "{abyss}".size != 6_000_001 {
    fail WrongAnswer { name: "printing them", answer: "cut short" }
  }

  check("too long a chain", ladder(max_levels + 1), leaf("x", 0), max_levels, "too deep")

  tied = call("abs", [balanced(17)])
  check("a deep tie", rules, buried(tied, 4000, 1), 1, "tie at depth 4000,")

  unknown = call("sqrt", [balanced(17)])
  check("a deep mistake", rules, buried(unknown, 4000, 1), 1, "untypable at depth 4000,")
}
