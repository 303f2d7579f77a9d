// Asks all five questions about deep expressions, with no limit passed, and prints each answer.
// test/small_stack.sh runs this on a host's thread with 2 MiB of stack, as JavaScript and as Wasm.

import coerce { Conversion, Expr, Rules, Signature, call, leaf, max_levels }
import /test/helpers { brief_path, buried, check_answer, summary, tally }

// Summaries of what resolve and infer, the two lists of ties, and costs give.
data Answers { outcome: Text, places: Text, costs: Text }

const too_deep = Answers { outcome: "too deep", places: "too deep", costs: "too deep" }

fn check<T: Key + Copy + Owned + Shown>(
  name: Str,
  rules: Rules<T>,
  expr: Expr<T>,
  wanted: T,
  expected: Answers,
) {
  check_answer("resolve of {name}", expected.outcome, () => summary(rules.resolve(expr, wanted)))
  check_answer("infer of {name}", expected.outcome, () => summary(rules.infer(expr)))
  check_answer("ties of {name}", expected.places, () => tally(rules.ties(expr, wanted)))
  check_answer("infer_ties of {name}", expected.places, () => tally(rules.infer_ties(expr)))
  check_answer("costs of {name}", expected.costs, () => "{rules.costs(expr).values()}")
}

fn check_sums<T: Key + Copy + Owned + Shown>(named: fn(Str) -> T) {
  whole = named("whole")
  decimal = named("decimal")
  rules = Rules<T>.new(
    [
      Signature { operator: "+", parameters: [decimal, decimal], returns: decimal },
      Signature { operator: "neg", parameters: [whole], returns: whole },
      Signature { operator: "neg", parameters: [decimal], returns: decimal },
    ],
    [Conversion { from: whole, to: decimal, cost: 1 }],
  ) catch e {
    panic("{e}")
  }

  x = leaf("x", decimal)
  for terms in [512, max_levels, max_levels + 1, 2000, 4000, 5000, 100_000] {
    expected = if terms <= max_levels { cheapest(0) } else { too_deep }
    check("a sum of {terms}", rules, buried(copy x, x, terms - 1), decimal, expected)
  }

  tied = buried(call("neg", [leaf("qty", whole)]), x, 509)
  tie = Answers {
    outcome: "tie at 509 zeros, cost 1 or 1",
    places: "1 from 509 zeros, 2 signatures",
    costs: "[1]",
  }

  check("a tie under 509 additions", rules, tied, decimal, tie)
}

// Each way for a tree to get deep, with each outcome, at the default limit and beyond it.
fn check_shapes<T: Key + Copy + Owned + Shown>(named: fn(Str) -> T) {
  for levels in [4, max_levels - 1, max_levels, max_levels + 1, 4 * max_levels, 20_000] {
    for position in 0..3 { check_calls(named, levels, position) }
    check_conversions(named, levels)
  }
}

// `f` takes three of type a, and is nested at one position. There's something else at the bottom
// for each outcome.
fn check_calls<T: Key + Copy + Owned + Shown>(named: fn(Str) -> T, levels: Size, position: Size) {
  (a, b) = (named("a"), named("b"))
  signatures: List<Signature<T>> = [
    Signature { operator: "f", parameters: [a, a, a], returns: a },
    Signature { operator: "tied", parameters: [], returns: a },
    Signature { operator: "g", parameters: [a], returns: a },
    Signature { operator: "g", parameters: [b], returns: a },
    Signature { operator: "tied", parameters: [], returns: b },
  ]

  rules = Rules<T>.new(signatures, []) catch e { panic("{e}") }
  x = leaf("x", a)
  tied = call<T>("tied", [])
  fits = levels <= max_levels
  name = "{levels} levels at position {position}"

  typed = nested(copy x, x, levels - 1, position)
  check("{name}, typed", rules, typed, a, if fits { cheapest(0) } else { too_deep })
  check_answer(
    "{name}, not the wanted type",
    if fits { "refused at the root" } else { "too deep" },
    () => summary(rules.resolve(typed, b)),
  )

  inside = brief_path(List.filled(levels - 2, position))
  tie = Answers {
    outcome: "tie at {inside}, cost 0 or 0",
    places: "1 from {inside}, 2 signatures",
    costs: "[0]",
  }

  tied_inside = nested(call("g", [copy tied]), x, levels - 2, position)
  check("{name}, tied inside", rules, tied_inside, a, if fits { tie } else { too_deep })

  bottom = brief_path(List.filled(levels - 1, position))
  refusal = Answers { outcome: "refused at {bottom}", places: "no ties", costs: "[]" }
  mistaken = nested(call<T>("unknown", []), x, levels - 1, position)
  check("{name}, refused", rules, mistaken, a, if fits { refusal } else { too_deep })

  // With this signature the whole tree can have either type, so it's shown twice and copied whole.
  either = Signature<T> { operator: "f", parameters: [b, b, b], returns: b }
  both = Rules<T>.new(signatures + [either], []) catch e { panic("{e}") }
  all_tied = nested(copy tied, tied, levels - 1, position)
  check_answer(
    "infer of {name}, tied at the root",
    if fits { "tie at the root, cost 0 or 0" } else { "too deep" },
    () => summary(both.infer(all_tied)),
  )
  check_answer(
    "infer_ties of {name}, tied at the root",
    if fits { "1 from the root, 2 signatures" } else { "too deep" },
    () => tally(both.infer_ties(all_tied)),
  )
}

// `last(x)` has two levels, and a chain of conversions makes up the rest. Those don't count toward
// the limit for the lists of ties, or for costs.
fn check_conversions<T: Key + Copy + Owned + Shown>(named: fn(Str) -> T, levels: Size) {
  steps = levels - 2
  types = List.filled_by(steps + 1, at => named("t{at}"))
  chain = List.filled_by(steps, at => Conversion { from: types[at], to: types[at + 1], cost: 1 })
  last = Signature<T> { operator: "last", parameters: [types[steps]], returns: types[steps] }
  expr = call("last", [leaf("x", types[0])])
  fits = levels <= max_levels

  rules = Rules<T>.new([last], chain) catch e { panic("{e}") }
  typed = Answers { ..cheapest(steps), outcome: if fits { "cost {steps}" } else { "too deep" } }
  check("{steps} conversions", rules, expr, types[steps], typed)

  // A second way to take the first step ties at the far end of the chain.
  lossy = Conversion { ..chain[0], is_lossy: true }
  forked = Rules<T>.new([last], chain + [lossy]) catch e { panic("{e}") }
  outcome = if fits { "tie at 1 zeros, cost {steps} or {steps}" } else { "too deep" }
  tie = Answers { ..cheapest(steps), outcome, places: "1 from 1 zeros, 0 signatures" }
  loose = call("last", [leaf("x", types[0]).allowing_loss()])
  check("{steps} conversions, tied", forked, loose, types[steps], tie)
}

// The answers for an expression that has one type and no tie.
fn cheapest(cost: Int) -> Answers {
  Answers { outcome: "cost {cost}", places: "no ties", costs: "[{cost}]" }
}

fn nested<T: Key + Copy + Owned>(
  take bottom: Expr<T>,
  other: Expr<T>,
  times: Int,
  position: Size,
) -> Expr<T> {
  var expr = bottom
  for _ in 0..times {
    var arguments = List.filled(2, other)
    arguments.insert(position, expr)
    expr = call("f", arguments)
  }

  expr
}

fn as_text(name: Str) -> Text { name }
fn as_pair(name: Str) -> (Text, Text) { (name, "metre") }

// host.c calls this.
export fn check_all() {
  check_sums(as_text)
  check_sums(as_pair)
  check_shapes(as_text)
  check_shapes(as_pair)
}

test "a long sum is answered or too deep, with texts as types" {
  expect check_sums(as_text) succeeds
}

test "a long sum is answered or too deep, with pairs of texts" {
  expect check_sums(as_pair) succeeds
}

test "every deep shape is answered or too deep, with texts as types" {
  expect check_shapes(as_text) succeeds
}

test "every deep shape is answered or too deep, with pairs of texts" {
  expect check_shapes(as_pair) succeeds
}
