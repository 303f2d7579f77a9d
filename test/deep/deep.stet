// Asks all five questions about deep expressions, with no limit passed, and prints each answer.
// test/small_stack.sh runs this on a host's thread with 2 MiB of stack, as JavaScript and as Wasm.

import coerce { Conversion, Expr, Rules, Signature, call, leaf, max_levels }
import ../helpers { brief_path, buried, check_answer, summary, tally }

// Summaries of what resolve and infer, the two lists of ties, and costs give.
data Answers { outcome: Text, places: Text, costs: Text }

const too_deep = Answers { outcome: "too deep", places: "too deep", costs: "too deep" }

fn check<T: Key + Copy + Owned + Shown>(
  name: Str,
  rules: Rules<T>,
  expr: Expr<T>,
  wanted: T,
  expected: Answers,
) {
  check_answer("resolve of {name}", expected.outcome, () => summary(rules.resolve(expr, wanted)))
  check_answer("infer of {name}", expected.outcome, () => summary(rules.infer(expr)))
  check_answer("ties of {name}", expected.places, () => tally(rules.ties(expr, wanted)))
  check_answer("infer_ties of {name}", expected.places, () => tally(rules.infer_ties(expr)))
  check_answer("costs of {name}", expected.costs, () => "{rules.costs(expr).values()}")
}

fn check_sums<T: Key + Copy + Owned + Shown>(named: fn(Str) -> T) {
  whole = named("whole")
  decimal = named("decimal")
  rules = Rules<T>.new(
    [
      Signature { operator: "+", parameters: [decimal, decimal], returns: decimal },
      Signature { operator: "neg", parameters: [whole], returns: whole },
      Signature { operator: "neg", parameters: [decimal], returns: decimal },
    ],
    [Conversion { from: whole, to: decimal, cost: 1 }],
  ) catch e {
    panic("{e}")
  }

  x = leaf("x", decimal)
  for terms in [512, max_levels, max_levels + 1, 2000, 4000, 5000, 100_000] {
    expected = if terms <= max_levels { cheapest(0) } else { too_deep }
    check("a sum of {terms}", rules, buried(copy x, x, terms - 1), decimal, expected)
  }

  tied = buried(call("neg", [leaf("qty", whole)]), x, 509)
  tie = Answers {
    outcome: "tie at 509 zeros, cost 1 or 1",
    places: "1 from 509 zeros, 2 signatures",
    costs: "[1]",
  }

  check("a tie under 509 additions", rules, tied, decimal, tie)
}

// Each way for a tree to get deep, with each outcome, at the default limit and beyond it.
fn check_shapes<T: Key + Copy + Owned + Shown>(named: fn(Str) -> T) {
  for levels in [4, max_levels - 1, max_levels, max_levels + 1, 4 * max_levels, 20_000] {
    for position in 0..3 {
      tower = Tower { a: named("a"), b: named("b"), levels, position }
      tower.check_typed()
      tower.check_not_wanted_type()
      tower.check_tied_inside()
      tower.check_refused()
      tower.check_tied_at_root()
    }

    check_conversions(named, levels)
  }
}

// Calls of `f`, which takes three of type a, nested at one position to this many levels. There's
// something else at the bottom for each outcome.
type Tower<T: Key + Copy + Owned + Shown> { a: T, b: T, levels: Size, position: Size }

fn Tower.name(self) -> Text { "{@levels} levels at position {@position}" }
fn Tower.fits(self) -> Bool { @levels <= max_levels }
fn Tower.x(self) -> Expr<T> { leaf("x", @a) }

fn Tower.rules(self, extra: [Signature<T>] = []) -> Rules<T> {
  signatures: List<Signature<T>> = [
    Signature { operator: "f", parameters: [@a, @a, @a], returns: @a },
    Signature { operator: "tied", parameters: [], returns: @a },
    Signature { operator: "g", parameters: [@a], returns: @a },
    Signature { operator: "g", parameters: [@b], returns: @a },
    Signature { operator: "tied", parameters: [], returns: @b },
  ]

  Rules.new(signatures + extra, []) catch e { panic("{e}") }
}

// Puts the expression under this many calls, whose other arguments are all `other`.
fn Tower.over(self, take bottom: Expr<T>, other: Expr<T>, calls: Int) -> Expr<T> {
  var expr = bottom
  for _ in 0..calls {
    var arguments = List.filled(2, other)
    arguments.insert(@position, expr)
    expr = call("f", arguments)
  }

  expr
}

fn Tower.check_typed(self) {
  expr = @over(@x(), @x(), @levels - 1)
  check("{@name()}, typed", @rules(), expr, @a, if @fits() { cheapest(0) } else { too_deep })
}

fn Tower.check_not_wanted_type(self) {
  expr = @over(@x(), @x(), @levels - 1)
  expected = if @fits() { "refused at the root" } else { "too deep" }
  check_answer(
    "{@name()}, not the wanted type",
    expected,
    () => summary(@rules().resolve(expr, @b)),
  )
}

fn Tower.check_tied_inside(self) {
  expr = @over(call("g", [call<T>("tied", [])]), @x(), @levels - 2)
  path = brief_path(List.filled(@levels - 2, @position))
  tie = Answers {
    outcome: "tie at {path}, cost 0 or 0",
    places: "1 from {path}, 2 signatures",
    costs: "[0]",
  }

  check("{@name()}, tied inside", @rules(), expr, @a, if @fits() { tie } else { too_deep })
}

fn Tower.check_refused(self) {
  expr = @over(call<T>("unknown", []), @x(), @levels - 1)
  path = brief_path(List.filled(@levels - 1, @position))
  refusal = Answers { outcome: "refused at {path}", places: "no ties", costs: "[]" }
  check("{@name()}, refused", @rules(), expr, @a, if @fits() { refusal } else { too_deep })
}

// With one more signature the whole tree can have either type, so it's shown twice and copied
// whole.
fn Tower.check_tied_at_root(self) {
  rules = @rules(extra: [Signature { operator: "f", parameters: [@b, @b, @b], returns: @b }])
  tied = call<T>("tied", [])
  expr = @over(copy tied, tied, @levels - 1)
  check_answer(
    "infer of {@name()}, tied at the root",
    if @fits() { "tie at the root, cost 0 or 0" } else { "too deep" },
    () => summary(rules.infer(expr)),
  )
  check_answer(
    "infer_ties of {@name()}, tied at the root",
    if @fits() { "1 from the root, 2 signatures" } else { "too deep" },
    () => tally(rules.infer_ties(expr)),
  )
}

// `last(x)` has two levels, and a chain of conversions makes up the rest. Those don't count toward
// the limit for the lists of ties, or for costs.
fn check_conversions<T: Key + Copy + Owned + Shown>(named: fn(Str) -> T, levels: Size) {
  steps = levels - 2
  types = List.filled_by(steps + 1, at => named("t{at}"))
  chain = List.filled_by(steps, at => Conversion { from: types[at], to: types[at + 1], cost: 1 })
  last = Signature<T> { operator: "last", parameters: [types[steps]], returns: types[steps] }
  expr = call("last", [leaf("x", types[0])])
  fits = levels <= max_levels

  rules = Rules<T>.new([last], chain) catch e { panic("{e}") }
  typed = Answers { ..cheapest(steps), outcome: if fits { "cost {steps}" } else { "too deep" } }
  check("{steps} conversions", rules, expr, types[steps], typed)

  // A second way to take the first step ties at the far end of the chain.
  lossy = Conversion { ..chain[0], is_lossy: true }
  forked = Rules<T>.new([last], chain + [lossy]) catch e { panic("{e}") }
  outcome = if fits { "tie at 1 zeros, cost {steps} or {steps}" } else { "too deep" }
  tie = Answers { ..cheapest(steps), outcome, places: "1 from 1 zeros, 0 signatures" }
  loose = call("last", [leaf("x", types[0]).allowing_loss()])
  check("{steps} conversions, tied", forked, loose, types[steps], tie)
}

// The answers for an expression that has one type and no tie.
fn cheapest(cost: Int) -> Answers {
  Answers { outcome: "cost {cost}", places: "no ties", costs: "[{cost}]" }
}

fn as_text(name: Str) -> Text { name }
fn as_pair(name: Str) -> (Text, Text) { (name, "metre") }

// host.c calls this, and only notices a panic.
export fn check_all() {
  {
    check_sums(as_text)
    check_sums(as_pair)
    check_shapes(as_text)
    check_shapes(as_pair)
  } catch wrong {
    panic("{wrong}")
  }
}

test "a long sum is answered or too deep, with texts as types" {
  expect check_sums(as_text) succeeds
}

test "a long sum is answered or too deep, with pairs of texts" {
  expect check_sums(as_pair) succeeds
}

test "every deep shape is answered or too deep, with texts as types" {
  expect check_shapes(as_text) succeeds
}

test "every deep shape is answered or too deep, with pairs of texts" {
  expect check_shapes(as_pair) succeeds
}
