// Times listing ties against typing, with and without a wanted type. test/tie_speed.sh runs this.

import coerce { Conversion, Expr, Place, Rules, Signature, call, leaf }

// README.md says about three times. The rest allows for the noise of a shared machine.
const highest_ratio = 4.0

data Question { name: Text, rules: Rules<Text>, expr: Expr<Text>, wanted: Text }

data WrongPlaces { name: Text }
data TooSlow { names: List<Text> }

// Ten types in a chain, which each have a `sum` for any number of arguments up to 255.
fn sums() -> (Question, Place<Text>) {
  var signatures = List<Signature<Text>>(), conversions = List<Conversion<Text>>()
  for number in 1..=10 {
    each = "t{number}"
    signatures.push(Signature { operator: "*", parameters: [each, each], returns: each })
    for count in 1..=255 {
      signatures.push(Signature {
        operator: "sum",
        parameters: List.filled(count, each),
        returns: each,
      })
    }

    if number < 10 {
      conversions.push(Conversion { from: each, to: "t{number + 1}", cost: 1 })
    }
  }

  sum = call("sum", [leaf<Text>("qty", "t1")])
  expr = call("*", [sum, leaf<Text>("price", "t10")])
  tied = signatures.filter(each => each.operator == "sum" and each.parameters.size == 1)
  rules = Rules.new(signatures, conversions) catch e { panic("{e}") }
  (
    Question { name: "sums", rules, expr, wanted: "t10" },
    Place { path: [0], subtree: sum, signatures: tied },
  )
}

// `null` can be any of 60,000 types, which all convert to the one that `show` takes.
fn nulls() -> (Question, Place<Text>) {
  tied = List.filled_by(60_000, at => Signature<Text> {
    operator: "null",
    parameters: [],
    returns: "t{at}",
  })

  show = Signature<Text> { operator: "show", parameters: ["any"], returns: "text" }
  conversions = tied.map(each => Conversion<Text> { from: each.returns, to: "any", cost: 1 })
  rules = Rules.new(tied + [show], conversions) catch e { panic("{e}") }
  null = call<Text>("null", [])
  expr = call("show", [null])
  (
    Question { name: "nulls", rules, expr, wanted: "text" },
    Place { path: [0], subtree: null, signatures: tied },
  )
}

// The time of one call. Quick ones are repeated for long enough to measure.
fn time_of(ask: fn() -> Bool fails TooDeep) -> F64 {
  start = Clock.monotonic()
  var calls = 0
  while calls == 0 or Clock.monotonic() - start < 2ms {
    if not ask() { panic("there should have been a tie") }
    calls += 1
  }

  (Clock.monotonic() - start).float_seconds() / F64(calls)
}

// The two take turns, and each is judged by its best round, since a busy machine only adds time. A
// listing that seems too slow gets more rounds.
fn is_quick(
  name: Str,
  typing: fn() -> Bool fails TooDeep,
  listing: fn() -> Bool fails TooDeep,
) -> Bool {
  start = Clock.monotonic()
  var typed = F64.infinity(), listed = F64.infinity(), rounds = 0
  while (rounds < 5 or listed > highest_ratio * typed) and Clock.monotonic() - start < 5s {
    typed = min(typed, time_of(typing))
    listed = min(listed, time_of(listing))
    rounds += 1
  }

  Console.print("{name}: {(listed / typed).to_fixed(1)} times {(typed * 1000.0).to_fixed(3)} ms")
  listed <= highest_ratio * typed
}

// Adds the question's name to `slow` for each way of listing that takes too long.
fn check(question: Question, place: Place<Text>, edit slow: List<Text>) {
  Question { name, rules, expr, wanted } = question
  if rules.ties(expr, wanted) != [place] or rules.infer_ties(expr) != [place] {
    fail WrongPlaces { name }
  }

  if not is_quick(
    name,
    () => rules.resolve(expr, wanted) is :ambiguous(_),
    () => rules.ties(expr, wanted).size == 1,
  ) {
    slow.push(name)
  }

  inferred = "{name}, inferred"
  if not is_quick(
    inferred,
    () => rules.infer(expr) is :ambiguous(_),
    () => rules.infer_ties(expr).size == 1,
  ) {
    slow.push(inferred)
  }
}

fn main() {
  var slow = List<Text>()
  for (question, place) in [sums(), nulls()] { check(question, place, edit slow) }
  if not slow.is_empty() { fail TooSlow { names: slow } }
}
