// Times listing ties against typing, with and without a wanted type. test/tie_speed.sh runs this.

import coerce { Conversion, Expr, Place, Rules, Signature, call, leaf }

// Listing may take this many times as long as typing, plus the time to copy out the places.
const highest_ratio = 3.0

data Question { name: Text, rules: Rules<Text>, expr: Expr<Text>, wanted: Text }

data WrongPlaces { name: Text }
data TooSlow { names: List<Text> }

// Ten types in a chain, which each have a `sum` for any number of arguments up to 255.
fn sums() -> (Question, Place<Text>) {
  var signatures = List<Signature<Text>>(), conversions = List<Conversion<Text>>()
  for number in 1..=10 {
    each = "t{number}"
    signatures.push(Signature { operator: "*", parameters: [each, each], returns: each })
    for count in 1..=255 {
      signatures.push(Signature {
        operator: "sum",
        parameters: List.filled(count, each),
        returns: each,
      })
    }

    if number < 10 {
      conversions.push(Conversion { from: each, to: "t{number + 1}", cost: 1 })
    }
  }

  sum = call("sum", [leaf<Text>("qty", "t1")])
  expr = call("*", [sum, leaf<Text>("price", "t10")])
  tied = signatures.filter(each => each.operator == "sum" and each.parameters.size == 1)
  rules = Rules.new(signatures, conversions) catch e { panic("{e}") }
  (
    Question { name: "sums", rules, expr, wanted: "t10" },
    Place { path: [0], subtree: sum, signatures: tied },
  )
}

// `null` can be any of 60,000 types, which all convert to the one that `show` takes.
fn nulls() -> (Question, Place<Text>) {
  tied = List.filled_by(60_000, at => Signature<Text> {
    operator: "null",
    parameters: [],
    returns: "t{at}",
  })

  show = Signature<Text> { operator: "show", parameters: ["any"], returns: "text" }
  conversions = tied.map(each => Conversion<Text> { from: each.returns, to: "any", cost: 1 })
  rules = Rules.new(tied + [show], conversions) catch e { panic("{e}") }
  null = call<Text>("null", [])
  expr = call("show", [null])
  (
    Question { name: "nulls", rules, expr, wanted: "text" },
    Place { path: [0], subtree: null, signatures: tied },
  )
}

// How the tied types lead to `any`: each by itself, each through the next, or through any later
// one.
type Joins = star | chain | mesh

// What else the language has a lot of.
type Bulk =
  | nothing
  | tied_signatures
  | parameters
  | repeated_signatures
  | unusable_signatures
  | unusable_conversions
  | dearer_conversions

const type_count = 200
const bulk_size = 50

fn numbered(number: Int) -> Text { "t{number % type_count}" }

// In `show(f(null(), …))`, `null` and `f` can have any of the numbered types, and those all tie.
fn crowded(joins: Joins, bulk: Bulk) -> (Question, Place<Text>) {
  arity = if bulk == :parameters { bulk_size } else { 1 }
  var signatures: List<Signature<Text>> = [
    Signature { operator: "show", parameters: ["any"], returns: "text" },
  ]
  var conversions = List<Conversion<Text>>(), tied = List<Signature<Text>>()
  for number in 0..type_count {
    each = numbered(number)
    own = Signature<Text> { operator: "f", parameters: List.filled(arity, each), returns: each }
    signatures.push(Signature { operator: "null", parameters: [], returns: each })
    signatures.push(own)
    tied.push(own)

    if joins == :star or number == type_count - 1 {
      conversions.push(Conversion { from: each, to: "any", cost: 1 })
    }

    for later in number + 1..type_count {
      if joins == :mesh or joins == :chain and later == number + 1 {
        conversions.push(Conversion { from: each, to: numbered(later), cost: 0 })
      }
    }

    for extra in 1..=bulk_size {
      other = numbered(number + extra)
      match bulk {
        :nothing | :parameters => {}
        :tied_signatures => {
          signatures.push(Signature { ..own, parameters: [other] })
          tied.push(Signature { ..own, parameters: [other] })
        }
        :repeated_signatures => signatures.push(Signature { ..own, rank: u32(extra % 2) })
        :unusable_signatures =>
          signatures.push(Signature { ..own, parameters: List.filled(1 + extra, each) })
        :unusable_conversions =>
          conversions.push(Conversion { from: "u{extra}", to: each, cost: 1 })
        :dearer_conversions => conversions.push(Conversion { from: each, to: other, cost: 9 })
      }
    }
  }

  // In this order, typing takes the shortest route through the mesh.
  conversions.reverse()

  subtree = call("f", List.filled(arity, call<Text>("null", [])))
  rules = Rules.new(signatures, conversions) catch e { panic("{e}") }
  question = Question {
    name: "{joins} with {bulk}",
    rules,
    expr: call("show", [subtree]),
    wanted: "text",
  }

  (question, Place { path: [0], subtree, signatures: tied })
}

// The time of one call. Quick ones are repeated for long enough to measure.
fn time_of(ask: fn() -> Bool fails TooDeep) -> F64 {
  start = Clock.monotonic()
  var calls = 0
  while calls == 0 or Clock.monotonic() - start < 2ms {
    if not ask() { panic("there should have been a tie") }
    calls += 1
  }

  (Clock.monotonic() - start).float_seconds() / F64(calls)
}

// They take turns, and each is judged by its best round, since a busy machine only adds time. A
// listing that seems too slow gets more rounds.
fn is_quick(
  name: Str,
  places: List<Place<Text>>,
  typing: fn() -> Bool fails TooDeep,
  listing: fn() -> Bool fails TooDeep,
) -> Bool {
  start = Clock.monotonic()
  var typed = F64.infinity(), listed = F64.infinity(), copied = F64.infinity(), rounds = 0
  while Clock.monotonic() - start < 10s {
    typed = min(typed, time_of(typing))
    listed = min(listed, time_of(listing))
    copied = min(copied, time_of(() => places.reversed().size == 1))
    rounds += 1
    if rounds >= 5 and listed - copied <= highest_ratio * typed { break }
  }

  Console.print(
    "{name}: {(listed / typed).to_fixed(1)} times typing, of which {(copied / typed).to_fixed(1)} is copying"
  )
  listed - copied <= highest_ratio * typed
}

// Adds the question's name to `slow` for each way of listing that takes too long.
fn check(question: Question, place: Place<Text>, edit slow: List<Text>) {
  Question { name, rules, expr, wanted } = question
  places: List<Place<Text>> = [place]
  if rules.ties(expr, wanted) != places or rules.infer_ties(expr) != places {
    fail WrongPlaces { name }
  }

  if not is_quick(
    name,
    places,
    () => rules.resolve(expr, wanted) is :ambiguous(_),
    () => rules.ties(expr, wanted).size == 1,
  ) {
    slow.push(name)
  }

  inferred = "{name}, inferred"
  if not is_quick(
    inferred,
    places,
    () => rules.infer(expr) is :ambiguous(_),
    () => rules.infer_ties(expr).size == 1,
  ) {
    slow.push(inferred)
  }
}

fn main() {
  var slow = List<Text>()
  for (question, place) in [sums(), nulls()] { check(question, place, edit slow) }
  for joins in Joins.all {
    for bulk in Bulk.all {
      (question, place) = crowded(joins, bulk)
      check(question, place, edit slow)

      // With no wanted type, the subtree by itself is a tie between all the types.
      alone = Question {
        ..question,
        name: "{question.name}, alone",
        expr: place.subtree,
        wanted: "any",
      }

      check(alone, Place { ..place, path: [] }, edit slow)
    }
  }

  if not slow.is_empty() { fail TooSlow { names: slow } }
}
