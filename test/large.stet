// Runs large and deep inputs through a built program. Each takes about a second at most, and would
// take minutes if some pass were quadratic, so one that takes longer than `time_limit` is stopped.

import coerce { Conversion, Expr, Rules, Signature, call, leaf }
import tasks
import ./helpers { buried, check_answer, native_limit, summary, tally }

// This is CPU time, so a busy machine doesn't use it up.
const time_limit = 20s

// The types are 0, 1, 2 and so on. Each converts to the next, and lossily to the one before. The
// rank of abs goes up by `rank_step` with each type.
fn ladder(type_count: Size, rank_step: u32 = 0) -> Rules<Int> {
  var signatures = List<Signature<Int>>(), conversions = List<Conversion<Int>>()
  for rung in reverse 0..type_count {
    signatures.push(Signature { operator: "+", parameters: [rung, rung], returns: rung })
    signatures.push(Signature {
      operator: "abs",
      parameters: [rung],
      returns: rung,
      rank: u32(rung) * rank_step,
    })

    if rung == 0 { continue }
    conversions.push(Conversion { from: rung - 1, to: rung, cost: 1 })
    conversions.push(Conversion { from: rung, to: rung - 1, cost: 2, is_lossy: true })
  }

  Rules.new(signatures, conversions) catch e { panic("{e}") }
}

// Type 0 leads to type 2 directly, or by a detour through type 1, and so on up to 2 * stages. That
// makes 2^stages routes to the last type. Each detour costs 2, and saves more than all the later
// ones together, so a search that doesn't follow the cheapest type first may try every route.
fn detours(stages: Size) -> Rules<Int> { with_addition(detour_conversions(stages)) }

// The same routes, but they're all free, and it's rank that the detours save.
fn ranked_detours(stages: Size) -> Rules<Int> {
  with_addition(detour_conversions(stages)
    .map(each => Conversion { ..each, cost: 0, rank: each.cost }))
}

fn detour_conversions(stages: Size) -> List<Conversion<Int>> {
  var conversions = List<Conversion<Int>>()
  for stage in 0..stages {
    from = 2 * stage
    conversions.push(Conversion { from, to: from + 1, cost: 1 })
    conversions.push(Conversion { from, to: from + 2, cost: u32(2 + (1 << (stages - stage))) })
    conversions.push(Conversion { from: from + 1, to: from + 2, cost: 1 })
  }

  conversions
}

// Each type converts to every later one, for their distance to the given power. With 2, single
// steps are the cheapest route, and every other is found before them. With 1, all routes tie.
fn leaps(type_count: Size, power: Size) -> Rules<Int> {
  var conversions = List<Conversion<Int>>()
  for from in 0..type_count {
    for to in from + 1..type_count {
      conversions.push(Conversion { from, to, cost: u32((to - from).pow(power)) })
    }
  }

  with_addition(conversions)
}

// Only type 0 can be added, so a sum is converted at its root.
fn with_addition(conversions: [Conversion<Int>]) -> Rules<Int> {
  addition = Signature<Int> { operator: "+", parameters: [0, 0], returns: 0 }
  Rules.new([addition], conversions) catch e { panic("{e}") }
}

// `zero` can be any of the types, and so can a sum. There are no conversions.
fn zeros(type_count: Size) -> Rules<Int> {
  var signatures = List<Signature<Int>>()
  for each in 0..type_count {
    signatures.push(Signature { operator: "zero", parameters: [], returns: each })
    signatures.push(Signature { operator: "+", parameters: [each, each], returns: each })
  }

  Rules.new(signatures, []) catch e { panic("{e}") }
}

// A balanced sum of 2^height terms.
fn balanced(height: Int, take term: Expr<Int> = leaf("x", 0)) -> Expr<Int> {
  var sum = term
  for _ in 0..height { sum = call("+", [copy sum, sum]) }
  sum
}

fn check(name: Str, rules: Rules<Int>, expr: Expr<Int>, wanted: Int, expected: Str) {
  check_in_time(name, expected, () => summary(rules.resolve(expr, wanted, native_limit)))
}

fn check_ties(name: Str, rules: Rules<Int>, expr: Expr<Int>, wanted: Int, expected: Str) {
  check_in_time(name, expected, () => tally(rules.ties(expr, wanted, native_limit)))
}

fn check_inferred(name: Str, rules: Rules<Int>, expr: Expr<Int>, outcome: Str, ties: Str) {
  check_in_time("{name}, inferred", outcome, () => summary(rules.infer(expr, native_limit)))
  check_in_time("{name}, inferred ties", ties, () => tally(rules.infer_ties(expr, native_limit)))
}

// The check ran out of time, or panicked.
data Stopped { name: Text, report: Text }

fn check_in_time(name: Str, expected: Str, ask: fn() -> Text fails TooDeep) {
  start = Clock.monotonic()
  limits = tasks.Limits { cpu: :total(time_limit) }
  tasks.isolated(limits, () => check_answer(name, expected, ask)) catch tasks.StopReport(report) {
    fail Stopped { name, report: "{report}" }
  }

  Console.print("{name}: {expected} ({Clock.monotonic() - start})")
}

fn main() {
  rules = ladder(4)
  check("a million nodes", rules, balanced(19), 3, "cost 3")
  check("4,000 types", ladder(4000), balanced(7), 3999, "cost 3999")
  check("a billion routes", detours(30), balanced(10), 60, "cost 60")
  check("a shortcut between any two types", leaps(500, 2), balanced(3), 499, "cost 499")
  check("every route tied", leaps(500, 1), balanced(3), 499, "tie at the root, cost 499 or 499")
  check(
    "the deepest tree",
    rules,
    buried(leaf("x", 0), leaf("y", 0), native_limit - 1),
    0,
    "cost 0",
  )
  check("one level more", rules, buried(leaf("x", 0), leaf("y", 0), native_limit), 0, "too deep")

  abyss = buried(leaf("x", 0), leaf("y", 0), 1_000_000)
  check("a million levels", rules, abyss, 0, "too deep")
  check_in_time("printing them", "6000001 bytes", () => "{"{abyss}".size} bytes")

  check("too long a chain", ladder(native_limit + 1), leaf("x", 0), native_limit, "too deep")

  tied = call("abs", [balanced(17)])
  check("a deep tie", rules, buried(tied, leaf("y", 1), 4000), 1, "tie at 4000 zeros, cost 1 or 1")

  unknown = call("sqrt", [balanced(17)])
  check("a deep mistake", rules, buried(unknown, leaf("y", 1), 4000), 1, "refused at 4000 zeros")

  check("a billion routes by rank", ranked_detours(30), balanced(10), 60, "cost 0")
  check_many_ties()
  check_no_wanted_type()
}

fn check_many_ties() {
  rules = ladder(4)
  absolute = call("abs", [leaf("x", 0)])
  term = call("+", [absolute, leaf("y", 1)])
  many = balanced(17, term)
  check_ties("131,072 ties", rules, many, 1, "131072 from 18 zeros, 262144 signatures")
  check("settled by a rank", ladder(4, rank_step: 1_000_000_000), many, 1, "cost 131072")

  pinned = call("+", [absolute.pinned([1], 1), leaf("y", 1)])
  check("settled by pins", rules, balanced(17, pinned), 1, "cost 131072")

  deep = buried(balanced(12, term), leaf("y", 1), 4000)
  check_ties("4,096 deep ties", rules, deep, 1, "4096 from 4013 zeros, 8192 signatures")
  check_ties("no tie in a million nodes", rules, balanced(19), 3, "no ties")
  check_ties(
    "ties of every route",
    leaps(500, 1),
    balanced(3),
    499,
    "1 from the root, 1 signatures",
  )
  check_ties(
    "4,000 tied signatures",
    ladder(4000),
    absolute,
    3999,
    "1 from the root, 4000 signatures",
  )
}

fn check_no_wanted_type() {
  rules = ladder(4)
  check_inferred("a million nodes", rules, balanced(19), "cost 0", "no ties")

  term = call("+", [call("abs", [leaf("x", 0)]), leaf("y", 1)])
  check_inferred(
    "131,072 ties",
    rules,
    balanced(17, term),
    "tie at 18 zeros, cost 131072 or 131072",
    "131072 from 18 zeros, 262144 signatures",
  )

  unknown = buried(call("sqrt", [balanced(17)]), leaf("y", 1), 4000)
  check_inferred("a deep mistake", rules, unknown, "refused at 4000 zeros", "no ties")

  zero: Expr<Int> = call("zero", [])
  check_inferred(
    "a million nodes of four tied types",
    zeros(4),
    balanced(19, zero),
    "tie at the root, cost 0 or 0",
    "1 from the root, 4 signatures",
  )

  check_inferred(
    "300,000 tied types",
    zeros(300_000),
    balanced(1, zero),
    "tie at the root, cost 0 or 0",
    "1 from the root, 300000 signatures",
  )
}
