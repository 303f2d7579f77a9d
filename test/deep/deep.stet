// Asks all five questions about deep expressions, with no limit passed, and prints each answer.
// test/small_stack.sh runs this on a host's thread with 2 MiB of stack, as JavaScript and as Wasm.

import coerce { Conversion, Expr, Outcome, Place, Rules, Signature, call, leaf, max_levels }

// Summaries of what resolve and infer, the two lists of ties, and costs give.
data Answers { outcome: Text, places: Text, costs: Text }

const too_deep = Answers { outcome: "too deep", places: "too deep", costs: "too deep" }

fn summary<T: Key + Copy + Owned + Shown>(outcome: Outcome<T>) -> Text {
  match outcome {
    :typed(tree) => printed("{tree}", "cost {tree.cost()}")
    :ambiguous(tie) =>
      printed("{tie}", "tie at {shown(tie.path)}, cost {tie.first.cost()} or {tie.second.cost()}")
    :untypable(problem) => printed("{problem}", "refused at {shown(problem.path)}")
  }
}

fn tally<T: Key + Copy + Owned + Shown>(places: List<Place<T>>) -> Text {
  printed("{places}", "{places.map(place => shown(place.path)).join(", ")}")
}

// Other tests check the printed text. Here it's only used so that a build can't leave it out.
fn printed(text: Str, brief: Str) -> Text {
  if text.is_empty() { "nothing was printed" } else { brief }
}

fn shown(path: [Size]) -> Text {
  if path.all(at => at == 0) { "{path.size} zeros" } else { "{path}" }
}

fn check_answer(question: Str, expected: Str, ask: fn() -> Text fails TooDeep) {
  answer = ask() catch _ { "too deep" }
  if answer != expected { panic("{question} gave `{answer}`, and not `{expected}`") }
}

fn check<T: Key + Copy + Owned + Shown>(
  name: Str,
  rules: Rules<T>,
  expr: Expr<T>,
  wanted: T,
  expected: Answers,
) {
  check_answer("resolve of {name}", expected.outcome, () => summary(rules.resolve(expr, wanted)))
  check_answer("infer of {name}", expected.outcome, () => summary(rules.infer(expr)))
  check_answer("ties of {name}", expected.places, () => tally(rules.ties(expr, wanted)))
  check_answer("infer_ties of {name}", expected.places, () => tally(rules.infer_ties(expr)))
  check_answer("costs of {name}", expected.costs, () => "{rules.costs(expr).values()}")
}

fn check_sums<T: Key + Copy + Owned + Shown>(named: fn(Str) -> T) {
  whole = named("whole")
  decimal = named("decimal")
  rules = Rules<T>.new(
    [
      Signature { operator: "+", parameters: [decimal, decimal], returns: decimal },
      Signature { operator: "neg", parameters: [whole], returns: whole },
      Signature { operator: "neg", parameters: [decimal], returns: decimal },
    ],
    [Conversion { from: whole, to: decimal, cost: 1 }],
  ) catch e {
    panic("{e}")
  }

  x = leaf("x", decimal)
  for terms in [512, max_levels, max_levels + 1, 2000, 4000, 5000, 100_000] {
    typed = Answers { outcome: "cost 0", places: "", costs: "[0]" }
    expected = if terms <= max_levels { typed } else { too_deep }
    check("a sum of {terms}", rules, added(copy x, x, terms - 1), decimal, expected)
  }

  tied = added(call("neg", [leaf("qty", whole)]), x, 509)
  tie = Answers { outcome: "tie at 509 zeros, cost 1 or 1", places: "509 zeros", costs: "[1]" }
  check("a tie under 509 additions", rules, tied, decimal, tie)
}

fn added<T: Key + Copy + Owned>(take first: Expr<T>, term: Expr<T>, times: Int) -> Expr<T> {
  var sum = first
  for _ in 0..times { sum = call("+", [sum, term]) }
  sum
}

fn as_text(name: Str) -> Text { name }
fn as_pair(name: Str) -> (Text, Text) { (name, "metre") }

// host.c calls this.
export fn check_all() {
  check_sums(as_text)
  check_sums(as_pair)
}

test "a long sum is answered or too deep, with texts as types" { check_sums(as_text) }
test "a long sum is answered or too deep, with pairs of texts" { check_sums(as_pair) }
