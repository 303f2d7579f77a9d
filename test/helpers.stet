// Builds deep expressions, and sums up answers that are too long to compare whole.

import coerce { Expr, Outcome, Place, call }

// README.md says that a native program and its tasks can pass this limit on levels.
pub const native_limit = 4096

// Adds the term to the expression this many times, nested to the left.
pub fn buried<T: Key + Copy + Owned>(take bottom: Expr<T>, term: Expr<T>, times: Int) -> Expr<T> {
  var sum = bottom
  for _ in 0..times { sum = call("+", [sum, term]) }
  sum
}

pub data WrongAnswer { question: Text, answer: Text, expected: Text }

// The expected answer may be "too deep".
pub fn check_answer(question: Str, expected: Str, ask: fn() -> Text fails TooDeep) {
  answer = ask() catch _ { "too deep" }
  if answer != expected { fail WrongAnswer { question, answer, expected } }
}

pub fn summary<T: Key + Copy + Owned + Shown>(outcome: Outcome<T>) -> Text {
  match outcome {
    :typed(tree) => printed("{tree}", "cost {tree.cost()}")
    :ambiguous(tie) => printed(
      "{tie}",
      "tie at {brief_path(tie.path)}, cost {tie.first.cost()} or {tie.second.cost()}",
    )
    :untypable(problem) => printed("{problem}", "refused at {brief_path(problem.path)}")
  }
}

// The number of places, where the first one is, and the number of signatures in them all.
pub fn tally<T: Key + Copy + Owned + Shown>(places: List<Place<T>>) -> Text {
  first = places.first() else return "no ties"
  signatures = places.sum(place => place.signatures.size)
  printed("{places}", "{places.size} from {brief_path(first.path)}, {signatures} signatures")
}

pub fn brief_path(path: [Size]) -> Text {
  if path.is_empty() {
    "the root"
  } else if path.all(at => at == 0) {
    "{path.size} zeros"
  } else {
    "{path}"
  }
}

// Printing has to fit the stack and the time too. Other tests check the text, and here it's only
// used so that a build can't leave it out.
fn printed(text: Str, brief: Str) -> Text {
  if text.is_empty() { "nothing was printed" } else { brief }
}
