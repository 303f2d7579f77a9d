// Finds the part of an expression that can't be typed, and says why.

part of coerce

// `path` leads from the root to the subtree, by the position of an argument at each level.
pub data Untypable<T: Key + Copy + Owned> { path: List<Size>, subtree: Expr<T>, reason: Reason<T> }

// Each list of types has all that a node can be given, with the cheapest first.
pub type Reason<T: Key + Copy + Owned> =
  | unknown_operator
  | wrong_argument_count
  | no_signature_fits(List<List<T>>)  // There's a list for each argument.
  | not_wanted_type(T, List<T>)       // The whole expression has some types, but not this one.

Untypable<T: Key + Copy + Owned + Shown> is Shown {
  fn text(self) -> Text {
    why = match @reason {
      :unknown_operator => "its operator is unknown"
      :wrong_argument_count =>
        "no signature takes {@subtree.arguments().size.with_noun("argument", "arguments")}"
      :no_signature_fits(choices) =>
        "no signature takes ({choices.map(types => listed(types, " or ")).join(", ")})"
      :not_wanted_type(wanted, types) => "it can be {listed(types, " or ")}, but not {wanted}"
    }

    "can't type {@subtree}: {why}"
  }
}

fn listed<T: Shown>(types: [T], separator: Str) -> Text {
  types.map(each_type => "{each_type}").join(separator)
}

// Explains why the expression can't be given the wanted type.
fn Rules.explain(self, expr: Expr<T>, priced: Priced<T>, wanted: T) -> Untypable<T> {
  culprit = priced.survey().smallest else return Untypable {
    path: [],
    subtree: expr,
    reason: :not_wanted_type(wanted, priced.types()),
  }

  path = culprit.path_up.reversed()
  subtree = expr.at(path)
  :call(operator, _) = subtree.node else panic("a leaf always has its own type")
  reason = @why_no_signature_fits(operator, priced.at(path).arguments)
  Untypable { path, subtree, reason }
}

fn Rules.why_no_signature_fits(self, operator: Str, arguments: [Priced<T>]) -> Reason<T> {
  signatures = @signatures_of(operator)
  if signatures.is_empty() {
    :unknown_operator
  } else if signatures.all(signature => signature.parameters.size != arguments.size) {
    :wrong_argument_count
  } else {
    :no_signature_fits(arguments.map(argument => argument.types()))
  }
}

// A tree's number of nodes, and its smallest subtree that has no type at all.
type Survey { size: Int, smallest: Culprit? }

// The path is built on the way up, so it begins at the subtree.
type Culprit { size: Int, path_up: List<Size> }

// If several subtrees are equally small, this finds the leftmost.
fn Priced.survey(self) -> Survey {
  var size = 1, smallest: Culprit? = none
  for at, argument in @arguments {
    var below = argument.survey()
    size += below.size
    var culprit = below.smallest.take() else continue
    if smallest is some(best) and best.size <= culprit.size { continue }
    culprit.path_up.push(at)
    smallest = culprit
  }

  if smallest is none and @costs.is_empty() { smallest = Culprit { size, path_up: [] } }
  Survey { size, smallest }
}

fn Priced.at(self, path: [Size]) -> read Priced<T> {
  [position, ..] = path else return self
  @arguments[position].at(path[1..])
}

fn Priced.types(self) -> List<T> {
  @costs.entry_list().sorted_by(entry => entry.value).map(entry => entry.key)
}
