// Finds the part of an expression that can't be typed, and says why.

part of coerce

// `path` leads from the root to the subtree, by the position of an argument at each level.
pub data Untypable<T: Key + Copy + Owned> { path: List<Size>, subtree: Expr<T>, reason: Reason<T> }

// Each list of types has all that a node can be given, with the cheapest first.
pub type Reason<T: Key + Copy + Owned> =
  | unknown_operator
  | wrong_argument_count
  | no_signature_fits(List<List<T>>)  // There's a list for each argument.
  | not_wanted_type(T, List<T>)       // The whole expression has some types, but not this one.
  | undeclared_pin(Pin<T>)
  | pin_does_not_fit(Pin<T>, List<List<T>>)  // There's a list for each argument.

// Explains why the expression can't be given the wanted type.
fn Rules.explain(self, expr: Expr<T>, priced: Priced<T>, wanted: T) -> Untypable<T> {
  proved require @is_priced(priced, expr)
  claim @blames_smallest(result, expr) and @is_reason(result.reason, result.subtree, wanted)
  claim expr.leads_to(result.path, result.subtree)
  claim @is_clear_left_of(expr, result.path, result.subtree.node_count())

  proof types_are_listed(self, priced, expr)
  @blame(expr, priced)
    else Untypable { path: [], subtree: expr, reason: :not_wanted_type(wanted, priced.types()) }
}

// Explains why the expression can have no type at all, or returns none if it can have one.
fn Rules.blame(self, expr: Expr<T>, priced: Priced<T>) -> Untypable<T>? {
  proved require @is_priced(priced, expr)
  claim if result is some(found) {
    found.reason is not :not_wanted_type(_, _) and @blames_smallest(found, expr)
  }

  claim if result is some(found) {
    (every wanted: T { @is_reason(found.reason, found.subtree, wanted) })
      and expr.leads_to(found.path, found.subtree)
      and @is_clear_left_of(expr, found.path, found.subtree.node_count())
  }

  claim if result is none { @none_smaller(none, expr) }

  culprit = try @survey(expr, priced).smallest
  :call(operator, _) = culprit.expr.node else panic("a leaf always has its own type")
  proof arguments_types_are_listed(self, culprit.priced, culprit.expr)
  reason = @why_no_signature_fits(culprit.expr, operator, culprit.priced.arguments)
  Untypable { path: culprit.path_up.reversed(), subtree: culprit.expr, reason }
}

fn Rules.why_no_signature_fits(
  self,
  expr: Expr<T>,
  operator: Str,
  arguments: [Priced<T>],
) -> Reason<T> {
  signatures = @signatures_of(operator)
  if signatures.is_empty() { return :unknown_operator }
  if signatures.all(signature => signature.parameters.size != arguments.size) {
    return :wrong_argument_count
  }

  choices = arguments.map(argument => argument.types())
  pin = expr.pin else return :no_signature_fits(choices)
  if signatures.any(signature => expr.admits(signature)) {
    :pin_does_not_fit(pin, choices)
  } else {
    :undeclared_pin(pin)
  }
}

// A tree's number of nodes, and its smallest subtree that has no type at all.
type Survey<T: Key + Copy + Owned> { size: Int, smallest: Culprit<T>? }

// The path is built on the way up, so it begins at the subtree.
type Culprit<T: Key + Copy + Owned> {
  expr: read Expr<T>,
  priced: read Priced<T>,
  size: Int,
  path_up: List<Size>,
}

// If several subtrees are equally small, this finds the leftmost.
fn Rules.survey(self, expr: Expr<T>, priced: Priced<T>) -> Survey<T> {
  proved require @is_priced(priced, expr)
  claim result.size == expr.node_count() and result.size > 0
  claim if result.smallest is some(found) { @is_culprit(found, expr) and found.size <= result.size }
  claim if result.smallest is some(found) { @is_leftmost(found, expr) }
  claim @none_smaller(result.smallest, expr)

  var size = 1, smallest: Culprit<T>? = none
  for at, argument in expr.arguments() {
    invariant size == 1 + expr.arguments()[..at].sum(done => done.node_count())
    invariant every done in 0..at { @none_smaller(smallest, expr.arguments()[done]) }

    var below = @survey(argument, priced.arguments[at])
    size = add(size, below.size)
    var culprit = below.smallest.take() else continue
    if smallest is some(best) and best.size <= culprit.size { continue }
    culprit.path_up.push(at)
    smallest = culprit
  }

  proof typable_if_priced(self, priced, expr)
  if smallest is none and priced.scores.is_empty() {
    smallest = Culprit { expr, priced, size, path_up: [] }
  }

  Survey { size, smallest }
}

fn Priced.types(self) -> List<T> {
  claim are_by_cost(result, @scores)

  @scores.entry_list().sorted_by(entry => entry.value.0).map(entry => entry.key)
}
