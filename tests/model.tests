// Compares the package with a model that lists every typing of an expression, on random languages.
// The model uses the package's data types, but calls none of its functions.

import coerce { Ambiguity, Conversion, Expr, Outcome, Pin, Place, Reason, Rules, Signature, Typed }
import random

type Language { signatures: List<Signature<Int>>, conversions: List<Conversion<Int>> }

// `visited` has the types that the top node's value has had, ending with the one that it has now.
type Typing { tree: Typed<Int>, returns: Int, cost: Int, rank: Int, visited: List<Int> }

// Leaves out only the typings that convert a value back to a type that it has had, which can't be
// the best unless the language has a free loop. Declarations that differ only in rank count once,
// at the lowest.
fn Language.typings(self, expr: Expr<Int>) -> List<Typing> {
  var all: List<Typing> = match expr.node {
    :leaf(label, own) => [
      Typing { tree: :leaf(label, own), returns: own, cost: 0, rank: 0, visited: [own] },
    ]
    :call(operator, arguments) => @call_typings(operator, arguments.map(each => @typings(each)))
      .filter(
        typing => expr.pin is none or typing.tree is :call(used, _) and expr.pin == pin_to(used)
      )
  }

  var at = 0
  while at < all.size {
    inner = copy all[at]
    at += 1
    for conversion in @conversions {
      if conversion.from != inner.returns or inner.visited.has(conversion.to) { continue }
      if @conversions.any(each => conversion_replaces(each, conversion)) { continue }
      if conversion.is_lossy and not expr.allows_loss { continue }
      all.push(Typing {
        tree: :convert(conversion, inner.tree),
        returns: conversion.to,
        cost: inner.cost + conversion.cost,
        rank: inner.rank + conversion.rank,
        visited: inner.visited + [conversion.to],
      })
    }
  }

  all
}

fn Language.call_typings(self, operator: Str, arguments: [List<Typing>]) -> List<Typing> {
  var all = List<Typing>()
  for signature in @signatures {
    if signature.operator != operator or signature.parameters.size != arguments.size { continue }
    if @signatures.any(each => signature_replaces(each, signature)) { continue }

    var rows: List<List<Typing>> = [[]]
    for at, choices in arguments {
      fitting = choices.filter(choice => choice.returns == signature.parameters[at])
      rows = rows.flat_map(row => fitting.map(choice => row + [choice]))
    }

    for row in rows {
      all.push(Typing {
        tree: :call(signature, row.map(argument => argument.tree)),
        returns: signature.returns,
        cost: row.sum(argument => argument.cost),
        rank: signature.rank + row.sum(argument => argument.rank),
        visited: [signature.returns],
      })
    }
  }

  all
}

fn pin_to(signature: Signature<Int>) -> Pin<Int> {
  Pin { parameters: signature.parameters, returns: signature.returns }
}

fn signature_replaces(lower: Signature<Int>, higher: Signature<Int>) -> Bool {
  lower.rank < higher.rank and Signature { ..lower, rank: higher.rank } == higher
}

fn conversion_replaces(lower: Conversion<Int>, higher: Conversion<Int>) -> Bool {
  lower.rank < higher.rank and Conversion { ..lower, rank: higher.rank } == higher
}

// The lowest cost of each type that the expression can be given.
fn Language.lowest_costs(self, expr: Expr<Int>) -> Map<Int, Int> {
  var lowest = Map<Int, Int>()
  for typing in @typings(expr).sorted_by(typing => typing.cost) {
    _ = lowest.get_or_insert(typing.returns, typing.cost)
  }

  lowest
}

// Whether the list has each type that the expression can be given, once, with the cheapest first.
fn Language.lists_types(self, types: [Int], expr: Expr<Int>) -> Bool {
  lowest = @lowest_costs(expr)
  types.sorted() == lowest.keys().sorted() and types.map(each => lowest[each]).is_sorted()
}

// Checks the reason that a subtree was blamed for, and says what kind it was.
fn Language.check_reason(self, reason: Reason<Int>, blamed: Expr<Int>, wanted: Int?) -> Str {
  if not @typings(blamed).is_empty() {
    expect reason is :not_wanted_type(missing, types)
      and missing == wanted
      and @lists_types(types, blamed)
    return "not the wanted type"
  }

  :call(operator, arguments) = blamed.node else panic("the model gave a leaf no typing")
  counts = @signatures.filter(each => each.operator == operator).map(each => each.parameters.size)
  if counts.is_empty() {
    expect reason == :unknown_operator
    "unknown operator"
  } else if not counts.has(arguments.size) {
    expect reason == :wrong_argument_count
    "wrong argument count"
  } else if blamed.pin is some(pin) {
    if not @signatures.any(each => each.operator == operator and pin_to(each) == pin) {
      expect reason == :undeclared_pin(pin)
      return "undeclared pin"
    }

    :pin_does_not_fit(given, choices) = reason else panic("the pin doesn't fit, but got {reason}")
    expect given == pin and choices.size == arguments.size
    for at, types in choices { expect @lists_types(types, arguments[at]) }
    "pin doesn't fit"
  } else {
    :no_signature_fits(choices) = reason else panic("only the types are wrong, but got {reason}")
    expect choices.size == arguments.size
    for at, types in choices { expect @lists_types(types, arguments[at]) }
    "no signature fits"
  }
}

// The conversions that add nothing to a loop's total cost or its total rank.
fn Language.free_steps(self) -> List<Conversion<Int>> {
  @conversions.filter(each => Int(each.cost) + each.rank == 0 and each.from != each.to)
}

fn Language.has_free_loop(self) -> Bool {
  free = @free_steps()

  // A walk with more steps than there are types has to go around a loop.
  var ends = List.filled_by(type_count, n => n)
  for _ in 0..type_count {
    ends = free.filter(step => ends.has(step.from)).map(step => step.to)
  }

  not ends.is_empty()
}

// Whether each type converts to the next with no cost or rank, and the last to the first.
fn Language.is_free_loop(self, types: [Int]) -> Bool {
  steps = List.filled_by(types.size, at => (types[at], types[(at + 1) % types.size]))
  free = @free_steps().map(each => (each.from, each.to))
  types.size >= 2 and Set.of(types).size == types.size and steps.all(step => free.has(step))
}

type Subtree { path: List<Size>, expr: Expr<Int> }

// Lists them in reading order.
fn subtrees(expr: Expr<Int>, path: List<Size> = []) -> List<Subtree> {
  var all: List<Subtree> = [Subtree { path, expr }]
  if expr.node is :call(_, arguments) {
    for at, argument in arguments { all.append(subtrees(argument, path + [at])) }
  }

  all
}

// Whether the trees differ at the node that the path leads to, and nowhere outside its subtree.
fn differ_at(a: Typed<Int>, b: Typed<Int>, path: [Size]) -> Bool {
  match (a, b) {
    (:convert(one, below_a), :convert(other, below_b)) if one == other =>
      differ_at(below_a, below_b, path)
    (:call(one, below_a), :call(other, below_b)) if one == other => {
      [at, ..] = path else return false
      below_a[..at] == below_b[..at]
        and below_a[at + 1..] == below_b[at + 1..]
        and differ_at(below_a[at], below_b[at], path[1..])
    }
    else => path.is_empty() and a != b
  }
}

// The first node in reading order at which the typings have different signatures or conversions.
fn first_difference(a: Typed<Int>, b: Typed<Int>) -> List<Size>? {
  if a == b { return none }

  match (a, b) {
    (:convert(one, below_a), :convert(other, below_b)) if one == other =>
      first_difference(below_a, below_b)
    (:call(one, below_a), :call(other, below_b)) if one == other => {
      for at, argument in below_a {
        if first_difference(argument, below_b[at]) is some(path) { return [at] + path }
      }

      none
    }
    else => List<Size>()
  }
}

// What a typing does at one node.
type Choice { signature: Signature<Int>?, conversions: List<Conversion<Int>> }

// The typing's choice at each node, in reading order.
fn choices(tree: Typed<Int>) -> List<Choice> {
  match tree {
    :leaf(_, _) => [Choice { signature: none, conversions: [] }]
    :call(signature, arguments) =>
      [Choice { signature, conversions: [] }] + arguments.flat_map(argument => choices(argument))
    :convert(conversion, inner) => {
      var all = choices(inner)
      all[0].conversions.push(conversion)
      all
    }
  }
}

// The nodes where the best typings disagree, apart from those inside another.
fn Language.places(self, expr: Expr<Int>, best: [Typed<Int>]) -> List<Place<Int>> {
  rows = best.map(tree => choices(tree))
  var places = List<Place<Int>>()
  for at, node in subtrees(expr) {
    if rows.all(row => row[at] == rows[0][at]) { continue }
    if places.any(outer => node.path.first_items(outer.path.size) == outer.path) { continue }

    used = Set.of(rows.filter_map(row => row[at].signature)).keys()
    signatures = used.sorted_by(signature => @first_declared(signature))
    places.push(Place { path: node.path, subtree: node.expr, signatures })
  }

  places
}

fn Language.first_declared(self, signature: Signature<Int>) -> Int {
  @signatures.find_where(each => Signature { ..each, rank: signature.rank } == signature)
    else panic("{signature} isn't declared")
}

fn pin_at(edit expr: Expr<Int>, path: [Size], signature: Signature<Int>) {
  if path.is_empty() {
    expr.pin = pin_to(signature)
  } else if edit expr.node is :call(_, arguments) {
    pin_at(edit arguments[path[0]], path[1..], signature)
  }
}

const type_count = 4

// One operator is for no arguments or one, the next for two or three, and so on.
fn operator_for(argument_count: Int) -> Text { "op{argument_count / 2}" }

fn random_language(edit rng: random.Rng) -> Language {
  var language = Language { signatures: [], conversions: [] }
  for _ in 0..10 + rng.below(16) {
    arity = rng.below(4)
    parameters = List.filled_by(arity, _ => rng.below(type_count))
    language.signatures.push_unique(Signature {
      operator: operator_for(arity),
      parameters,
      returns: rng.below(type_count),
    })
  }

  for _ in 0..rng.below(9) {
    language.conversions.push_unique(Conversion {
      from: rng.below(type_count),
      to: rng.below(type_count),
      cost: u32(rng.below(3)),
      is_lossy: rng.below(4) == 0,
    })
  }

  language
}

// The number of typings grows exponentially, so the tree has only the given number of nodes.
fn random_expr(edit rng: random.Rng, size: Int) -> Expr<Int> {
  allows_loss = rng.below(2) == 0
  if size == 1 and rng.below(8) > 0 {
    return Expr { node: :leaf("x{rng.below(9)}", rng.below(type_count)), allows_loss }
  }

  var arguments = List<Expr<Int>>(), left = size - 1
  while left > 0 {
    share = 1 + rng.below(left)
    arguments.push(random_expr(edit rng, share))
    left -= share
  }

  operator = operator_for(if rng.below(20) == 0 { rng.below(5) } else { arguments.size })
  Expr { node: :call(operator, arguments), allows_loss }
}

// Gives some of the declarations a rank, and declares a few again with another.
fn Language.add_ranks(edit self, edit rng: random.Rng) {
  for edit signature in @signatures { signature.rank = u32(rng.below(4) / 2) }
  for edit conversion in @conversions { conversion.rank = u32(rng.below(4) / 2) }
  for _ in 0..rng.below(8) {
    if rng.choice(@signatures) is some(twin) {
      @signatures.push_unique(Signature { ..twin, rank: u32(rng.below(3)) })
    }

    if rng.choice(@conversions) is some(twin) {
      @conversions.push_unique(Conversion { ..twin, rank: u32(rng.below(3)) })
    }
  }
}

// Joins two or more types in a loop that costs nothing, and gives most of its steps a rank.
fn Language.add_aliases(edit self, edit rng: random.Rng) {
  var types = List.filled_by(type_count, n => n)
  rng.shuffle(edit types)
  count = 2 + rng.below(type_count - 1)
  for at in 0..count {
    @conversions.push_unique(Conversion {
      from: types[at],
      to: types[(at + 1) % count],
      cost: 0,
      is_lossy: rng.below(4) == 0,
      rank: u32(rng.below(3)),
    })
  }
}

// Pins some of the calls, mostly to a signature that's declared for their number of arguments.
fn Language.add_pins(self, edit rng: random.Rng, edit expr: Expr<Int>) {
  :call(operator, arguments) = edit expr.node else return
  for edit argument in arguments { @add_pins(edit rng, edit argument) }
  if rng.below(3) > 0 { return }

  is_wild = rng.below(6) == 0
  choices = @signatures.filter(
    each => is_wild or each.operator == operator and each.parameters.size == arguments.size
  )

  expr.pin = rng.choice(choices).map(signature => pin_to(signature))
}

fn place(path: [Size]) -> Str {
  if path.is_empty() { "at the root" } else { "inside" }
}

type Extras = plain | ranks | ranks_and_pins | aliases

fn outcome_of(rules: Rules<Int>, expr: Expr<Int>, wanted: Int?) -> Outcome<Int> {
  if wanted is some(named) { rules.resolve(expr, named) } else { rules.infer(expr) }
}

fn places_of(rules: Rules<Int>, expr: Expr<Int>, wanted: Int?) -> List<Place<Int>> {
  if wanted is some(named) { rules.ties(expr, named) } else { rules.infer_ties(expr) }
}

// Checks one random case, and says what kind it was.
fn check_case(seed: u16, extras: Extras, names_type: Bool) -> Text {
  var rng = random.new(u64(seed))
  var language = random_language(edit rng)

  // Aliases give each node many more typings to list.
  size = 1 + rng.below(if extras == :aliases { 3 } else { 6 })
  var expr = random_expr(edit rng, size)
  wanted: Int? = if names_type { rng.below(type_count) } else { none }
  if extras != :plain { language.add_ranks(edit rng) }
  if extras == :aliases { language.add_aliases(edit rng) }
  if extras == :ranks_and_pins { language.add_pins(edit rng, edit expr) }

  rules = Rules.new(language.signatures, language.conversions) catch refusal {
    expect language.has_free_loop() and language.is_free_loop(refusal.types)
    return "free loop"
  }

  expect not language.has_free_loop()

  lowest = language.lowest_costs(expr)
  expect rules.costs(expr) == lowest

  candidates = language.typings(expr).filter(typing => wanted is none or typing.returns == wanted)
  lowest_cost = candidates.map(typing => typing.cost).min()
  cheapest = candidates.filter(typing => typing.cost == lowest_cost)
  lowest_rank = cheapest.map(typing => typing.rank).min()
  best_typings = cheapest.filter(typing => typing.rank == lowest_rank)
  best = best_typings.map(typing => typing.tree)
  best_types = Set.of(best_typings.map(typing => typing.returns)).keys()

  places = places_of(rules, expr, wanted)
  expect places == language.places(expr, best)

  // Pinning a signature that's listed leaves just the best typings that used it.
  for listed in places {
    for signature in listed.signatures {
      var pinned = copy expr
      pin_at(edit pinned, listed.path, signature)
      expect outcome_of(rules, pinned, wanted) is :typed(tree)
          | :ambiguous(Ambiguity { first: tree, .. })
        and best.has(tree)
    }
  }

  // Unless several types tie, naming none gives just the answer that naming the best one does.
  outcome = outcome_of(rules, expr, wanted)
  if wanted is none and best_types.size <= 1 {
    expect outcome == rules.resolve(expr, best_types.first() else rng.below(type_count))
  }

  match outcome {
    :typed(tree) => {
      expect best == [tree] and tree.cost() == lowest_cost
      if cheapest.size > 1 { return "settled by rank" }
      if expr.node is :leaf(_, _) { "typed leaf" } else { "typed call" }
    }
    :ambiguous(found) => {
      expect best.has(found.first) and best.has(found.second)
      expect differ_at(found.first, found.second, found.path)
      expect subtrees(expr).has(Subtree { path: found.path, expr: found.subtree })

      // Paths sort in reading order, since a call's path is a prefix of its arguments' paths.
      ties = Set.of(best.filter_map(other => first_difference(best[0], other))).keys()
      expect ties.min() == found.path and places[0].path == found.path
      if best_types.size > 1 {
        types_shown = best_typings
          .filter(typing => typing.tree == found.first or typing.tree == found.second)
          .map(typing => typing.returns)
        expect Set.of(types_shown).size == 2
        return "several types tie"
      }

      "{if ties.size == 1 { "one tie" } else { "first of several ties" }}, {place(found.path)}"
    }
    :untypable(found) => {
      hopeless = subtrees(expr).filter(each => language.typings(each.expr).is_empty())
      smallest = hopeless.min_by(each => subtrees(each.expr).size) else Subtree { path: [], expr }
      expect cheapest.is_empty()
      expect Subtree { path: found.path, expr: found.subtree } == smallest
      expect (found.reason is :not_wanted_type(_, _)) == hopeless.is_empty()
      "{language.check_reason(found.reason, found.subtree, wanted)}, {place(found.path)}"
    }
  }
}

// Counts the cases of each kind.
fn check_cases(count: u16, extras: Extras, names_type: Bool = true) -> Map<Text, Int> {
  var kinds = Map<Text, Int>()
  for seed in 0..count { kinds.increment(check_case(seed, extras, names_type)) }
  kinds
}

test "it agrees with a list of every typing" (seed: u16, extras: Extras) {
  _ = check_case(seed, extras, names_type: each(true, false))
}

test "it agrees on a fixed run of cases, which has every kind of outcome" {
  set_time_limit(120s)
  kinds = check_cases(10_000, :plain)
  expect kinds.size == 14 and kinds.all((_, count) => count >= 50)
}

test "it agrees on a fixed run of cases with ranks" {
  set_time_limit(120s)
  kinds = check_cases(10_000, :ranks)
  expect kinds.size == 15 and kinds.all((_, count) => count >= 10)
}

test "it agrees on a fixed run of cases with ranks and pins" {
  set_time_limit(120s)
  kinds = check_cases(30_000, :ranks_and_pins)
  expect kinds.size == 19 and kinds.all((_, count) => count >= 10)
}

// No refusal is for the wanted type, and there's a new kind of tie, so there are as many kinds.
test "it agrees on a fixed run of cases with no wanted type" {
  set_time_limit(120s)
  kinds = check_cases(10_000, :plain, names_type: false)
  expect kinds.size == 14 and kinds.all((_, count) => count >= 10)
}

test "it agrees on a fixed run of cases with ranks and pins, and no wanted type" {
  set_time_limit(120s)
  kinds = check_cases(60_000, :ranks_and_pins, names_type: false)
  expect kinds.size == 19 and kinds.all((_, count) => count >= 10)
}

test "it agrees on a fixed run of cases with aliases, few of which are refused" {
  set_time_limit(120s)
  kinds = check_cases(5000, :aliases, names_type: each(true, false))
  expect kinds.size >= 14 and kinds["free loop"] < 1000
}

// What a conversion may be declared with. The last two are declared twice.
const costs_and_ranks: List<List<(u32, u32)>> = [
  [],
  [(0, 0)],
  [(0, 1)],
  [(1, 0)],
  [(0, 1), (0, 0)],
  [(0, 1), (1, 0)],
]

test "each way to join three types is refused just if a loop has no cost and no rank" {
  pairs = [(0, 1), (1, 0), (1, 2), (2, 1), (0, 2), (2, 0)]
  for chosen in 0..costs_and_ranks.size.pow(pairs.size) {
    var language = Language { signatures: [], conversions: [] }, left = chosen
    for (from, to) in pairs {
      for (cost, rank) in costs_and_ranks[left % costs_and_ranks.size] {
        language.conversions.push(Conversion { from, to, cost, rank })
      }

      left /= costs_and_ranks.size
    }

    language.check_loops()
  }
}

// It's refused just if it has a free loop, and then a real one is named.
fn Language.check_loops(self) {
  _ = Rules<Int>.new([], @conversions) catch refusal {
    expect @is_free_loop(refusal.types)
    return
  }

  expect not @has_free_loop()
}

test "each way to join four types for free is refused just if it loops, and a real loop is named" {
  for chosen in 0..1 << (type_count * type_count) {
    var language = Language { signatures: [], conversions: [] }
    for bit in 0..type_count * type_count {
      if (chosen >> bit) % 2 == 0 { continue }
      language.conversions.push(Conversion {
        from: bit / type_count,
        to: bit % type_count,
        cost: 0,
      })
    }

    language.check_loops()
  }
}
