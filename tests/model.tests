// A slow model of the package, which lists every typing of an expression. It uses the package's
// data types, but calls none of its functions. tests/against_model.tests compares the two.

import coerce { Conversion, Expr, Pin, Place, Signature, Typed }

pub const type_count = 4

// A language's declarations. Its types are the numbers below `type_count`.
pub data Model { signatures: List<Signature<Int>>, conversions: List<Conversion<Int>> }

// `visited` has the types that the top node's value has had, ending with the one that it has now.
pub data Typing { tree: Typed<Int>, returns: Int, cost: Int, rank: Int, visited: List<Int> }

// Leaves out only the typings that convert a value back to a type that it has had, which can't be
// the best unless the language has a free loop. Declarations that differ only in rank count once,
// at the lowest.
pub fn Model.typings(self, expr: Expr<Int>) -> List<Typing> {
  var all: List<Typing> = match expr.node {
    :leaf(label, own) => [
      Typing { tree: :leaf(label, own), returns: own, cost: 0, rank: 0, visited: [own] },
    ]
    :call(operator, arguments) => @call_typings(operator, arguments.map(each => @typings(each)))
      .filter(
        typing => expr.pin is none or typing.tree is :call(used, _) and expr.pin == pin_to(used)
      )
  }

  var at = 0
  while at < all.size {
    inner = copy all[at]
    at += 1
    for conversion in @conversions {
      if conversion.from != inner.returns or inner.visited.has(conversion.to) { continue }
      if @conversions.any(each => conversion_replaces(each, conversion)) { continue }
      if conversion.is_lossy and not expr.allows_loss { continue }
      all.push(Typing {
        tree: :convert(conversion, inner.tree),
        returns: conversion.to,
        cost: inner.cost + conversion.cost,
        rank: inner.rank + conversion.rank,
        visited: inner.visited + [conversion.to],
      })
    }
  }

  all
}

fn Model.call_typings(self, operator: Str, arguments: [List<Typing>]) -> List<Typing> {
  var all = List<Typing>()
  for signature in @signatures {
    if signature.operator != operator or signature.parameters.size != arguments.size { continue }
    if @signatures.any(each => signature_replaces(each, signature)) { continue }

    var rows: List<List<Typing>> = [[]]
    for at, choices in arguments {
      fitting = choices.filter(choice => choice.returns == signature.parameters[at])
      rows = rows.flat_map(row => fitting.map(choice => row + [choice]))
    }

    for row in rows {
      all.push(Typing {
        tree: :call(signature, row.map(argument => argument.tree)),
        returns: signature.returns,
        cost: row.sum(argument => argument.cost),
        rank: signature.rank + row.sum(argument => argument.rank),
        visited: [signature.returns],
      })
    }
  }

  all
}

pub fn pin_to(signature: Signature<Int>) -> Pin<Int> {
  Pin { parameters: signature.parameters, returns: signature.returns }
}

fn signature_replaces(lower: Signature<Int>, higher: Signature<Int>) -> Bool {
  lower.rank < higher.rank and Signature { ..lower, rank: higher.rank } == higher
}

fn conversion_replaces(lower: Conversion<Int>, higher: Conversion<Int>) -> Bool {
  lower.rank < higher.rank and Conversion { ..lower, rank: higher.rank } == higher
}

// The typings that have the lowest cost and, among those, the lowest rank.
pub data Best { typings: List<Typing>, cheapest_count: Int }

// With no wanted type, the typings of every type count.
pub fn Model.best(self, expr: Expr<Int>, wanted: Int?) -> Best {
  candidates = @typings(expr).filter(typing => wanted is none or typing.returns == wanted)
  lowest_cost = candidates.map(typing => typing.cost).min()
  cheapest = candidates.filter(typing => typing.cost == lowest_cost)
  lowest_rank = cheapest.map(typing => typing.rank).min()
  typings = cheapest.filter(typing => typing.rank == lowest_rank)
  Best { typings, cheapest_count: cheapest.size }
}

pub fn Best.trees(self) -> List<Typed<Int>> { @typings.map(typing => typing.tree) }

pub fn Best.types(self) -> List<Int> { Set.of(@typings.map(typing => typing.returns)).keys() }

// The paths at which the others first differ from one of them.
pub fn Best.first_differences(self) -> List<List<Size>> {
  Set.of(@typings.filter_map(other => first_difference(@typings[0].tree, other.tree))).keys()
}

// The lowest cost of each type that the expression can be given.
pub fn Model.lowest_costs(self, expr: Expr<Int>) -> Map<Int, Int> {
  var lowest = Map<Int, Int>()
  for typing in @typings(expr).sorted_by(typing => typing.cost) {
    _ = lowest.get_or_insert(typing.returns, typing.cost)
  }

  lowest
}

// Whether the list has each type that the expression can be given, once, with the cheapest first.
pub fn Model.lists_types(self, types: [Int], expr: Expr<Int>) -> Bool {
  lowest = @lowest_costs(expr)
  types.sorted() == lowest.keys().sorted() and types.map(each => lowest[each]).is_sorted()
}

// The conversions that add nothing to a loop's total cost or its total rank.
fn Model.free_steps(self) -> List<Conversion<Int>> {
  @conversions.filter(each => Int(each.cost) + each.rank == 0 and each.from != each.to)
}

pub fn Model.has_free_loop(self) -> Bool {
  free = @free_steps()

  // A walk with more steps than there are types has to go around a loop.
  var ends = List.filled_by(type_count, n => n)
  for _ in 0..type_count {
    ends = free.filter(step => ends.has(step.from)).map(step => step.to)
  }

  not ends.is_empty()
}

// Whether each type converts to the next with no cost or rank, and the last to the first.
pub fn Model.is_free_loop(self, types: [Int]) -> Bool {
  steps = List.filled_by(types.size, at => (types[at], types[(at + 1) % types.size]))
  free = @free_steps().map(each => (each.from, each.to))
  types.size >= 2 and Set.of(types).size == types.size and steps.all(step => free.has(step))
}

pub data Subtree { path: List<Size>, expr: Expr<Int> }

// Lists them in reading order.
pub fn subtrees(expr: Expr<Int>, path: List<Size> = []) -> List<Subtree> {
  var all: List<Subtree> = [Subtree { path, expr }]
  if expr.node is :call(_, arguments) {
    for at, argument in arguments { all.append(subtrees(argument, path + [at])) }
  }

  all
}

// Whether the trees differ at the node that the path leads to, and nowhere outside its subtree.
pub fn differ_at(a: Typed<Int>, b: Typed<Int>, path: [Size]) -> Bool {
  match (a, b) {
    (:convert(one, below_a), :convert(other, below_b)) if one == other =>
      differ_at(below_a, below_b, path)
    (:call(one, below_a), :call(other, below_b)) if one == other => {
      [at, ..] = path else return false
      below_a[..at] == below_b[..at]
        and below_a[at + 1..] == below_b[at + 1..]
        and differ_at(below_a[at], below_b[at], path[1..])
    }
    else => path.is_empty() and a != b
  }
}

// The first node in reading order at which the typings have different signatures or conversions.
fn first_difference(a: Typed<Int>, b: Typed<Int>) -> List<Size>? {
  if a == b { return none }

  match (a, b) {
    (:convert(one, below_a), :convert(other, below_b)) if one == other =>
      first_difference(below_a, below_b)
    (:call(one, below_a), :call(other, below_b)) if one == other => {
      for at, argument in below_a {
        if first_difference(argument, below_b[at]) is some(path) { return [at] + path }
      }

      none
    }
    else => List<Size>()
  }
}

// What a typing does at one node.
type Choice { signature: Signature<Int>?, conversions: List<Conversion<Int>> }

// The typing's choice at each node, in reading order.
fn choices(tree: Typed<Int>) -> List<Choice> {
  match tree {
    :leaf(_, _) => [Choice { signature: none, conversions: [] }]
    :call(signature, arguments) =>
      [Choice { signature, conversions: [] }] + arguments.flat_map(argument => choices(argument))
    :convert(conversion, inner) => {
      var all = choices(inner)
      all[0].conversions.push(conversion)
      all
    }
  }
}

// The nodes where the best typings disagree, apart from those inside another.
pub fn Model.places(self, expr: Expr<Int>, best: Best) -> List<Place<Int>> {
  rows = best.typings.map(typing => choices(typing.tree))
  var places = List<Place<Int>>()
  for at, node in subtrees(expr) {
    if rows.all(row => row[at] == rows[0][at]) { continue }
    if places.any(outer => node.path.first_items(outer.path.size) == outer.path) { continue }

    used = Set.of(rows.filter_map(row => row[at].signature)).keys()
    signatures = used.sorted_by(signature => @first_declared(signature))
    places.push(Place { path: node.path, subtree: node.expr, signatures })
  }

  places
}

fn Model.first_declared(self, signature: Signature<Int>) -> Int {
  @signatures.find_where(each => Signature { ..each, rank: signature.rank } == signature)
    else panic("{signature} isn't declared")
}
