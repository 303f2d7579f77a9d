// The pass up the tree, which works out the lowest cost of every type at every node.

part of coerce

// Mirrors an expression. A type that the node can't be given is missing from its costs.
type Priced<T: Key + Copy + Owned> { costs: Map<T, Int>, arguments: List<Priced<T>> }

fn Rules.price(self, expr: Expr<T>) -> Priced<T> fails TooDeep {
  max_depth max_levels
  claim if succeeds { result.mirrors(expr) }

  var costs = Map<T, Int>(), arguments = List<Priced<T>>()
  match expr.node {
    :leaf(_, own_type) => costs[own_type] = 0
    :call(operator, written) => {
      for at, argument in written {
        invariant arguments.size == at
        invariant every done in 0..at { arguments[done].mirrors(written[done]) }

        arguments.push(@price(argument))
      }

      costs = call_costs(@signatures_of(operator), arguments)
    }
  }

  @add_conversions(edit costs, expr.allows_loss)
  Priced { costs, arguments }
}

// The lowest cost of each type that a call can return, before its result is converted.
fn call_costs<T: Key + Copy + Owned>(
  signatures: [Signature<T>],
  arguments: [Priced<T>],
) -> Map<T, Int> {
  var costs = Map<T, Int>()
  for signature in signatures {
    cost = arguments_cost(signature.parameters, arguments) else continue
    if improves(costs, signature.returns, cost) { costs[signature.returns] = cost }
  }

  costs
}

// The lowest cost of giving each argument its parameter's type, or none if that can't be done.
fn arguments_cost<T: Key + Copy + Owned>(parameters: [T], arguments: [Priced<T>]) -> Int? {
  if parameters.size != arguments.size { return none }

  var total = 0
  for at, parameter in parameters { total += try arguments[at].costs.get(parameter) }
  total
}

// A type whose conversions haven't been followed since it was reached at this cost.
type Reached<T: Key + Copy + Owned> { source: T, cost: Int }

// Follows chains of conversions from the types in `costs`, by Dijkstra's algorithm.
fn Rules.add_conversions(self, edit costs: Map<T, Int>, allows_loss: Bool) {
  var waiting = Heap<Reached<T>>()
  for source, cost in costs { waiting.push(Reached { source, cost }, is_cheaper) }

  while waiting.pop(is_cheaper) is some(reached) {
    // The type has been reached more cheaply since this entry was added.
    if costs.get(reached.source) != reached.cost { continue }

    for conversion in @conversions_from(reached.source) {
      cost = reached.cost + conversion.cost
      if conversion.is_allowed(allows_loss) and improves(costs, conversion.to, cost) {
        costs[conversion.to] = cost
        waiting.push(Reached { source: conversion.to, cost }, is_cheaper)
      }
    }
  }
}

fn Conversion.is_allowed(self, allows_loss: Bool) -> Bool { allows_loss or not @is_lossy }

fn improves<T: Key + Copy + Owned>(costs: Map<T, Int>, target: T, cost: Int) -> Bool {
  known = costs.get(target) else return true
  cost < known
}

fn is_cheaper<T: Key + Copy + Owned>(a: Reached<T>, b: Reached<T>) -> Bool { a.cost < b.cost }

spec fn Priced.mirrors(self, expr: Expr<T>) -> Bool {
  @arguments.size == expr.arguments().size
    and every at in 0..@arguments.size { @arguments[at].mirrors(expr.arguments()[at]) }
}
