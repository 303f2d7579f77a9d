// Why looking for a second step at each node of one best typing finds the first tie in reading
// order, or shows that there's none.

part of coerce

spec fn Rules.is_alone(self, tree: Typed<T>, expr: Expr<T>, priced: Priced<T>, target: T) -> Bool {
  every other: Typed<T> {
    if @attains(other, expr, priced, target) { other == tree }
  }
}

// If a tree's top is the only best step, and its parts have no rivals, then it has none.
proof fn same_parts<T: Key + Copy + Owned>(
  rules: Rules<T>,
  priced: Priced<T>,
  tree: Typed<T>,
  other: Typed<T>,
  expr: Expr<T>,
  target: T,
) {
  require rules.is_priced(priced, expr), rules.attains(tree, expr, priced, target)
  require rules.attains(other, expr, priced, target)
  require every step: Step<T> {
    if rules.is_best_step(step, expr, priced, target) { step == tree.top() }
  }

  require if tree is :convert(conversion, inner) {
    rules.is_alone(inner, expr, priced, conversion.from)
  }

  require if tree is :call(signature, arguments) {
    every at in 0..arguments.size {
      rules.is_alone(
        arguments[at],
        expr.arguments()[at],
        priced.arguments[at],
        signature.parameters[at],
      )
    }
  }

  claim other == tree

  parts_attain(rules, priced, other, expr, target)
}

// Whether all best typings are the same as the tree, up to the node that the path leads to.
spec fn Rules.is_settled_before(
  self,
  tree: Typed<T>,
  expr: Expr<T>,
  priced: Priced<T>,
  target: T,
  path: [Size],
) -> Bool {
  every other: Typed<T> {
    if @attains(other, expr, priced, target) { tree.agrees_before(other, path) }
  }
}

// If a tree's top is the only best step, its first tie is the first one in its parts.
proof fn settled_at_top<T: Key + Copy + Owned>(
  rules: Rules<T>,
  priced: Priced<T>,
  tree: Typed<T>,
  expr: Expr<T>,
  target: T,
  path: [Size],
) {
  require rules.is_priced(priced, expr), rules.attains(tree, expr, priced, target)
  require every step: Step<T> {
    if rules.is_best_step(step, expr, priced, target) { step == tree.top() }
  }

  require match tree {
    :leaf(_, _) => false
    :call(signature, arguments) => path.first() is some(at)
      and at < arguments.size
      and rules.is_settled_before(
        arguments[at],
        expr.arguments()[at],
        priced.arguments[at],
        signature.parameters[at],
        path[1..],
      )
      and every done in 0..at {
        rules.is_alone(
          arguments[done],
          expr.arguments()[done],
          priced.arguments[done],
          signature.parameters[done],
        )
      }
    :convert(conversion, inner) =>
      rules.is_settled_before(inner, expr, priced, conversion.from, path)
  }

  claim rules.is_settled_before(tree, expr, priced, target, path)

  prove every other: Typed<T> {
    if rules.attains(other, expr, priced, target) { tree.agrees_before(other, path) }
  } by {
    parts_attain(rules, priced, other, expr, target)
  }
}

spec fn Expr.has_path(self, path: [Size]) -> Bool {
  at = path.first() else return true
  @node is :call(_, arguments) and at < arguments.size and arguments[at].has_path(path[1..])
}

// Pushing a position on a path that goes up puts it at the front of the path that goes down.
proof fn path_grows(path_up: [Size], at: Size) {
  claim (path_up + [at]).reversed().first() == at
  claim (path_up + [at]).reversed()[1..] == path_up.reversed()
}
