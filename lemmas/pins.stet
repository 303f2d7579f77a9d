// Why every typing gives each pinned call exactly its pinned signature.

part of coerce

proof fn typings_obey_pins<T: Key + Copy + Owned>(rules: Rules<T>, expr: Expr<T>, target: T) {
  claim every tree: Typed<T> {
    if rules.is_typing(tree, expr, target) { tree.obeys_pins(expr) }
  } by {
    prove every path: List<Size> {
      if expr.pin_at(path) is some(pin) {
        tree.signature_at(path) is some(used) and pin.names(used)
      }
    } by {
      pin_is_obeyed(rules, tree, expr, target, path)
    }
  }
}

proof fn pin_is_obeyed<T: Key + Copy + Owned>(
  rules: Rules<T>,
  tree: Typed<T>,
  expr: Expr<T>,
  target: T,
  path: [Size],
) {
  require rules.is_typing(tree, expr, target)
  claim if expr.pin_at(path) is some(pin) {
    tree.signature_at(path) is some(used) and pin.names(used)
  }

  if tree is :convert(conversion, inner) {
    pin_is_obeyed(rules, inner, expr, conversion.from, path)
  }

  if tree is :call(signature, arguments) and path.first() is some(at) and at < arguments.size {
    pin_is_obeyed(rules, arguments[at], expr.arguments()[at], signature.parameters[at], path[1..])
  }
}
