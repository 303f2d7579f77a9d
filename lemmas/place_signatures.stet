// Why a place has exactly the signatures that the best typings use there.

part of coerce

// Whether the node has the same best signatures, whichever of the two types it's given.
spec fn Rules.have_same_uses(self, expr: Expr<T>, first: T, second: T) -> Bool {
  every path: List<Size> {
    every each: Signature<T> {
      @is_used(expr, first, path, each) == @is_used(expr, second, path, each)
    }
  }
}

// Whether each signature that's best for the source type is best for the target too.
spec fn Rules.feeds(self, expr: Expr<T>, source: T, target: T) -> Bool {
  every each: Signature<T> {
    if @is_used(expr, source, [], each) { @is_used(expr, target, [], each) }
  }
}

// Whether the set has the source of each best conversion to the type.
spec fn Rules.has_sources(
  self,
  sources: Set<T>,
  expr: Expr<T>,
  priced: Priced<T>,
  target: T,
) -> Bool {
  every each: Conversion<T> {
    if @is_best_step(:convert(each), expr, priced, target) { sources.has(each.from) }
  }
}

// Whether there's a list for each of the node's types, with only positions of types that feed it.
spec fn Rules.are_ways_in(self, ways_in: [List<Size>], expr: Expr<T>, priced: Priced<T>) -> Bool {
  ways_in.size == priced.scores.size and every to in 0..ways_in.size {
    every from in ways_in[to] {
      from < ways_in.size and @feeds(expr, priced.scores.key_at(from), priced.scores.key_at(to))
    }
  }
}

// Whether the conversion is in those lists, if it's a best one.
spec fn Rules.has_way_in(
  self,
  ways_in: [List<Size>],
  expr: Expr<T>,
  priced: Priced<T>,
  conversion: Conversion<T>,
) -> Bool {
  not @is_best_step(:convert(conversion), expr, priced, conversion.to)
    or priced.scores.position(conversion.from) is some(from)
      and priced.scores.position(conversion.to) is some(to)
      and to < ways_in.size
      and ways_in[to].has(from)
}

spec fn Rules.is_best_call(
  self,
  signature: Signature<T>,
  expr: Expr<T>,
  priced: Priced<T>,
  sources: Set<T>,
) -> Bool {
  sources.has(signature.returns)
    and @is_best_step(:call(signature), expr, priced, signature.returns)
}

proof fn typing_uses<T: Key + Copy + Owned>(
  rules: Rules<T>,
  priced: Priced<T>,
  expr: Expr<T>,
  target: T,
  tree: Typed<T>,
  path: [Size],
) {
  require rules.is_priced(priced, expr), rules.attains(tree, expr, priced, target)
  claim if tree.signature_at(path) is some(used) { rules.is_used(expr, target, path, used) }

  attaining_is_best(rules, priced, expr, target)
}

proof fn conversion_feeds<T: Key + Copy + Owned>(
  rules: Rules<T>,
  priced: Priced<T>,
  expr: Expr<T>,
  conversion: Conversion<T>,
) {
  require rules.is_priced(priced, expr),
    rules.is_best_step(:convert(conversion), expr, priced, conversion.to)
  claim every each: Signature<T> {
    if rules.is_used(expr, conversion.from, [], each) {
      rules.is_used(expr, conversion.to, [], each)
    }
  } by {
    prove every inner: Typed<T> {
      if rules.is_best(inner, expr, conversion.from) and inner.signature_at([]) == each {
        rules.is_used(expr, conversion.to, [], each)
      }
    } by {
      attaining_is_best(rules, priced, expr, conversion.from)
      typing_uses(rules, priced, expr, conversion.to, :convert(conversion, inner), [])
    }
  }
}

// A best typing's signature is found by following best conversions back from its type.
proof fn signature_is_found<T: Key + Copy + Owned>(
  rules: Rules<T>,
  priced: Priced<T>,
  expr: Expr<T>,
  sources: Set<T>,
  target: T,
  tree: Typed<T>,
) {
  require rules.is_priced(priced, expr),
    rules.attains(tree, expr, priced, target),
    sources.has(target)
  require every each in sources { rules.has_sources(sources, expr, priced, each) }
  claim if tree.signature_at([]) is some(used) { rules.is_best_call(used, expr, priced, sources) }

  parts_attain(rules, priced, tree, expr, target)
  if tree is :convert(conversion, inner) {
    signature_is_found(rules, priced, expr, sources, conversion.from, inner)
  }
}

proof fn best_call_is_used<T: Key + Copy + Owned>(
  rules: Rules<T>,
  priced: Priced<T>,
  expr: Expr<T>,
  sources: Set<T>,
  target: T,
  signature: Signature<T>,
) {
  require rules.is_priced(priced, expr), sources.has(target)
  require every each in sources {
    rules.has_sources(sources, expr, priced, each) and rules.feeds(expr, each, target)
  }

  claim rules.is_used(expr, target, [], signature)
    == rules.is_best_call(signature, expr, priced, sources)

  if rules.is_best_call(signature, expr, priced, sources) {
    step_is_taken(rules, priced, expr, :call(signature))
    prove every tree: Typed<T> {
      if rules.attains(tree, expr, priced, signature.returns) and tree.top() == :call(signature) {
        rules.is_used(expr, signature.returns, [], signature)
      }
    } by {
      typing_uses(rules, priced, expr, signature.returns, tree, [])
    }
  } else {
    attaining_is_best(rules, priced, expr, target)
    prove every tree: Typed<T> {
      if rules.is_best(tree, expr, target) { tree.signature_at([]) != signature }
    } by {
      signature_is_found(rules, priced, expr, sources, target, tree)
    }
  }
}

// A conversion that every best typing ends with changes no node's signatures.
proof fn conversion_keeps_uses<T: Key + Copy + Owned>(
  rules: Rules<T>,
  priced: Priced<T>,
  expr: Expr<T>,
  conversion: Conversion<T>,
) {
  require rules.is_priced(priced, expr), rules.is_only_step(:convert(conversion), expr, priced)
  claim every path: List<Size> {
    every each: Signature<T> {
      rules.is_used(expr, conversion.to, path, each)
        == rules.is_used(expr, conversion.from, path, each)
    }
  } by {
    prove every inner: Typed<T> {
      if rules.is_best(inner, expr, conversion.from) and inner.signature_at(path) == each {
        rules.is_used(expr, conversion.to, path, each)
      }
    } by {
      attaining_is_best(rules, priced, expr, conversion.from)
      typing_uses(rules, priced, expr, conversion.to, :convert(conversion, inner), path)
    }

    prove every tree: Typed<T> {
      if rules.is_best(tree, expr, conversion.to) and tree.signature_at(path) == each {
        rules.is_used(expr, conversion.from, path, each)
      }
    } by {
      attaining_is_best(rules, priced, expr, conversion.to)
      parts_attain(rules, priced, tree, expr, conversion.to)
    }
  }
}

// If all best typings have the same call at their top, they use whatever is best for an argument.
proof fn uses_are_below<T: Key + Copy + Owned>(
  rules: Rules<T>,
  priced: Priced<T>,
  expr: Expr<T>,
  signature: Signature<T>,
  at: Size,
) {
  require rules.is_priced(priced, expr), rules.is_only_step(:call(signature), expr, priced)
  require at < expr.arguments().size
  claim every path: List<Size> {
    every each: Signature<T> {
      if path.first() == at {
        rules.is_used(expr, signature.returns, path, each)
          == rules.is_used(expr.arguments()[at], signature.parameters[at], path[1..], each)
      }
    }
  } by {
    use_is_below(rules, priced, expr, signature, path, each)
  }
}

proof fn use_is_below<T: Key + Copy + Owned>(
  rules: Rules<T>,
  priced: Priced<T>,
  expr: Expr<T>,
  signature: Signature<T>,
  path: [Size],
  used: Signature<T>,
) {
  spec target = signature.returns

  require rules.is_priced(priced, expr), rules.is_only_step(:call(signature), expr, priced)
  require path.size > 0, path[0] < expr.arguments().size

  claim rules.is_used(expr, target, path, used)
    == rules.is_used(expr.arguments()[path[0]], signature.parameters[path[0]], path[1..], used)

  at = path[0]
  argument = expr.arguments()[at]
  parameter = signature.parameters[at]
  prove every tree: Typed<T> {
    if rules.is_best(tree, expr, target) and tree.signature_at(path) == used {
      rules.is_used(argument, parameter, path[1..], used)
    }
  } by {
    attaining_is_best(rules, priced, expr, target)
    parts_attain(rules, priced, tree, expr, target)
    if tree is :call(_, arguments) {
      typing_uses(rules, priced.arguments[at], argument, parameter, arguments[at], path[1..])
    }
  }

  step_is_taken(rules, priced, expr, :call(signature))
  prove every tree: Typed<T> {
    every chosen: Typed<T> {
      if rules.attains(tree, expr, priced, target)
          and tree.top() == :call(signature)
          and rules.is_best(chosen, argument, parameter)
          and chosen.signature_at(path[1..]) == used {
        rules.is_used(expr, target, path, used)
      }
    }
  } by {
    if tree is :call(_, arguments) {
      // The argument's typing makes a best typing of the call, which uses the same signature.
      argument_is_replaced(rules, priced, expr, signature, arguments, at, chosen)
      typing_uses(
        rules,
        priced,
        expr,
        target,
        :call(signature, arguments.with_item_at(at, chosen)),
        path,
      )
    }
  }
}
