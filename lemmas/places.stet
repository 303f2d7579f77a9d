// Why following the steps that all best typings share finds exactly the outermost ties.

part of coerce

// Whether the node has the same ties, whichever of the two types it's given.
spec fn Rules.have_same_ties(self, expr: Expr<T>, first: T, second: T) -> Bool {
  every path: List<Size> { @is_tie(expr, first, path) == @is_tie(expr, second, path) }
}

// Whether the place is a tie at or inside `expr`, which is the node that `above` leads to.
spec fn Rules.is_place(self, place: Place<T>, above: [Size], expr: Expr<T>, target: T) -> Bool {
  above.is_prefix_of(place.path)
    and expr.leads_to(place.path[above.size..], place.subtree)
    and @is_tie(expr, target, place.path[above.size..])
    and @lists_signatures(place.signatures, expr, target, place.path[above.size..])
}

spec fn Rules.are_covered(
  self,
  places: [Place<T>],
  above: [Size],
  expr: Expr<T>,
  target: T,
) -> Bool {
  every path: List<Size> {
    if @is_tie(expr, target, path) {
      any place in places { place.path.is_prefix_of(above + path) }
    }
  }
}

proof fn disagreement_is_tie<T: Key + Copy + Owned>(
  rules: Rules<T>,
  priced: Priced<T>,
  expr: Expr<T>,
  target: T,
  first: Typed<T>,
  second: Typed<T>,
  path: [Size],
) {
  require rules.is_priced(priced, expr), first.disagrees_at(second, path)
  require rules.attains(first, expr, priced, target), rules.attains(second, expr, priced, target)
  claim rules.is_tie(expr, target, path)

  attaining_is_best(rules, priced, expr, target)
}

proof fn two_steps_tie<T: Key + Copy + Owned>(
  rules: Rules<T>,
  priced: Priced<T>,
  expr: Expr<T>,
  target: T,
  step: Step<T>,
  other: Step<T>,
) {
  require rules.is_priced(priced, expr), step != other
  require rules.is_best_step(step, expr, priced, target),
    rules.is_best_step(other, expr, priced, target)
  claim rules.is_tie(expr, target, [])

  step_is_taken(rules, priced, expr, step)
  step_is_taken(rules, priced, expr, other)
  prove every first: Typed<T> {
    every second: Typed<T> {
      if rules.attains(first, expr, priced, target)
          and rules.attains(second, expr, priced, target)
          and first.top() != second.top() {
        rules.is_tie(expr, target, [])
      }
    }
  } by {
    disagreement_is_tie(rules, priced, expr, target, first, second, [])
  }
}

// A conversion that every best typing ends with changes no tie.
proof fn conversion_keeps_ties<T: Key + Copy + Owned>(
  rules: Rules<T>,
  priced: Priced<T>,
  expr: Expr<T>,
  conversion: Conversion<T>,
) {
  require rules.is_priced(priced, expr), rules.is_only_step(:convert(conversion), expr, priced)
  claim rules.have_same_ties(expr, conversion.to, conversion.from)

  prove every path: List<Size> {
    rules.is_tie(expr, conversion.to, path) == rules.is_tie(expr, conversion.from, path)
  } by {
    tie_under_conversion(rules, priced, expr, conversion, path)
  }
}

proof fn tie_under_conversion<T: Key + Copy + Owned>(
  rules: Rules<T>,
  priced: Priced<T>,
  expr: Expr<T>,
  conversion: Conversion<T>,
  path: [Size],
) {
  require rules.is_priced(priced, expr), rules.is_only_step(:convert(conversion), expr, priced)
  claim rules.is_tie(expr, conversion.to, path) == rules.is_tie(expr, conversion.from, path)

  prove every first: Typed<T> {
    every second: Typed<T> {
      if rules.is_best(first, expr, conversion.from)
          and rules.is_best(second, expr, conversion.from)
          and first.disagrees_at(second, path) {
        rules.is_tie(expr, conversion.to, path)
      }
    }
  } by {
    attaining_is_best(rules, priced, expr, conversion.from)
    disagreement_is_tie(
      rules,
      priced,
      expr,
      conversion.to,
      :convert(conversion, first),
      :convert(conversion, second),
      path,
    )
  }

  prove every first: Typed<T> {
    every second: Typed<T> {
      if rules.is_best(first, expr, conversion.to)
          and rules.is_best(second, expr, conversion.to)
          and first.disagrees_at(second, path) {
        rules.is_tie(expr, conversion.from, path)
      }
    }
  } by {
    attaining_is_best(rules, priced, expr, conversion.to)
    parts_attain(rules, priced, first, expr, conversion.to)
    parts_attain(rules, priced, second, expr, conversion.to)
  }
}

// Whether the path goes into one of the call's arguments, and leads to a tie of that argument's.
spec fn Rules.is_tie_below(self, expr: Expr<T>, signature: Signature<T>, path: [Size]) -> Bool {
  path.first() is some(at)
    and at < expr.arguments().size
    and at < signature.parameters.size
    and @is_tie(expr.arguments()[at], signature.parameters[at], path[1..])
}

// If all best typings have the same leaf or call at their top, the only ties are the arguments'.
proof fn ties_are_below<T: Key + Copy + Owned>(
  rules: Rules<T>,
  priced: Priced<T>,
  expr: Expr<T>,
  step: Step<T>,
) {
  require rules.is_priced(priced, expr),
    rules.is_only_step(step, expr, priced),
    step is not :convert(_)
  claim every path: List<Size> {
    rules.is_tie(expr, step.result_type(), path)
      == (step is :call(signature) and rules.is_tie_below(expr, signature, path))
  } by {
    tie_is_below(rules, priced, expr, step, path)
    if step is :call(signature) and rules.is_tie_below(expr, signature, path) {
      tie_rises(rules, priced, expr, signature, path)
    }
  }
}

proof fn tie_is_below<T: Key + Copy + Owned>(
  rules: Rules<T>,
  priced: Priced<T>,
  expr: Expr<T>,
  step: Step<T>,
  path: [Size],
) {
  spec target = step.result_type()

  require rules.is_priced(priced, expr),
    rules.is_only_step(step, expr, priced),
    step is not :convert(_)

  claim if rules.is_tie(expr, target, path) {
    step is :call(signature) and rules.is_tie_below(expr, signature, path)
  }

  prove every first: Typed<T> {
    every second: Typed<T> {
      if rules.is_best(first, expr, target)
          and rules.is_best(second, expr, target)
          and first.disagrees_at(second, path) {
        step is :call(signature) and rules.is_tie_below(expr, signature, path)
      }
    }
  } by {
    attaining_is_best(rules, priced, expr, target)
    parts_attain(rules, priced, first, expr, target)
    parts_attain(rules, priced, second, expr, target)
    if first is :call(signature, arguments)
        and second is :call(_, its_arguments)
        and path.first() is some(at)
        and at < arguments.size {
      disagreement_is_tie(
        rules,
        priced.arguments[at],
        expr.arguments()[at],
        signature.parameters[at],
        arguments[at],
        its_arguments[at],
        path[1..],
      )
    }
  }
}

proof fn tie_rises<T: Key + Copy + Owned>(
  rules: Rules<T>,
  priced: Priced<T>,
  expr: Expr<T>,
  signature: Signature<T>,
  path: [Size],
) {
  spec target = signature.returns

  require rules.is_priced(priced, expr), rules.is_best_step(:call(signature), expr, priced, target)
  require rules.is_tie_below(expr, signature, path)

  claim rules.is_tie(expr, target, path)

  at = path[0]
  argument = expr.arguments()[at]
  parameter = signature.parameters[at]
  step_is_taken(rules, priced, expr, :call(signature))
  prove every tree: Typed<T> {
    every first: Typed<T> {
      every second: Typed<T> {
        if rules.attains(tree, expr, priced, target)
            and tree.top() == :call(signature)
            and rules.is_best(first, argument, parameter)
            and rules.is_best(second, argument, parameter)
            and first.disagrees_at(second, path[1..]) {
          rules.is_tie(expr, target, path)
        }
      }
    }
  } by {
    if tree is :call(_, arguments) {
      // Either of the argument's typings makes a best typing of the call, and those two disagree.
      argument_is_replaced(rules, priced, expr, signature, arguments, at, first)
      argument_is_replaced(rules, priced, expr, signature, arguments, at, second)
      disagreement_is_tie(
        rules,
        priced,
        expr,
        target,
        :call(signature, arguments.with_item_at(at, first)),
        :call(signature, arguments.with_item_at(at, second)),
        path,
      )
    }
  }
}

// Whether each best typing of the outer type has more conversions than one of the inner type.
spec fn Rules.is_outside(self, expr: Expr<T>, priced: Priced<T>, outer: T, inner: T) -> Bool {
  opaque
  every tree: Typed<T> {
    if @attains(tree, expr, priced, outer) {
      any shorter: Typed<T> {
        @attains(shorter, expr, priced, inner)
          and shorter.conversions_at([]).size < tree.conversions_at([]).size
      }
    }
  }
}

// A best typing is finite, so the conversions that they all share never lead back to a type.
proof fn conversion_leads_inward<T: Key + Copy + Owned>(
  rules: Rules<T>,
  priced: Priced<T>,
  expr: Expr<T>,
  conversion: Conversion<T>,
) {
  require rules.is_priced(priced, expr), rules.is_only_step(:convert(conversion), expr, priced)
  claim rules.is_outside(expr, priced, conversion.to, conversion.from)
  claim every outer: T {
    if rules.is_outside(expr, priced, outer, conversion.to) {
      rules.is_outside(expr, priced, outer, conversion.from)
    }
  }

  claim not rules.is_outside(expr, priced, conversion.from, conversion.from)

  prove every tree: Typed<T> {
    if rules.attains(tree, expr, priced, conversion.to) {
      tree is :convert(_, inner)
        and rules.attains(inner, expr, priced, conversion.from)
        and inner.conversions_at([]).size < tree.conversions_at([]).size
    }
  } by {
    parts_attain(rules, priced, tree, expr, conversion.to)
  }

  prove every tree: Typed<T> {
    if rules.attains(tree, expr, priced, conversion.from) {
      not rules.is_outside(expr, priced, conversion.from, conversion.from)
    }
  } by {
    not_outside_itself(rules, priced, expr, conversion.from, tree)
  }

  unfold rules.has_typing_at_score(expr, conversion.from, priced.scores[conversion.from])
}

proof fn not_outside_itself<T: Key + Copy + Owned>(
  rules: Rules<T>,
  priced: Priced<T>,
  expr: Expr<T>,
  target: T,
  tree: Typed<T>,
) {
  require rules.attains(tree, expr, priced, target)
  decreases tree.conversions_at([]).size
  claim not rules.is_outside(expr, priced, target, target)

  prove every shorter: Typed<T> {
    if rules.attains(shorter, expr, priced, target)
        and shorter.conversions_at([]).size < tree.conversions_at([]).size {
      not rules.is_outside(expr, priced, target, target)
    }
  } by {
    not_outside_itself(rules, priced, expr, target, shorter)
  }
}
