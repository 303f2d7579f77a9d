// The pass down the tree, which chooses signatures and inserts conversions.

part of coerce

// The top node of a typed tree, without what's below it.
type Step<T: Key + Copy + Owned> = leaf(Text, T) | call(Signature<T>) | convert(Conversion<T>)

// Every step that can be at the top of a cheapest way to give a node the target type.
fn Rules.cheapest_steps(self, expr: Expr<T>, priced: Priced<T>, target: T) -> List<Step<T>> {
  proved require priced.mirrors(expr)
  claim every step in result { step.result_type() == target and @is_valid_step(step, expr) }

  var steps = List<Step<T>>()
  lowest = priced.costs.get(target) else return steps

  match expr.node {
    :leaf(label, own_type) => if own_type == target { steps.push(:leaf(label, own_type)) }
    :call(operator, _) => for signature in @signatures_of(operator) {
      if signature.returns == target
          and arguments_cost(signature.parameters, priced.arguments) == lowest {
        steps.push(:call(signature))
      }
    }
  }

  for conversion in @conversions_to(target) {
    if conversion.is_allowed(expr.allows_loss)
        and priced.costs.get(conversion.from) == lowest - conversion.cost {
      steps.push(:convert(conversion))
    }
  }

  steps
}

fn Rules.cheapest_step(self, expr: Expr<T>, priced: Priced<T>, target: T) -> Step<T> {
  proved require priced.mirrors(expr)
  claim result.result_type() == target and @is_valid_step(result, expr)

  var steps = @cheapest_steps(expr, priced, target)
  steps.pop() else panic("a type that has a cost was reached by some step")
}

// Builds a cheapest typed tree that has the step at its top.
fn Rules.build(self, expr: Expr<T>, priced: Priced<T>, take step: Step<T>) -> Typed<T>
    fails TooDeep {
  max_depth max_levels
  proved require @is_valid_step(step, expr) and priced.mirrors(expr)
  claim if succeeds { @is_typing(result, expr, (old step).result_type()) }

  match take step {
    :leaf(label, own_type) => :leaf(label, own_type)
    :call(signature) => {
      var arguments = List<Typed<T>>()
      for at, argument in expr.arguments() {
        invariant arguments.size == at
        invariant every done in 0..at {
          @is_typing(arguments[done], expr.arguments()[done], signature.parameters[done])
        }

        below = @cheapest_step(argument, priced.arguments[at], signature.parameters[at])
        arguments.push(@build(argument, priced.arguments[at], below))
      }

      :call(signature, arguments)
    }
    :convert(conversion) => {
      inner = @build(expr, priced, @cheapest_step(expr, priced, conversion.from))
      :convert(conversion, inner)
    }
  }
}

spec fn Step.result_type(self) -> T {
  match self {
    :leaf(_, own_type) => own_type
    :call(signature) => signature.returns
    :convert(conversion) => conversion.to
  }
}

spec fn Rules.is_valid_step(self, step: Step<T>, expr: Expr<T>) -> Bool {
  match step {
    :leaf(label, own_type) => expr.node == :leaf(label, own_type)
    :call(signature) => @has_signature(signature)
      and expr.node is :call(operator, written)
      and signature.operator == operator
      and signature.parameters.size == written.size
    :convert(conversion) => @has_conversion(conversion) and conversion.is_allowed(expr.allows_loss)
  }
}
