// The pass down the tree, which chooses signatures and inserts conversions.

part of coerce

// The top node of a typed tree, without what's below it.
type Step<T: Key + Copy + Owned> = leaf(Text, T) | call(Signature<T>) | convert(Conversion<T>)

fn Typed.top(self) -> Step<T> {
  match self {
    :leaf(label, own_type) => :leaf(label, own_type)
    :call(signature, _) => :call(signature)
    :convert(conversion, _) => :convert(conversion)
  }
}

// Every step that can be at the top of a best way to give a node a type that it can have. The leaf
// or the calls come first, and then the conversions, in the order declared.
fn Rules.best_steps(self, expr: Expr<T>, priced: Priced<T>, target: T) -> List<Step<T>> {
  proved require @is_priced(priced, expr), priced.scores.has(target)
  claim not result.is_empty()
  claim every step: Step<T> {
    result.has(step) == @is_best_step(step, expr, priced, target)
  }

  var steps = List<Step<T>>()
  lowest = priced.scores[target]

  match expr.node {
    :leaf(label, own_type) => if own_type == target and lowest == (0, 0) {
      steps.push(:leaf(label, own_type))
    }
    :call(operator, _) => for at, signature in @signatures_of(operator) {
      invariant every step: Step<T> {
        steps.has(step)
          == (step is :call(each)
            and @signatures_of(operator)[..at].has(each)
            and @is_best_step(step, expr, priced, target))
      }

      if signature.returns == target
          and expr.admits(signature)
          and signature.score(priced.arguments) == lowest {
        steps.push(:call(signature))
      }
    }
  }

  for at, conversion in @conversions_to(target) {
    invariant every step: Step<T> {
      steps.has(step)
        == (@is_best_step(step, expr, priced, target)
          and (step is not :convert(_)
            or step is :convert(each) and @conversions_to(target)[..at].has(each)))
    }

    if conversion.is_allowed(expr.allows_loss)
        and priced.scores.get(conversion.from) is some(before)
        and add_scores(before, conversion.score()) == lowest {
      steps.push(:convert(conversion))
    }
  }

  proof some_step_is_best(self, priced, expr, target)
  steps
}

// Any best step would do. Taking the last one decides which typings of a tie are shown.
fn Rules.best_step(self, expr: Expr<T>, priced: Priced<T>, target: T) -> Step<T> {
  proved require @is_priced(priced, expr), priced.scores.has(target)
  claim @is_best_step(result, expr, priced, target)

  var steps = @best_steps(expr, priced, target)
  steps.remove(steps.size - 1)
}

// Builds a best typed tree that has the step at its top. It may be for a place inside a larger
// tree, so the caller says how many levels are left for it.
fn Rules.build(self, expr: Expr<T>, priced: Priced<T>, take step: Step<T>, levels: Int) -> Typed<T>
    fails TooDeep {
  spec target = (old step).result_type()
  proved require @is_priced(priced, expr), @is_best_step(step, expr, priced, target)
  decreases levels
  claim if succeeds {
    @attains(result, expr, priced, target) and result.top() == old step and result.is_within(levels)
  }

  claim if @all_within(expr, priced, target, levels) { succeeds }

  proof parts_are_within(self, priced, expr, step, levels)
  if levels <= 0 { fail TooDeep {} }

  match take step {
    :leaf(label, own_type) => :leaf(label, own_type)
    :call(signature) => {
      var arguments = List<Typed<T>>()
      for at, argument in expr.arguments() {
        invariant arguments.size == at
        invariant total_score(arguments) == lowest_total(signature.parameters, priced.arguments, at)

        below = @best_step(argument, priced.arguments[at], signature.parameters[at])

        // allow(deep-input): `levels` starts at the caller's limit.
        arguments.push(@build(argument, priced.arguments[at], below, levels - 1))
      }

      :call(signature, arguments)
    }
    :convert(conversion) => {
      inner = @build(expr, priced, @best_step(expr, priced, conversion.from), levels - 1)
      :convert(conversion, inner)
    }
  }
}
