// Finds the one ambiguity that `resolve` and `infer` show, by looking for a second typing that's as
// good as the one that was built. Listing every tie is the job of places.stet.
//
// Two best typings agree from the root down to some node, where they take different steps. So
// it's enough to look for a second step at each node of the first, and a tie in a type that the
// first doesn't use is never reported.

part of coerce

// `first` and `second` are best typings of the whole expression, and differ only inside
// `subtree`. `path` leads there from the root, by the position of an argument at each level.
pub data Ambiguity<T: Key + Copy + Owned> {
  path: List<Size>,
  subtree: Expr<T>,
  first: Typed<T>,
  second: Typed<T>,
}

// The best way to give the expression a type that it can have, or two that tie.
fn Rules.typing_or_tie(self, expr: Expr<T>, priced: Priced<T>, target: T, levels: Int) -> Outcome<T>
    fails TooDeep {
  proved require @is_priced(priced, expr), priced.scores.has(target)

  tree = @build(expr, priced, @best_step(expr, priced, target), levels)
  rival = @find_rival(expr, priced, tree, levels) else return :typed(tree)
  path = rival.path_up.reversed()
  :ambiguous(Ambiguity { path, subtree: expr.at(path), first: tree, second: rival.tree })
}

// The path to where it differs is built on the way up, so it begins at that node.
type Rival<T: Key + Copy + Owned> { tree: Typed<T>, path_up: List<Size> }

// Returns another typing with the type and the score of `tree`, which has to be a best one. It
// differs at the first tie in reading order, and may have up to `levels` levels.
fn Rules.find_rival(
  self,
  expr: Expr<T>,
  priced: Priced<T>,
  tree: Typed<T>,
  levels: Int,
) -> Rival<T>? fails TooDeep {
  spec target = tree.result_type()
  proved require @is_priced(priced, expr), @attains(tree, expr, priced, target)
  proved require tree.is_within(levels)
  claim if succeeds and result is some(rival) {
    @attains(rival.tree, expr, priced, target)
      and rival.tree != tree
      and rival.tree.is_within(levels)
  }

  claim if succeeds and result is some(rival) {
    expr.has_path(rival.path_up.reversed())
      and tree.differs_at(rival.tree, rival.path_up.reversed())
      and @is_settled_before(tree, expr, priced, target, rival.path_up.reversed())
  }

  claim if succeeds and result is none { @is_alone(tree, expr, priced, target) }
  claim if @all_within(expr, priced, target, levels) { succeeds }

  proof parts_attain(self, priced, tree, expr, target)
  proof parts_are_within(self, priced, expr, tree.top(), levels)
  taken = tree.top()
  steps = @best_steps(expr, priced, tree.result_type())
  if steps.first_where(step => step != taken) is some(other) {
    return Rival { tree: @build(expr, priced, other, levels), path_up: [] }
  }

  match tree {
    :leaf(_, _) => {}
    :call(signature, arguments) => {
      for at, argument in arguments {
        invariant every done in 0..at {
          @is_alone(
            arguments[done],
            expr.arguments()[done],
            priced.arguments[done],
            signature.parameters[done],
          )
        }

        var rival = @find_rival(expr.arguments()[at], priced.arguments[at], argument, levels - 1)
          else continue
        proof path_grows(rival.path_up, at)
        proof settled_at_top(self, priced, tree, expr, target, (rival.path_up + [at]).reversed())

        // Copying the replaced argument too, at every level, would take quadratic time.
        var changed = copy arguments[..at]
        changed.push(take rival.tree)
        changed.extend(arguments[at + 1..])
        prove changed == arguments.with_item_at(at, changed[at])
        rival.path_up.push(at)
        return Rival { tree: :call(signature, changed), path_up: take rival.path_up }
      }
    }
    :convert(conversion, inner) => if @find_rival(expr, priced, inner, levels - 1) is some(rival) {
      proof settled_at_top(self, priced, tree, expr, target, rival.path_up.reversed())
      return Rival { tree: :convert(conversion, rival.tree), path_up: rival.path_up }
    }
  }

  prove every other: Typed<T> {
    if @attains(other, expr, priced, target) { other == tree }
  } by {
    same_parts(self, priced, tree, other, expr, target)
  }

  none
}
