// The definitions in which the package's claims are written. They're never compiled.

part of coerce

pub spec fn Rules.has_signature(self, signature: Signature<T>) -> Bool {
  @by_operator.get(signature.operator) is some(overloads) and overloads.declared.has(signature)
}

pub spec fn Rules.has_conversion(self, conversion: Conversion<T>) -> Bool {
  @by_source.get(conversion.from) is some(group) and group.has(conversion)
}

// Whether the tree is a typing of the expression, with its value of the given type. It has the same
// leaves and operators in the same places, each operator receives exactly the types that it
// declares, each pin is kept, and each conversion is a declared one, which is lossy only if its
// node allows that.
pub spec fn Rules.is_typing(self, tree: Typed<T>, expr: Expr<T>, wanted: T) -> Bool {
  match tree {
    :leaf(label, own_type) => own_type == wanted and expr.node == :leaf(label, own_type)
    :call(signature, arguments) => @has_signature(signature)
      and signature.returns == wanted
      and expr.node is :call(operator, written)
      and signature.operator == operator
      and expr.keeps_pin(signature)
      and arguments.size == written.size
      and arguments.size == signature.parameters.size
      and every at in 0..arguments.size {
        @is_typing(arguments[at], written[at], signature.parameters[at])
      }
    :convert(conversion, inner) => @has_conversion(conversion)
      and conversion.to == wanted
      and (expr.allows_loss or not conversion.is_lossy)
      and @is_typing(inner, expr, conversion.from)
  }
}

pub spec fn Expr.keeps_pin(self, signature: Signature<T>) -> Bool {
  @pin is none or @pin is some(pin) and pin.names(signature)
}

pub spec fn Pin.names(self, signature: Signature<T>) -> Bool {
  @parameters == signature.parameters and @returns == signature.returns
}

// The total cost of the tree's conversions.
pub spec fn Typed.total_cost(self) -> Int {
  match self {
    :leaf(_, _) => 0
    :call(_, arguments) => arguments.sum(argument => argument.total_cost())
    :convert(conversion, inner) => conversion.cost + inner.total_cost()
  }
}

// The total rank of the tree's signatures and conversions, counted at each use.
pub spec fn Typed.total_rank(self) -> Int {
  match self {
    :leaf(_, _) => 0
    :call(signature, arguments) => signature.rank + arguments.sum(argument => argument.total_rank())
    :convert(conversion, inner) => conversion.rank + inner.total_rank()
  }
}

// Whether the tree is a typing, and no other costs less.
pub spec fn Rules.is_cheapest(self, tree: Typed<T>, expr: Expr<T>, wanted: T) -> Bool {
  @is_typing(tree, expr, wanted) and every other: Typed<T> {
    if @is_typing(other, expr, wanted) { tree.total_cost() <= other.total_cost() }
  }
}

// Whether the tree is a cheapest typing, and none that's as cheap has a lower rank.
pub spec fn Rules.is_best(self, tree: Typed<T>, expr: Expr<T>, wanted: T) -> Bool {
  @is_cheapest(tree, expr, wanted) and every other: Typed<T> {
    if @is_typing(other, expr, wanted) and other.total_cost() == tree.total_cost() {
      tree.total_rank() <= other.total_rank()
    }
  }
}

// Whether the tree is a typing, and none of any type costs less, or as much with a lower rank.
pub spec fn Rules.is_best_overall(self, tree: Typed<T>, expr: Expr<T>) -> Bool {
  opaque
  @is_typing(tree, expr, tree.result_type()) and every wanted: T {
    every other: Typed<T> {
      if @is_typing(other, expr, wanted) {
        tree.total_cost() < other.total_cost()
          or tree.total_cost() == other.total_cost() and tree.total_rank() <= other.total_rank()
      }
    }
  }
}

// Whether the typings have different signatures or conversions at the node that the path leads to,
// and are the same everywhere outside its subtree.
pub spec fn Typed.differs_at(self, other: Typed<T>, path: [Size]) -> Bool {
  if self is :convert(conversion, inner)
      and other is :convert(its_conversion, its_inner)
      and conversion == its_conversion {
    inner.differs_at(its_inner, path)
  } else if self is :call(signature, arguments)
      and other is :call(its_signature, its_arguments)
      and signature == its_signature {
    path.first() is some(at)
      and at < arguments.size
      and arguments.size == its_arguments.size
      and arguments[at].differs_at(its_arguments[at], path[1..])
      and every each in 0..arguments.size { each == at or arguments[each] == its_arguments[each] }
  } else {
    path.is_empty() and self != other
  }
}

// Whether the typings are the same at every node that's read before the one that the path leads to.
// A call is read before its arguments.
pub spec fn Typed.agrees_before(self, other: Typed<T>, path: [Size]) -> Bool {
  at = path.first() else return true
  match self {
    :leaf(_, _) => false
    :call(signature, arguments) => other is :call(its_signature, its_arguments)
      and signature == its_signature
      and at < arguments.size
      and arguments.size == its_arguments.size
      and arguments[at].agrees_before(its_arguments[at], path[1..])
      and every earlier in 0..at { arguments[earlier] == its_arguments[earlier] }
    :convert(conversion, inner) => other is :convert(its_conversion, its_inner)
      and conversion == its_conversion
      and inner.agrees_before(its_inner, path)
  }
}

// The signature that the typing uses at the node that the path leads to. A leaf has none.
pub spec fn Typed.signature_at(self, path: [Size]) -> Signature<T>? {
  match self {
    :leaf(_, _) => none
    :call(signature, arguments) => {
      at = path.first() else return signature
      if at < arguments.size { arguments[at].signature_at(path[1..]) } else { none }
    }
    :convert(_, inner) => inner.signature_at(path)
  }
}

// The conversions of the value of the node that the path leads to, beginning with the last.
pub spec fn Typed.conversions_at(self, path: [Size]) -> [Conversion<T>] {
  match self {
    :leaf(_, _) => []
    :call(_, arguments) => {
      at = path.first() else return []
      if at < arguments.size { arguments[at].conversions_at(path[1..]) } else { [] }
    }
    :convert(conversion, inner) => if path.is_empty() {
      [conversion] + inner.conversions_at(path)
    } else {
      inner.conversions_at(path)
    }
  }
}

pub spec fn Typed.disagrees_at(self, other: Typed<T>, path: [Size]) -> Bool {
  @signature_at(path) != other.signature_at(path)
    or @conversions_at(path) != other.conversions_at(path)
}

// Whether two best typings disagree at the node that the path leads to.
pub spec fn Rules.is_tie(self, expr: Expr<T>, wanted: T, path: [Size]) -> Bool {
  opaque
  any first: Typed<T> {
    any second: Typed<T> {
      @is_best(first, expr, wanted)
        and @is_best(second, expr, wanted)
        and first.disagrees_at(second, path)
    }
  }
}

// Whether some best typing uses the signature at the node that the path leads to.
pub spec fn Rules.is_used(
  self,
  expr: Expr<T>,
  wanted: T,
  path: [Size],
  signature: Signature<T>,
) -> Bool {
  opaque
  any tree: Typed<T> {
    @is_best(tree, expr, wanted) and tree.signature_at(path) == signature
  }
}

// The same two questions, asked of the typings that are best among those of every type.
pub spec fn Rules.is_tie_overall(self, expr: Expr<T>, path: [Size]) -> Bool {
  opaque
  any first: Typed<T> {
    any second: Typed<T> {
      @is_best_overall(first, expr)
        and @is_best_overall(second, expr)
        and first.disagrees_at(second, path)
    }
  }
}

pub spec fn Rules.is_used_overall(
  self,
  expr: Expr<T>,
  path: [Size],
  signature: Signature<T>,
) -> Bool {
  opaque
  any tree: Typed<T> {
    @is_best_overall(tree, expr) and tree.signature_at(path) == signature
  }
}

// Whether the list has each signature that some best typing uses at that node, once, and no other.
pub spec fn Rules.lists_signatures(
  self,
  signatures: [Signature<T>],
  expr: Expr<T>,
  wanted: T,
  path: [Size],
) -> Bool {
  are_distinct(signatures)
    and every each: Signature<T> { signatures.has(each) == @is_used(expr, wanted, path, each) }
}

pub spec fn are_distinct<T: Key + Copy + Owned>(signatures: [Signature<T>]) -> Bool {
  every later in 0..signatures.size {
    every earlier in 0..later { signatures[earlier] != signatures[later] }
  }
}

// Whether the first path's node is read before the second's, and neither is inside the other.
pub spec fn is_left_of(left: [Size], right: [Size]) -> Bool {
  any fork in 0..min(left.size, right.size) {
    left[..fork] == right[..fork] and left[fork] < right[fork]
  }
}

pub spec fn are_in_order<T: Key + Copy + Owned>(places: [Place<T>]) -> Bool {
  every later in 0..places.size {
    every earlier in 0..later { is_left_of(places[earlier].path, places[later].path) }
  }
}

pub spec fn Expr.pin_at(self, path: [Size]) -> Pin<T>? {
  at = path.first() else return @pin
  if @node is :call(_, arguments) and at < arguments.size {
    arguments[at].pin_at(path[1..])
  } else {
    none
  }
}

// Whether each pinned call in the expression has a signature with exactly its pin's types.
pub spec fn Typed.obeys_pins(self, expr: Expr<T>) -> Bool {
  every path: List<Size> {
    if expr.pin_at(path) is some(pin) {
      @signature_at(path) is some(used)
        and used.parameters == pin.parameters
        and used.returns == pin.returns
    }
  }
}

// Whether each typing that the outcome holds obeys the expression's pins.
pub spec fn Outcome.obeys_pins(self, expr: Expr<T>) -> Bool {
  match self {
    :typed(tree) => tree.obeys_pins(expr)
    :ambiguous(tie) => tie.first.obeys_pins(expr) and tie.second.obeys_pins(expr)
    :untypable(_) => true
  }
}

pub spec fn Rules.has_typing_at_cost(self, expr: Expr<T>, wanted: T, cost: Int) -> Bool {
  opaque
  any tree: Typed<T> { @is_typing(tree, expr, wanted) and tree.total_cost() == cost }
}

// Whether the expression has a typing of any type at all.
pub spec fn Rules.is_typable(self, expr: Expr<T>) -> Bool {
  opaque
  any wanted: T {
    any tree: Typed<T> { @is_typing(tree, expr, wanted) }
  }
}

// Whether the refusal shows the smallest subtree that has no typing, or the whole expression if
// every subtree has one.
pub spec fn Rules.blames_smallest(self, found: Untypable<T>, expr: Expr<T>) -> Bool {
  if found.reason is :not_wanted_type(_, _) {
    found.subtree == expr and every each: Expr<T> {
      if expr.has_subtree(each) { @is_typable(each) }
    }
  } else {
    expr.has_subtree(found.subtree) and not @is_typable(found.subtree) and every each: Expr<T> {
      if expr.has_subtree(each) and each.node_count() < found.subtree.node_count() {
        @is_typable(each)
      }
    }
  }
}

// Whether the reason is a true account of why the subtree was blamed.
pub spec fn Rules.is_reason(self, reason: Reason<T>, blamed: Expr<T>, wanted: T) -> Bool {
  match reason {
    :unknown_operator => blamed.node is :call(operator, _) and not @has_operator(operator)
    :wrong_argument_count => blamed.node is :call(operator, arguments)
      and @has_operator(operator)
      and not @has_arity(operator, arguments.size)
    :no_signature_fits(choices) => blamed.node is :call(operator, arguments)
      and @has_arity(operator, arguments.size)
      and blamed.pin is none
      and @lists_choices(choices, arguments)
    :not_wanted_type(missing, types) => missing == wanted and @lists_types(types, blamed)
    :undeclared_pin(pin) => blamed.node is :call(operator, arguments)
      and @has_arity(operator, arguments.size)
      and blamed.pin == pin
      and not @has_pin(operator, pin)
    :pin_does_not_fit(pin, choices) => blamed.node is :call(operator, arguments)
      and @has_arity(operator, arguments.size)
      and blamed.pin == pin
      and @has_pin(operator, pin)
      and @lists_choices(choices, arguments)
  }
}

pub spec fn Rules.has_operator(self, operator: Str) -> Bool {
  any each: Signature<T> { @has_signature(each) and each.operator == operator }
}

pub spec fn Rules.has_arity(self, operator: Str, count: Int) -> Bool {
  any each: Signature<T> {
    @has_signature(each) and each.operator == operator and each.parameters.size == count
  }
}

pub spec fn Rules.has_pin(self, operator: Str, pin: Pin<T>) -> Bool {
  any each: Signature<T> {
    @has_signature(each) and each.operator == operator and pin.names(each)
  }
}

pub spec fn Rules.lists_choices(self, choices: [List<T>], arguments: [Expr<T>]) -> Bool {
  choices.size == arguments.size
    and every at in 0..arguments.size { @lists_types(choices[at], arguments[at]) }
}

// Whether the list has each type that the expression can be given, once, with the cheapest first.
pub spec fn Rules.lists_types(self, types: [T], expr: Expr<T>) -> Bool {
  opaque
  (every each: T {
    types.has(each) == any tree: Typed<T> { @is_typing(tree, expr, each) }
  })
    and every later in 0..types.size {
      every earlier in 0..later {
        types[earlier] != types[later] and @costs_no_more(expr, types[earlier], types[later])
      }
    }
}

// Whether the expression can be given the first type as cheaply as it can the second.
pub spec fn Rules.costs_no_more(self, expr: Expr<T>, first: T, second: T) -> Bool {
  any tree: Typed<T> {
    @is_typing(tree, expr, first) and every other: Typed<T> {
      if @is_typing(other, expr, second) { tree.total_cost() <= other.total_cost() }
    }
  }
}

// Whether the path leads to the subtree, by the position of an argument at each level.
pub spec fn Expr.leads_to(self, path: [Size], subtree: Expr<T>) -> Bool {
  at = path.first() else return identical(self, subtree)
  @node is :call(_, arguments)
    and at < arguments.size
    and arguments[at].leads_to(path[1..], subtree)
}

// Whether each subtree to the left of the path has a typing, if it has at most `size` nodes.
pub spec fn Rules.is_clear_left_of(self, expr: Expr<T>, path: [Size], size: Int) -> Bool {
  at = path.first() else return true
  expr.node is :call(_, arguments)
    and at < arguments.size
    and @is_clear_left_of(arguments[at], path[1..], size)
    and every earlier in 0..at { @is_clear(arguments[earlier], size) }
}

pub spec fn Rules.is_clear(self, expr: Expr<T>, size: Int) -> Bool {
  every each: Expr<T> {
    if expr.has_subtree(each) and each.node_count() <= size { @is_typable(each) }
  }
}

pub spec fn Expr.has_subtree(self, subtree: Expr<T>) -> Bool {
  identical(self, subtree)
    or @node is :call(_, arguments)
      and any at in 0..arguments.size { arguments[at].has_subtree(subtree) }
}

pub spec fn Expr.node_count(self) -> Int {
  match @node {
    :leaf(_, _) => 1
    :call(_, arguments) => 1 + arguments.sum(argument => argument.node_count())
  }
}

// Whether the expression has at most this many levels.
pub spec fn Expr.is_within(self, levels: Int) -> Bool {
  levels > 0 and match @node {
    :leaf(_, _) => true
    :call(_, arguments) => every at in 0..arguments.size { arguments[at].is_within(levels - 1) }
  }
}

// Whether the tree has at most this many levels, of which each conversion takes one.
pub spec fn Typed.is_within(self, levels: Int) -> Bool {
  levels > 0 and match self {
    :leaf(_, _) => true
    :call(_, arguments) => every at in 0..arguments.size { arguments[at].is_within(levels - 1) }
    :convert(_, inner) => inner.is_within(levels - 1)
  }
}

// Whether each typing that the outcome holds has at most this many levels.
pub spec fn Outcome.is_within(self, levels: Int) -> Bool {
  match self {
    :typed(tree) => tree.is_within(levels)
    :ambiguous(tie) => tie.first.is_within(levels) and tie.second.is_within(levels)
    :untypable(_) => true
  }
}
