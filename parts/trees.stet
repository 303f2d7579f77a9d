// The trees that go in and come out, and the declarations that a typed tree refers to.

part of coerce

// One way to call an operator. An operator may have any number of these. Among typings of equal
// cost, the one whose signatures and conversions add up to the lowest rank wins.
pub data Signature<T: Key + Copy + Owned> {
  operator: Text,
  parameters: List<T>,
  returns: T,
  rank: u32 = 0,
}

// A way to turn a value of one type into another. Its rank counts as a signature's does.
pub data Conversion<T: Key + Copy + Owned> {
  from: T,
  to: T,
  cost: u32,
  is_lossy: Bool = false,
  rank: u32 = 0,
}

// An expression as it was written. `allows_loss` is about this node's own value, and says nothing
// about its arguments.
pub data Expr<T: Key + Copy + Owned> {
  node: Node<T>,
  allows_loss: Bool = false,
  pin: Pin<T>? = none,
} where pin is none or node is :call(_, _), "a leaf can't be pinned"

// The one signature of its operator that a call may use.
pub data Pin<T: Key + Copy + Owned> { parameters: List<T>, returns: T }

// Only a call has a signature to be pinned to.
pub data PinnedLeaf { label: Text }

// A leaf has a label, which is only carried along, and a type. A call names an operator.
pub type Node<T: Key + Copy + Owned> = leaf(Text, T) | call(Text, List<Expr<T>>)

// An expression in which each call has a signature and each conversion is a node.
pub type Typed<T: Key + Copy + Owned> =
  | leaf(Text, T)
  | call(Signature<T>, List<Typed<T>>)
  | convert(Conversion<T>, Typed<T>)

// Makes a literal, a variable or anything else whose type is already known.
pub fn leaf<T: Key + Copy + Owned>(take label: Text, take own_type: T) -> Expr<T> {
  Expr { node: :leaf(label, own_type) }
}

pub fn call<T: Key + Copy + Owned>(take operator: Text, take arguments: List<Expr<T>>) -> Expr<T> {
  Expr { node: :call(operator, arguments) }
}

// Lets this expression's value go through lossy conversions. Its arguments aren't affected.
pub fn Expr.allowing_loss(take self) -> Expr<T> {
  @allows_loss = true
  self
}

// Makes this call use its operator's signature with these types, even if another would cost less.
pub fn Expr.pinned(take self, take parameters: List<T>, take returns: T) -> Expr<T>
    fails PinnedLeaf {
  if @node is :leaf(label, _) { fail PinnedLeaf { label } }
  @pin = Pin { parameters, returns }
  self
}

// Whether the call's pin, if it has one, lets it use this signature of its operator.
fn Expr.admits(self, signature: Signature<T>) -> Bool {
  pin = @pin else return true
  signature.parameters == pin.parameters and signature.returns == pin.returns
}

// A leaf has none.
pub fn Expr.arguments(self) -> [Expr<T>] {
  match @node {
    :leaf(_, _) => []
    :call(_, arguments) => arguments
  }
}

// The subtree that a path leads to, by the position of an argument at each level.
fn Expr.at(self, path: [Size]) -> read Expr<T> {
  proved require @has_path(path)
  claim @leads_to(path, result)

  [position, ..] = path else return self
  @arguments()[position].at(path[1..])
}

// The type of the tree's value.
pub fn Typed.result_type(self) -> T {
  match self {
    :leaf(_, own_type) => own_type
    :call(signature, _) => signature.returns
    :convert(conversion, _) => conversion.to
  }
}

// The total cost of the tree's conversions.
pub fn Typed.cost(self) -> Int {
  claim result == @total_cost()

  match self {
    :leaf(_, _) => 0
    :call(_, arguments) => arguments.sum(argument => argument.cost())
    :convert(conversion, inner) => inner.cost() + conversion.cost
  }
}
