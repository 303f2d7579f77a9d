// The formula language that the example tests share, with ways to change it and to ask about it.

import coerce { Ambiguity, Conversion, Expr, Outcome, Rules, Signature, Untypable, call, leaf }

pub type Kind = whole | decimal | date | bool | text

pub fn language() -> Language<Kind> {
  Language<Kind> {}
    .with_signature("neg", [:whole], :whole)
    .with_signature("neg", [:decimal], :decimal)
    .with_signature("abs", [:whole], :whole)
    .with_signature("abs", [:decimal], :decimal)
    .with_signature("+", [:whole, :whole], :whole)
    .with_signature("+", [:decimal, :decimal], :decimal)
    .with_signature("+", [:date, :whole], :date)
    .with_signature("*", [:whole, :whole], :whole)
    .with_signature("*", [:decimal, :decimal], :decimal)
    .with_signature("<", [:whole, :whole], :bool)
    .with_signature("<", [:decimal, :decimal], :bool)
    .with_signature("&", [:text, :text], :text)
    .with_signature("year", [:date], :whole)
    .with_signature("today", [], :date)
    .with_signature("one", [], :whole)
    .with_signature("one", [], :decimal)
    .with_conversion(:whole, :decimal, cost: 1)
    .with_conversion(:decimal, :whole, cost: 3, is_lossy: true)
    .with_conversion(:decimal, :text, cost: 5)
    .with_conversion(:date, :text, cost: 4)
}

pub fn qty() -> Expr<Kind> { leaf("qty", :whole) }
pub fn days() -> Expr<Kind> { leaf("days", :whole) }
pub fn price() -> Expr<Kind> { leaf("price", :decimal) }
pub fn tax() -> Expr<Kind> { leaf("tax", :decimal) }
pub fn due() -> Expr<Kind> { leaf("due", :date) }
pub fn note() -> Expr<Kind> { leaf("note", :text) }

pub fn one() -> Expr<Kind> { call("one", []) }
pub fn neg(argument: Expr<Kind>) -> Expr<Kind> { call("neg", [argument]) }
pub fn abs(argument: Expr<Kind>) -> Expr<Kind> { call("abs", [argument]) }
pub fn plus(left: Expr<Kind>, right: Expr<Kind>) -> Expr<Kind> { call("+", [left, right]) }
pub fn less(left: Expr<Kind>, right: Expr<Kind>) -> Expr<Kind> { call("<", [left, right]) }
pub fn times_price(left: Expr<Kind>) -> Expr<Kind> { call("*", [left, price()]) }

pub fn signature(operator: Str, parameters: [Kind], returns: Kind) -> Signature<Kind> {
  Signature { operator, parameters, returns }
}

// Declarations, in their order. A test that needs a language of its own starts from an empty one.
pub data Language<T: Key + Copy + Owned + Shown> {
  signatures: List<Signature<T>> = [],
  conversions: List<Conversion<T>> = [],
}

pub fn Language.with_signature(
  take self,
  operator: Str,
  take parameters: List<T>,
  take returns: T,
  rank: u32 = 0,
) -> Language<T> {
  @signatures.push(Signature { operator, parameters, returns, rank })
  self
}

pub fn Language.with_conversion(
  take self,
  take from: T,
  take to: T,
  cost: u32,
  rank: u32 = 0,
  is_lossy: Bool = false,
) -> Language<T> {
  @conversions.push(Conversion { from, to, cost, is_lossy, rank })
  self
}

// Changes the rank of a signature that's already declared.
pub fn Language.ranking(
  take self,
  operator: Str,
  parameters: [T],
  returns: T,
  rank: u32,
) -> Language<T> {
  edit declared = @signatures.first_where(
    each => each.operator == operator and each.parameters == parameters and each.returns == returns
  ) else panic("{operator} has no such signature")
  declared.rank = rank
  self
}

// Changes the cost and the rank of a conversion that's already declared.
pub fn Language.repricing(take self, from: T, to: T, cost: u32, rank: u32 = 0) -> Language<T> {
  edit declared = @conversions.first_where(each => each.from == from and each.to == to)
    else panic("{from} doesn't convert to {to}")
  declared.cost = cost
  declared.rank = rank
  self
}

pub fn Language.rules(self) -> Rules<T> { Rules.new(@signatures, @conversions) }

// What `resolve` gives, as text.
pub fn Language.answer(self, expr: Expr<T>, wanted: T) -> Text {
  shown(@rules().resolve(expr, wanted))
}

// What `infer` gives, as text.
pub fn Language.inferred(self, expr: Expr<T>) -> Text { shown(@rules().infer(expr)) }

// What `resolve` gives, for an expression that it has to find ambiguous.
pub fn Language.ambiguity(self, expr: Expr<T>, wanted: T) -> Ambiguity<T> {
  :ambiguous(tie) = @rules().resolve(expr, wanted) else panic("{expr} isn't ambiguous")
  tie
}

// What `resolve` gives, for an expression that it has to refuse.
pub fn Language.refusal(self, expr: Expr<T>, wanted: T) -> Untypable<T> {
  :untypable(problem) = @rules().resolve(expr, wanted) else panic("{expr} isn't refused")
  problem
}

pub fn shown<T: Key + Copy + Owned + Shown>(outcome: Outcome<T>) -> Text {
  match outcome {
    :typed(tree) => "{tree} costs {tree.cost()}"
    :ambiguous(tie) => "{tie}"
    :untypable(problem) => "{problem}"
  }
}
