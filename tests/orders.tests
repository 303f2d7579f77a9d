// A language with many ties, which the tests of ranks, pins, places and inferred types share.

import coerce { Conversion, Expr, Outcome, Rules, Signature, call, leaf }

pub type Kind = whole | decimal | bool | text

pub data Language { signatures: List<Signature<Kind>>, conversions: List<Conversion<Kind>> }

pub fn language() -> Language {
  Language {
    signatures: [
      signature("neg", [:whole], :whole),
      signature("neg", [:decimal], :decimal),
      signature("abs", [:whole], :whole),
      signature("abs", [:decimal], :decimal),
      signature("+", [:whole, :whole], :whole),
      signature("+", [:decimal, :decimal], :decimal),
      signature("*", [:whole, :whole], :whole),
      signature("*", [:decimal, :decimal], :decimal),
      signature("<", [:whole, :whole], :bool),
      signature("<", [:decimal, :decimal], :bool),
      signature("one", [], :whole),
      signature("one", [], :decimal),
    ],
    conversions: [
      Conversion { from: :whole, to: :decimal, cost: 1 },
      Conversion { from: :decimal, to: :whole, cost: 3, is_lossy: true },
    ],
  }
}

pub fn signature(
  operator: Str,
  parameters: [Kind],
  returns: Kind,
  rank: u32 = 0,
) -> Signature<Kind> {
  Signature { operator, parameters, returns, rank }
}

// Ranks the operator's signature that returns this type.
pub fn Language.ranking(take self, operator: Str, returns: Kind, rank: u32) -> Language {
  for edit each in @signatures {
    if each.operator == operator and each.returns == returns { each.rank = rank }
  }

  self
}

// Adds a conversion to text.
pub fn Language.showing(take self, from: Kind, cost: u32, rank: u32 = 0) -> Language {
  @conversions.push(Conversion { from, to: :text, cost, rank })
  self
}

pub fn Language.rules(self) -> Rules<Kind> { Rules.new(@signatures, @conversions) }

// The outcome as text.
pub fn Language.answer(self, expr: Expr<Kind>, wanted: Kind) -> Text {
  shown(@rules().resolve(expr, wanted))
}

// The same, with no wanted type.
pub fn Language.inferred(self, expr: Expr<Kind>) -> Text { shown(@rules().infer(expr)) }

fn shown(outcome: Outcome<Kind>) -> Text {
  match outcome {
    :typed(tree) => "{tree} costs {tree.cost()}"
    :ambiguous(tie) => "{tie}"
    :untypable(problem) => "{problem}"
  }
}

pub fn qty() -> Expr<Kind> { leaf("qty", :whole) }
pub fn price() -> Expr<Kind> { leaf("price", :decimal) }
pub fn neg(argument: Expr<Kind>) -> Expr<Kind> { call("neg", [argument]) }
pub fn abs(argument: Expr<Kind>) -> Expr<Kind> { call("abs", [argument]) }
pub fn plus(left: Expr<Kind>, right: Expr<Kind>) -> Expr<Kind> { call("+", [left, right]) }
pub fn times_price(left: Expr<Kind>) -> Expr<Kind> { call("*", [left, price()]) }
