// A small formula language, which the other tests share.

import coerce { Conversion, Expr, Rules, Signature, leaf }

pub type Kind = whole | decimal | date | text

pub fn signature(operator: Str, parameters: [Kind], returns: Kind) -> Signature<Kind> {
  Signature { operator, parameters, returns }
}

pub fn formula_rules() -> Rules<Kind> {
  Rules.new(
    [
      signature("+", [:whole, :whole], :whole),
      signature("+", [:decimal, :decimal], :decimal),
      signature("+", [:date, :whole], :date),
      signature("abs", [:whole], :whole),
      signature("abs", [:decimal], :decimal),
      signature("&", [:text, :text], :text),
      signature("year", [:date], :whole),
      signature("today", [], :date),
    ],
    [
      Conversion { from: :whole, to: :decimal, cost: 1 },
      Conversion { from: :decimal, to: :whole, cost: 3, is_lossy: true },
      Conversion { from: :decimal, to: :text, cost: 5 },
      Conversion { from: :date, to: :text, cost: 4 },
    ],
  )
}

pub fn whole(label: Str) -> Expr<Kind> { leaf(label, :whole) }
pub fn decimal(label: Str) -> Expr<Kind> { leaf(label, :decimal) }
pub fn date(label: Str) -> Expr<Kind> { leaf(label, :date) }
pub fn text(label: Str) -> Expr<Kind> { leaf(label, :text) }
