// This file is only here for its proofs, and the package's users can't import it.
//
// A generic function is proved for the types that it's called with, so this calls each with Text.

import ./coerce { Conversion, Expr, FreeLoop, Outcome, Place, Rules, Signature }

pub fn resolve_text(
  signatures: [Signature<Text>],
  conversions: [Conversion<Text>],
  expr: Expr<Text>,
  wanted: Text,
) -> Outcome<Text> fails FreeLoop<Text> | TooDeep {
  Rules.new(signatures, conversions).resolve(expr, wanted)
}

pub fn costs_of_text(rules: Rules<Text>, expr: Expr<Text>) -> Map<Text, Int> fails TooDeep {
  rules.costs(expr)
}

pub fn ties_of_text(rules: Rules<Text>, expr: Expr<Text>, wanted: Text) -> List<Place<Text>>
    fails TooDeep {
  rules.ties(expr, wanted)
}

pub fn infer_text(rules: Rules<Text>, expr: Expr<Text>) -> Outcome<Text> fails TooDeep {
  rules.infer(expr)
}

pub fn infer_ties_of_text(rules: Rules<Text>, expr: Expr<Text>) -> List<Place<Text>> fails TooDeep {
  rules.infer_ties(expr)
}
