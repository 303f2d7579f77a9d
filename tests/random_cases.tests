// Draws the random languages and expressions that tests/against_model.tests tries.

import coerce { Conversion, Expr, Signature }
import random
import ./model { Model, pin_to, type_count }

pub type Extras = plain | ranks | ranks_and_pins | aliases

// With no wanted type, `any_type` is one to ask `resolve` for if the expression can have none.
pub data Case { model: Model, expr: Expr<Int>, wanted: Int?, any_type: Int }

pub fn random_case(seed: u16, extras: Extras, names_type: Bool) -> Case {
  var rng = random.new(u64(seed))
  var model = random_model(edit rng)

  // Aliases give each node many more typings to list.
  size = 1 + rng.below(if extras == :aliases { 3 } else { 6 })
  var expr = random_expr(edit rng, size)
  wanted: Int? = if names_type { rng.below(type_count) } else { none }
  if extras != :plain { add_ranks(edit model, edit rng) }
  if extras == :aliases { add_aliases(edit model, edit rng) }
  if extras == :ranks_and_pins { add_pins(model, edit rng, edit expr) }
  Case { model, expr, wanted, any_type: rng.below(type_count) }
}

// One operator is for no arguments or one, the next for two or three, and so on.
fn operator_for(argument_count: Int) -> Text { "op{argument_count / 2}" }

fn random_model(edit rng: random.Rng) -> Model {
  var model = Model { signatures: [], conversions: [] }
  for _ in 0..10 + rng.below(16) {
    arity = rng.below(4)
    parameters = List.filled_by(arity, _ => rng.below(type_count))
    model.signatures.push_unique(Signature {
      operator: operator_for(arity),
      parameters,
      returns: rng.below(type_count),
    })
  }

  for _ in 0..rng.below(9) {
    model.conversions.push_unique(Conversion {
      from: rng.below(type_count),
      to: rng.below(type_count),
      cost: u32(rng.below(3)),
      is_lossy: rng.below(4) == 0,
    })
  }

  model
}

// The number of typings grows exponentially, so the tree has only the given number of nodes.
fn random_expr(edit rng: random.Rng, size: Int) -> Expr<Int> {
  allows_loss = rng.below(2) == 0
  if size == 1 and rng.below(8) > 0 {
    return Expr { node: :leaf("x{rng.below(9)}", rng.below(type_count)), allows_loss }
  }

  var arguments = List<Expr<Int>>(), left = size - 1
  while left > 0 {
    share = 1 + rng.below(left)
    arguments.push(random_expr(edit rng, share))
    left -= share
  }

  operator = operator_for(if rng.below(20) == 0 { rng.below(5) } else { arguments.size })
  Expr { node: :call(operator, arguments), allows_loss }
}

// Gives some of the declarations a rank, and declares a few again with another.
fn add_ranks(edit model: Model, edit rng: random.Rng) {
  for edit signature in model.signatures { signature.rank = u32(rng.below(4) / 2) }
  for edit conversion in model.conversions { conversion.rank = u32(rng.below(4) / 2) }
  for _ in 0..rng.below(8) {
    if rng.choice(model.signatures) is some(twin) {
      model.signatures.push_unique(Signature { ..twin, rank: u32(rng.below(3)) })
    }

    if rng.choice(model.conversions) is some(twin) {
      model.conversions.push_unique(Conversion { ..twin, rank: u32(rng.below(3)) })
    }
  }
}

// Joins two or more types in a loop that costs nothing, and gives most of its steps a rank.
fn add_aliases(edit model: Model, edit rng: random.Rng) {
  var types = List.filled_by(type_count, n => n)
  rng.shuffle(edit types)
  count = 2 + rng.below(type_count - 1)
  for at in 0..count {
    model.conversions.push_unique(Conversion {
      from: types[at],
      to: types[(at + 1) % count],
      cost: 0,
      is_lossy: rng.below(4) == 0,
      rank: u32(rng.below(3)),
    })
  }
}

// Pins some of the calls, mostly to a signature that's declared for their number of arguments.
fn add_pins(model: Model, edit rng: random.Rng, edit expr: Expr<Int>) {
  :call(operator, arguments) = edit expr.node else return
  for edit argument in arguments { add_pins(model, edit rng, edit argument) }
  if rng.below(3) > 0 { return }

  is_wild = rng.below(6) == 0
  choices = model.signatures.filter(
    each => is_wild or each.operator == operator and each.parameters.size == arguments.size
  )

  expr.pin = rng.choice(choices).map(signature => pin_to(signature))
}
