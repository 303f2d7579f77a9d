// Which loops of conversions get a language refused.

import coerce { Conversion, FreeLoop, Rules }

fn free(from: Str, to: Str) -> Conversion<Text> { Conversion { from, to, cost: 0 } }

test "a loop of free conversions is refused, and only its own types are named" {
  conversions = [free("char", "text"), free("text", "varchar"), free("varchar", "text")]
  expect Rules<Text>.new([], conversions) fails FreeLoop { types: ["text", "varchar"] }
  expect "{FreeLoop<Text> { types: ["text", "varchar"] }}"
    == "the conversions between text, varchar form a loop that costs nothing, so give one of them a cost or a rank"
}

test "a loop's types are named in the order that its conversions go" {
  conversions = [free("a", "b"), free("c", "a"), free("b", "c")]
  expect Rules<Text>.new([], conversions) fails FreeLoop { types: ["a", "b", "c"] }
}

test "a lossy conversion can close a free loop too" {
  back = Conversion { ..free("b", "a"), is_lossy: true }
  expect Rules<Text>.new([], [free("a", "b"), back]) fails FreeLoop { .. }
}

test "a loop is accepted if one of its steps has a cost" {
  _ = Rules<Text>.new(
    [],
    [free("a", "b"), free("b", "c"), Conversion { ..free("c", "a"), cost: 1 }],
  )
}

test "a loop that costs nothing is accepted if one of its steps has a rank" {
  there = Conversion { ..free("a", "b"), rank: each(0, 1) }
  back = Conversion { ..free("b", "a"), rank: 7 }
  expect Rules<Text>.new([], [there, back]) succeeds
}

test "a conversion that's declared twice closes a free loop at its lowest rank" {
  var conversions: List<Conversion<Text>> = [
    free("a", "b"),
    Conversion { ..free("b", "a"), rank: 1 },
  ]
  conversions.insert(each(0, 2), free("b", "a"))
  expect Rules<Text>.new([], conversions) fails FreeLoop { types: ["a", "b"] | ["b", "a"] }
}

test "free conversions may meet without forming a loop" {
  _ = Rules<Text>.new([], [free("a", "b"), free("a", "c"), free("b", "d"), free("c", "d")])
}

test "a free conversion from a type to itself isn't a loop" {
  _ = Rules<Text>.new([], [free("a", "a")])
}
