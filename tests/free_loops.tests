// Which loops of conversions get a language refused, by example and then for every small language.

import coerce { Conversion, FreeLoop, Rules }
import ./model { Model, type_count }

fn free(from: Str, to: Str) -> Conversion<Text> { Conversion { from, to, cost: 0 } }

test "a loop of free conversions is refused, and only its own types are named" {
  conversions = [free("char", "text"), free("text", "varchar"), free("varchar", "text")]
  expect Rules<Text>.new([], conversions) fails FreeLoop { types: ["text", "varchar"] }
  expect "{FreeLoop<Text> { types: ["text", "varchar"] }}"
    == "the conversions between text, varchar form a loop that costs nothing, so give one of them a cost or a rank"
}

test "a loop's types are named in the order that its conversions go" {
  conversions = [free("a", "b"), free("c", "a"), free("b", "c")]
  expect Rules<Text>.new([], conversions) fails FreeLoop { types: ["a", "b", "c"] }
}

test "a lossy conversion can close a free loop too" {
  back = Conversion { ..free("b", "a"), is_lossy: true }
  expect Rules<Text>.new([], [free("a", "b"), back]) fails FreeLoop { .. }
}

test "a loop is accepted if one of its steps has a cost" {
  _ = Rules<Text>.new(
    [],
    [free("a", "b"), free("b", "c"), Conversion { ..free("c", "a"), cost: 1 }],
  )
}

test "a loop that costs nothing is accepted if one of its steps has a rank" {
  there = Conversion { ..free("a", "b"), rank: each(0, 1) }
  back = Conversion { ..free("b", "a"), rank: 7 }
  expect Rules<Text>.new([], [there, back]) succeeds
}

test "a conversion that's declared twice closes a free loop at its lowest rank" {
  var conversions: List<Conversion<Text>> = [
    free("a", "b"),
    Conversion { ..free("b", "a"), rank: 1 },
  ]
  conversions.insert(each(0, 2), free("b", "a"))
  expect Rules<Text>.new([], conversions) fails FreeLoop { types: ["a", "b"] | ["b", "a"] }
}

test "free conversions may meet without forming a loop" {
  _ = Rules<Text>.new([], [free("a", "b"), free("a", "c"), free("b", "d"), free("c", "d")])
}

test "a free conversion from a type to itself isn't a loop" {
  _ = Rules<Text>.new([], [free("a", "a")])
}

// The language is refused just if it has a free loop, and then a real one is named.
fn check_loops(model: Model) {
  _ = Rules<Int>.new([], model.conversions) catch refusal {
    expect model.is_free_loop(refusal.types)
    return
  }

  expect not model.has_free_loop()
}

// What a conversion may be declared with. The last two are declared twice.
const costs_and_ranks: List<List<(u32, u32)>> = [
  [],
  [(0, 0)],
  [(0, 1)],
  [(1, 0)],
  [(0, 1), (0, 0)],
  [(0, 1), (1, 0)],
]

test "each way to join three types is refused just if a loop has no cost and no rank" {
  pairs = [(0, 1), (1, 0), (1, 2), (2, 1), (0, 2), (2, 0)]
  for chosen in 0..costs_and_ranks.size.pow(pairs.size) {
    var model = Model { signatures: [], conversions: [] }, left = chosen
    for (from, to) in pairs {
      for (cost, rank) in costs_and_ranks[left % costs_and_ranks.size] {
        model.conversions.push(Conversion { from, to, cost, rank })
      }

      left /= costs_and_ranks.size
    }

    check_loops(model)
  }
}

test "each way to join four types for free is refused just if it loops, and a real loop is named" {
  for chosen in 0..1 << (type_count * type_count) {
    var model = Model { signatures: [], conversions: [] }
    for bit in 0..type_count * type_count {
      if (chosen >> bit) % 2 == 0 { continue }
      model.conversions.push(Conversion { from: bit / type_count, to: bit % type_count, cost: 0 })
    }

    check_loops(model)
  }
}
