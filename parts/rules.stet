// A language's signatures and conversions, indexed for lookup.

part of coerce

// Build this once, and use it for any number of expressions.
pub type Rules<T: Key + Copy + Owned> {
  by_operator: Map<Text, Overloads<T>>,
  by_source: Map<T, List<Conversion<T>>>,
  by_target: Map<T, List<Conversion<T>>>,
}
  claim every operator, overloads in @by_operator {
    every each in overloads.declared { each.operator == operator }
  }
  claim every source, group in @by_source {
    every each in group { each.from == source }
  }
  claim every target, group in @by_target {
    every each in group { each.to == target }
  }
  claim every each: Conversion<T> {
    @has_conversion(each) == (@by_target.get(each.to) is some(group) and group.has(each))
  }

// One operator's signatures. Typing goes through all that were `declared`, but a place lists one
// that was declared twice only once, and finding the repeats at each place would be slow. So
// `without_repeats` has the position of each one's lowest rank, in the order first declared.
type Overloads<T: Key + Copy + Owned> { declared: List<Signature<T>>, without_repeats: List<Size> }
  claim are_without_repeats(@without_repeats, @declared)

// Each of these types converts to the next with cost 0 and rank 0, and the last to the first. A
// value could go around any number of times, so it would have endlessly many equally good typings.
pub data FreeLoop<T: Key + Copy + Owned> { types: List<T> }

// A conversion from a type to itself is ignored, so a table of costs may include its diagonal.
pub fn Rules.new(signatures: [Signature<T>], conversions: [Conversion<T>]) -> Rules<T>
    fails FreeLoop<T> {
  claim if succeeds {
    every each: Signature<T> { result.has_signature(each) == signatures.has(each) }
  }

  claim if succeeds {
    every each: Conversion<T> {
      result.has_conversion(each) == (conversions.has(each) and each.from != each.to)
    }
  }

  useful = conversions.filter(conversion => conversion.from != conversion.to)
  refuse_free_loops(useful)

  Rules {
    by_operator: to_overloads(signatures.group_by(signature => signature.operator)),
    by_source: useful.group_by(conversion => conversion.from),
    by_target: useful.group_by(conversion => conversion.to),
  }
}

fn to_overloads<T: Key + Copy + Owned>(
  take groups: Map<Text, List<Signature<T>>>,
) -> Map<Text, Overloads<T>> {
  claim every operator, group in old groups {
    result.get(operator) is some(overloads) and overloads.declared == group
  }

  claim every operator, _ in result { (old groups).has(operator) }

  var by_operator = Map<Text, Overloads<T>>()
  for operator, declared in take groups {
    without_repeats = positions_without_repeats(declared)
    by_operator.put(operator, Overloads { declared, without_repeats })
  }

  by_operator
}

fn positions_without_repeats<T: Key + Copy + Owned>(group: [Signature<T>]) -> List<Size> {
  claim are_without_repeats(result, group)

  var lowest = Map<([T], read T), Size>()
  lowest.reserve(group.size)
  for at, signature in group {
    invariant every types, position in lowest {
      position < at and types == (group[position].parameters[..], group[position].returns)
    }

    invariant every done in 0..at {
      lowest.get((group[done].parameters[..], group[done].returns)) is some(position)
        and group[position].rank <= group[done].rank
    }

    edit kept = lowest.get_or_insert((signature.parameters[..], signature.returns), at)
    if signature.rank < group[kept].rank { kept = at }
  }

  lowest.values()
}

fn refuse_free_loops<T: Key + Copy + Owned>(conversions: [Conversion<T>]) fails FreeLoop<T> {
  free = conversions
    .filter(conversion => conversion.score() == (0, 0))
    .group_by(conversion => conversion.from)

  // A type with no free way out can't be on a loop, so it needs no node.
  types = free.keys()
  var node_of = Map<T, Int>()
  for node, each_type in types { node_of[each_type] = node }
  successors = free.map((_, ways_out) => ways_out.filter_map(way => node_of.get(way.to)))

  _ = Graph.of_lists(successors).reverse_toposort() catch cycle {
    fail FreeLoop { types: cycle.nodes.map(node => types[node]) }
  }
}

fn Rules.signatures_of(self, operator: Str) -> [Signature<T>] {
  overloads = @by_operator.get(operator) else return []
  overloads.declared
}

fn Rules.conversions_from(self, source: T) -> [Conversion<T>] { @by_source.get(source) else [] }

fn Rules.conversions_to(self, target: T) -> [Conversion<T>] { @by_target.get(target) else [] }
