// What `Rules.new` records about signatures that are declared more than once.

part of coerce

// Whether the positions lead to different signatures, and to each one's lowest rank.
spec fn are_without_repeats<T: Key + Copy + Owned>(
  positions: [Size],
  group: [Signature<T>],
) -> Bool {
  opaque
  (every position in positions { position < group.size })
    and (every later in 0..positions.size {
      every earlier in 0..later { group[positions[earlier]] != group[positions[later]] }
    })
    and every each in group {
      any position in positions {
        group[position].parameters == each.parameters
          and group[position].returns == each.returns
          and group[position].rank <= each.rank
      }
    }
}
