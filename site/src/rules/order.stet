// The order in which pairs are listed.

// Each pair is there once, and the lowest comes first.
pub spec fn is_rising(pairs: [Int]) -> Bool {
  every later in 0..pairs.size {
    every earlier in 0..later { pairs[earlier] < pairs[later] }
  }
}
