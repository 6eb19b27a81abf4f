part of limits

spec fn without(rests: [Span], at: Int) -> [Span] {
  require 0 <= at < rests.size

  rests[..at] + rests[at + 1..]
}

// `best_of` decides on the last period first, but any other would do.
proof fn chooses_any_first(rests: [Span], at: Int, most: Int) {
  require 0 <= at < rests.size, most >= 1
  claim best_of(rests, most) == max(
    best_of(without(rests, at), most),
    best_of(without(rests, at), most - 1) + rests[at].end - rests[at].start,
  )
  decreases rests.size

  others = rests[..rests.size - 1]
  if at < others.size {
    chooses_any_first(others, at, most)
    if most > 1 { chooses_any_first(others, at, most - 1) }
  }
}

proof fn order_is_ignored(a: [Span], b: [Span], most: Int) {
  require is_permutation(a, b)
  claim best_of(a, most) == best_of(b, most)
  decreases a.size

  if a.last() is some(last) and most >= 1 {
    at = b.find(last) else 0
    others = a[..a.size - 1]
    order_is_ignored(others, without(b, at), most)
    order_is_ignored(others, without(b, at), most - 1)
    chooses_any_first(b, at, most)
  }
}

proof fn longest_are_best(rests: [Span], most: Int) {
  require most >= 0
  require every j in 0..rests.size {
    every i in 0..j {
      rests[i].end - rests[i].start >= rests[j].end - rests[j].start
    }
  }

  claim best_of(rests, most) == rests[..min(most, rests.size)].sum(rest => rest.end - rest.start)
  decreases rests.size

  if rests.size > 0 and most > 0 {
    longest_are_best(rests[..rests.size - 1], most)
    longest_are_best(rests[..rests.size - 1], most - 1)
  }
}
