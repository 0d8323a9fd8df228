// Why the changes that a move pushes along are on the same side of it in every safe order.
part of order

proof fn stay_ahead(changes: [Change], start: Int, at: Int, other: [Change], other_at: Int) {
  require can_be_followed(other, changes)
  require 0 <= start <= at < changes.size and 0 <= other_at < other.size
  require other[other_at] == changes[at] and must_stay_ahead(changes, start, at)
  claim every earlier in start..=at { other[..=other_at].has(changes[earlier]) }
  decreases at - start

  if start < at { stay_ahead(changes, start + 1, at, other, other_at) }
}

proof fn stay_behind(changes: [Change], at: Int, end: Int, other: [Change], other_at: Int) {
  require can_be_followed(other, changes)
  require 0 <= at < end <= changes.size and 0 <= other_at < other.size
  require other[other_at] == changes[at] and must_stay_behind(changes, at, end)
  claim every later in at..end { other[other_at..].has(changes[later]) }
  decreases end

  if at + 1 < end { stay_behind(changes, at, end - 1, other, other_at) }
}
