// Why what the listener is told of a change that's left out is true.
part of leaving_out

proof fn fates_are_true(frog: Tune, change: Change, new_frog: Tune) {
  require every note: Note { new_frog.has(note) == is_in_frog_without(note, frog, change) }
  require if change.taken() is some(stays) { not frog.has(stays) }
  claim every note in frog.notes() {
    (fate_of(note, change) == :erased) == is_erased(note, change, new_frog)
  }

  claim every note in frog.notes() {
    (fate_of(note, change) == :shortened) == is_shortened(note, change, new_frog)
  }
}

proof fn order_is_kept(left: [Change], others: [Change], changes: [Change], at: Int) {
  require 0 <= at < changes.size and others == changes[..at] + changes[at + 1..]
  require keep_their_order(left, others)
  claim keep_their_order(left, changes)
}

// What's left of the changes that had been made comes first, and then what's left of the rest.
proof fn made_come_first(
  changes: [Change],
  others: [Change],
  at: Int,
  stage: Int,
  needed: [Change],
) {
  require 0 <= at < changes.size and others == changes[..at] + changes[at + 1..]
  require 0 <= stage <= changes.size

  spec others_made = if at < stage { stage - 1 } else { stage }
  spec left = changes_left(others, changes[at], needed)
  spec made = changes_left(others[..others_made], changes[at], needed).size
  claim made <= left.size
  claim all_stem_from(left[..made], changes[..stage])
  claim all_stem_from(left[made..], changes[stage..])

  left_in_two_parts(others, others_made, changes[at], needed)
}

proof fn left_in_two_parts(others: [Change], at: Int, left_out: Change, needed: [Change]) {
  require 0 <= at <= others.size
  claim changes_left(others, left_out, needed)
    == changes_left(others[..at], left_out, needed) + changes_left(others[at..], left_out, needed)
}
