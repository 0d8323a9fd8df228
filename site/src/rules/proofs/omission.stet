// Why what the listener is told of a change that's left out is true.
part of omission

proof fn fates_are_true(frog: Tune, change: Change, new_frog: Tune) {
  require every note: Note { new_frog.has(note) == is_in_frog_without(note, frog, change) }
  require if change.taken() is some(stays) { not frog.has(stays) }
  claim every note in frog.notes() {
    (fate_of(note, change) == :erased) == is_erased(note, change, new_frog)
  }

  claim every note in frog.notes() {
    (fate_of(note, change) == :shortened) == is_shortened(note, change, new_frog)
  }
}

proof fn order_is_kept(left: [Change], others: [Change], changes: [Change], at: Int) {
  require 0 <= at < changes.size and others == changes[..at] + changes[at + 1..]
  require keep_their_order(left, others)
  claim keep_their_order(left, changes)
}
