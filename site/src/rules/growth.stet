// A growth is the whole way from one tune to another. Its claims are the rules of the page.
import ./change { Change, are_in_safe_order, connect, is_small, most_changes }
import ./matching
import ./note { Note, steps_per_bar }
import ./order {
  are_same_changes, can_be_followed, is_as_near_as_it_can_be, is_free_to_move, is_moved,
}
import ./smoothing
import ./stages { differ_by, is_drawn_from, keeps_shared_notes, stages_between }
import ./tune { Tune }

// Every stage is a Tune, so none has notes that overlap or a note of zero length.
pub type Growth {
  pub readonly tadpole: Tune,
  pub readonly frog: Tune,
  pub readonly changes: List<Change>,
  pub readonly stages: List<Tune>,
}
  claim @stages.size == @changes.size + 1 and @changes.size <= most_changes
  // The first and last stages are exactly the two tunes.
  claim @stages[0] == @tadpole and @stages[@changes.size] == @frog
  // Neighboring stages differ by the one change that's listed between them.
  claim every at, change in @changes { differ_by(@stages[at], @stages[at + 1], change) }
  // Each of those changes is small.
  claim every change in @changes { is_small(change) }
  // A note that both tunes have never moves.
  claim every stage in @stages { keeps_shared_notes(stage, @tadpole, @frog) }
  // No stage has a note that's in neither tune.
  claim every stage in @stages { is_drawn_from(stage, @tadpole, @frog) }
  // Whatever their order, the changes are those that matching finds, so the series stays short.
  claim if matching.changes_between(@tadpole, @frog) returns matched {
    are_same_changes(@changes, matched)
  }
  // This is what lets the changes be put in another order.
  claim connect(@changes, @tadpole, @frog) and are_in_safe_order(@changes)

pub fn Growth.new(tadpole: Tune, frog: Tune) -> Growth {
  claim result.tadpole == tadpole and result.frog == frog
  claim result.changes == matching.changes_between(tadpole, frog)
  claim never panics
  claim terminates

  by_way_of(matching.changes_between(tadpole, frog), tadpole, frog)
}

fn by_way_of(take changes: List<Change>, tadpole: Tune, frog: Tune) -> Growth {
  proved require connect(changes, tadpole, frog) and are_in_safe_order(changes)
  proved require every change in changes { is_small(change) }
  proved require changes.size <= most_changes
  proved require if matching.changes_between(tadpole, frog) returns matched {
    are_same_changes(changes, matched)
  }

  stages = stages_between(tadpole, frog, changes)
  Growth { tadpole, frog, changes, stages }
}

// The same growth, with its changes as near to the order of `wish` as is safe.
pub fn Growth.following(self, wish: [Change]) -> Growth {
  claim is_reordering(result, self)
  claim if can_be_followed(wish, @changes) { result.changes == wish }
  claim never panics
  claim terminates

  by_way_of(order.following(@changes, wish), @tadpole, @frog)
}

pub fn Growth.with_change_moved(self, from: Int, to: Int) -> Growth {
  require 0 <= from < @changes.size and 0 <= to < @changes.size
  claim is_reordering(result, self)
  claim if is_free_to_move(@changes, from, to) { is_moved(result.changes, @changes, from, to) }
  claim is_as_near_as_it_can_be(result.changes, @changes[from], to)
  claim never panics
  claim terminates

  by_way_of(order.moved(@changes, from, to), @tadpole, @frog)
}

// The search can miss the best order, so one that someone found by hand is kept if it's smoother.
pub fn Growth.smoothed(self) -> Growth {
  claim is_reordering(result, self)
  claim result.roughness_in_quarters() <= @roughness_in_quarters()
  claim never panics
  claim terminates

  found = @following(smoothing.smooth_order(@tadpole, @changes, @lap_steps()))
  if found.roughness_in_quarters() < @roughness_in_quarters() { found } else { self }
}

// Makes a stage the new tadpole. Its notes are matched with the frog's afresh, which now and then
// calls for other changes than those that were left.
pub fn Growth.from_stage(self, stage: Int) -> Growth {
  require 0 <= stage <= @last_stage()
  claim result.tadpole == @stages[stage] and result.frog == @frog

  // The listener gets the rest of the list as it stood, or else what two new tunes would get.
  claim if are_same_changes(@changes[stage..], Growth(@stages[stage], @frog).changes) {
    result.changes == @changes[stage..]
  } else {
    result == Growth(@stages[stage], @frog).smoothed()
  }

  claim never panics
  claim terminates

  Growth(@stages[stage], @frog).in_order_or_smoothed(@changes[stage..])
}

pub fn Growth.in_order_or_smoothed(self, wish: [Change]) -> Growth {
  claim is_reordering(result, self)
  claim if can_be_followed(wish, @changes) { result.changes == wish } else { result == @smoothed() }

  kept = @following(wish)
  if kept.changes == wish { kept } else { @smoothed() }
}

pub fn Growth.roughness_in_quarters(self) -> Int {
  claim never panics
  claim terminates

  lap_steps = @lap_steps()
  @stages.sum(stage => smoothing.roughness_in_quarters(stage, lap_steps))
}

pub spec fn is_reordering(a: Growth, b: Growth) -> Bool {
  a.tadpole == b.tadpole and a.frog == b.frog and are_same_changes(a.changes, b.changes)
}

pub fn Growth.last_stage(self) -> Int { @changes.size }

// How far along a stage is, from 0 for the tadpole to 1 for the frog.
pub fn Growth.maturity(self, stage: Int) -> F64 { F64(stage) / F64(max(1, @last_stage())) }

// A lap takes as many whole bars as the longer tune needs.
pub fn Growth.lap_steps(self) -> Int {
  claim result is 8 | 16 | 24 | 32

  // Every note of every stage ends within the lap.
  claim every stage in @stages { ends_by(stage, result) }

  // It has no bar to spare.
  claim result == 8 or not (ends_by(@tadpole, result - 8) and ends_by(@frog, result - 8))

  max(1, max(@tadpole.end(), @frog.end()).ceil_div(steps_per_bar)) * steps_per_bar
}

pub spec fn ends_by(tune: Tune, step: Int) -> Bool {
  every note: Note {
    if tune.has(note) { note.start + note.length <= step }
  }
}

// Which of the two tunes a note belongs to.
pub type Origin = tadpole | both | frog

pub fn Growth.origin_of(self, note: Note) -> Origin {
  if not @frog.has(note) { :tadpole } else if @tadpole.has(note) { :both } else { :frog }
}
