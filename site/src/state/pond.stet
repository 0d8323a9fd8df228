// The two tunes, the order of the changes between them, and the stage that the pool is at.
import ../rules/growth { Growth }
import ../rules/tune { Tune }

pub table Role | title: Str | maturity: F64 {
  tadpole      | "Tadpole"  | 0.0
  frog         | "Frog"     | 1.0
}

// `is_untouched_link` marks the pond that a link gave, and stays with it through Undo and Redo.
pub data Pond { growth: Growth, stage: Int = 0, is_untouched_link: Bool = false }
  where 0 <= stage <= growth.last_stage()

// It's only empty until opening.stet fills it, which is before anything is drawn.
pub var current = Pond { growth: Growth(Tune(), Tune()) }

// Counts the times that another order of the same changes has put another tune in the pool.
pub var retunings = 0

pub live growth = @current.growth
pub live stage = @current.stage
pub live tune = @current.growth.stages[@current.stage]
pub live lap_steps = @growth.lap_steps()
pub live maturity = @growth.maturity(@stage)
pub live is_at_last_stage = @stage == @growth.last_stage()
pub live latest_change = @growth.changes.get(@stage - 1)
pub live next_change = @growth.changes.get(@stage)

pub fn tune_of(role: Role) -> Tune {
  if role == :tadpole { @growth.tadpole } else { @growth.frog }
}

pub fn has_tunes(tadpole: Tune, frog: Tune) -> Bool {
  tadpole == @growth.tadpole and frog == @growth.frog
}

pub fn go_to(wanted: Int) { @current.stage = wanted.clamp(0, @growth.last_stage()) }

// This is for history.stet, which keeps Undo and Black keys up with it.
pub fn show(next: Pond) {
  is_reordering = has_tunes(next.growth.tadpole, next.growth.frog)
  if is_reordering and next.growth.stages[next.stage] != @tune { @retunings += 1 }
  @current = next
}
