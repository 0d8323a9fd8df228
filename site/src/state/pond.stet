// The two tunes, the order of the changes between them, and the stage that the pool is at.
import random
import router
import widgets/toasts
import ../rules/tune { Tune }
import ../rules/growth { Growth }
import ../rules/recipe { Recipe }
import ../rules/songbook { Song }

pub table Role | title: Str | maturity: F64 {
  tadpole      | "Tadpole"  | 0.0
  frog         | "Frog"     | 1.0
}

data Pond { growth: Growth, stage: Int = 0 } where 0 <= stage <= growth.last_stage()

var pond = Pond { growth: Growth(Song.twinkle.tune(), Song.ode_to_joy.tune()).smoothed() }

pub live growth = @pond.growth
pub live stage = @pond.stage
pub live tune = @pond.growth.stages[@pond.stage]
pub live lap_steps = @growth.lap_steps()
pub live maturity = @growth.maturity(@stage)
pub live is_at_last_stage = @stage == @growth.last_stage()
pub live latest_change = @growth.changes.get(@stage - 1)
pub live next_change = @growth.changes.get(@stage)

pub fn go_to(wanted: Int) { @pond.stage = wanted.clamp(0, @growth.last_stage()) }

pub fn tune_of(role: Role) -> Tune {
  if role == :tadpole { @growth.tadpole } else { @growth.frog }
}

// The stages in between are all new, so the pool starts over, unless it's showing the frog.
pub fn set_tune(role: Role, written: Tune) {
  if written == tune_of(role) { return }
  (tadpole, frog) = if role == :tadpole {
    (written, @growth.frog)
  } else {
    (@growth.tadpole, written)
  }

  regrown = Growth(tadpole, frog).smoothed()
  shows_frog = @stage > 0 and @is_at_last_stage
  @pond = Pond { growth: regrown, stage: if shows_frog { regrown.last_stage() } else { 0 } }
}

fn reorder(reordered: Growth) { @pond = Pond { growth: reordered, stage: @stage } }

pub fn order_smoothly() { reorder(@growth.smoothed()) }

pub fn order_by_time() {
  reorder(@growth.following(@growth.changes.sorted_by(change => change.start())))
}

pub fn shuffle() {
  var wish = copy @growth.changes, dice = random.new(u32(Random.below(1 << 32)))
  dice.shuffle(edit wish)
  reorder(@growth.following(wish))
}

// Returns false if the change couldn't go all the way, because others had to stay ahead of it.
pub fn move_change(from: Int, to: Int) -> Bool {
  change = @growth.changes[from]
  reorder(@growth.with_change_moved(from, to))
  @growth.changes[to] == change
}

task open_link {
  tadpole = router.query("tadpole") else return
  if linked_growth(tadpole) is some(linked) {
    @pond = Pond { growth: linked }
  } else {
    toasts.show("The tunes in that link couldn't be read.", kind: :error)
  }
}

fn linked_growth(tadpole: Str) -> Growth? {
  Recipe { tadpole, frog: try router.query("frog"), order: router.query("order") else "" }.grow()
}
