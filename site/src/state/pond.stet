// The two tunes, the order of the changes between them, and the stage that the pool is at.
import router
import widgets/toasts
import ../rules/growth { Growth }
import ../rules/recipe { Recipe }
import ../rules/songbook { Song }

data Pond { growth: Growth, stage: Int = 0 } where 0 <= stage <= growth.last_stage()

var pond = Pond { growth: Growth(Song.twinkle.tune(), Song.ode_to_joy.tune()).smoothed() }

pub live growth = @pond.growth
pub live stage = @pond.stage
pub live tune = @pond.growth.stages[@pond.stage]
pub live lap_steps = @growth.lap_steps()
pub live maturity = @growth.maturity(@stage)
pub live is_at_last_stage = @stage == @growth.last_stage()
pub live latest_change = @growth.changes.get(@stage - 1)
pub live next_change = @growth.changes.get(@stage)

pub fn go_to(wanted: Int) { @pond.stage = wanted.clamp(0, @growth.last_stage()) }

task open_link {
  tadpole = router.query("tadpole") else return
  if linked_growth(tadpole) is some(linked) {
    @pond = Pond { growth: linked }
  } else {
    toasts.show("The tunes in that link couldn't be read.", kind: :error)
  }
}

fn linked_growth(tadpole: Str) -> Growth? {
  Recipe { tadpole, frog: try router.query("frog"), order: router.query("order") else "" }.grow()
}
