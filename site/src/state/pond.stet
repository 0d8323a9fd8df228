// The two tunes, the order of the changes between them, and the stage that the pool is at.
import ../rules/growth { Growth }
import ../rules/songbook { Song }

data Pond { growth: Growth, stage: Int = 0 } where 0 <= stage <= growth.last_stage()

var pond = Pond { growth: Growth(Song.twinkle.tune(), Song.ode_to_joy.tune()).smoothed() }

pub live growth = @pond.growth
pub live stage = @pond.stage
pub live tune = @pond.growth.stages[@pond.stage]
pub live lap_steps = @growth.lap_steps()
pub live maturity = @growth.maturity(@stage)
pub live is_at_last_stage = @stage == @growth.last_stage()
pub live latest_change = @growth.changes.get(@stage - 1)
pub live next_change = @growth.changes.get(@stage)

pub fn go_to(wanted: Int) { @pond.stage = wanted.clamp(0, @growth.last_stage()) }
