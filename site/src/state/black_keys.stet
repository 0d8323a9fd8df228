// Whether the grids have rows for the black keys, and how the page names them.
import storage
import ../rules/growth { Growth }
import ../rules/notation { Spelling }
import ../rules/black_keys_choice { BlackKeys }
import ./pond

live saved = storage.slot("black_keys", BlackKeys.off, on.outside_change: follow_other_tab())

pub var choice = @saved.value

pub live spelling = @choice.spelling

pub fn choose(wanted: BlackKeys) {
  if not wanted.can_show(pond.growth) { return }
  @choice = wanted
  @saved.set(wanted)
}

// This isn't saved until the tunes are, since opening a link saves nothing.
pub fn fit_to(growth: Growth, spelled: Spelling) { @choice = @choice.fitted_to(growth, spelled) }

pub fn save() {
  if @choice != @saved.value or @saved.has_failed { @saved.set(@choice) }
}

// The other tab may have chosen Off while this one shows a link's black keys.
fn follow_other_tab() {
  if @saved.value.can_show(pond.growth) { @choice = @saved.value }
}
