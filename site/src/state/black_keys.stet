// Whether the grids have rows for the black keys, and how the page names them.
import ../rules/growth { Growth }
import ../rules/notation { Spelling }
import ../rules/rows { BlackKeys }
import ./pond

pub var choice = BlackKeys.off

pub live spelling = @choice.spelling

pub fn choose(wanted: BlackKeys) {
  if wanted.can_show(pond.growth) { @choice = wanted }
}

pub fn fit_to(growth: Growth, spelled: Spelling) { @choice = @choice.fitted_to(growth, spelled) }
