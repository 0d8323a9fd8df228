// A recipe is a growth written down, to be saved or shared. It may have been changed by hand, so
// the growth is always worked out afresh, and its order is only taken as a wish.
import json { Json }
import ./change { Change }
import ./growth { Growth }
import ./matching { changes_between }
import ./notation { Spelling }
import ./tune { Tune }

// The order has the place of each change in the list that matching gives.
pub data Recipe { tadpole: Text, frog: Text, order: Text = "" }
pub Recipe is Json

// Only a link is given a spelling, so that equal growths are saved as equal recipes.
pub fn Recipe.for_growth(growth: Growth, spelling: Spelling = :sharps) -> Recipe {
  claim never panics
  claim terminates

  Recipe {
    tadpole: notation.write(growth.tadpole, spelling),
    frog: notation.write(growth.frog, spelling),
    order: write_order(growth.changes, Growth(growth.tadpole, growth.frog).changes),
  }
}

// Returns none if either tune can't be read. With no order, it uses the smooth one.
pub fn Recipe.grow(self) -> Growth? {
  claim never panics
  claim terminates

  growth = Growth(try notation.parse(@tadpole), try notation.parse(@frog))
  wish = parse_order(@order, growth.changes)
  if wish.is_empty() { growth.smoothed() } else { growth.following(wish) }
}

pub fn Recipe.spelling(self) -> Spelling { notation.first_spelling("{@tadpole} {@frog}") }

// Whether it would give back this tune, without the cost of growing it.
pub fn Recipe.has(self, tune: Tune) -> Bool {
  claim result == (@grow() is some(growth) and (growth.tadpole == tune or growth.frog == tune))

  (some(tadpole), some(frog)) = (notation.parse(@tadpole), notation.parse(@frog)) else return false
  tune == tadpole or tune == frog
}

// A growth that's saved or shared comes back with the same tunes, and its changes in the same
// order.
pub proof fn grows_back(growth: Growth, spelling: Spelling) {
  claim Recipe.for_growth(growth, spelling).grow() is some(regrown)
    and regrown.tadpole == growth.tadpole
    and regrown.frog == growth.frog
    and regrown.changes == growth.changes

  notation.reads_back(growth.tadpole, spelling)
  notation.reads_back(growth.frog, spelling)
  order_reads_back(growth.changes, changes_between(growth.tadpole, growth.frog))
}

fn write_order(changes: [Change], matched: [Change]) -> Text {
  proved require every change in changes { matched.has(change) }
  claim result.word_list().size == changes.size
  claim every at, word in result.word_list() { change_at(word, matched) == changes[at] }

  places = changes.filter_map(change => matched.find(change))
  prove places.size == changes.size
  words = places.map(place => "{place}")
  proof notation.joined_words_come_apart(words)
  words.join(" ")
}

// Skips any word that isn't the place of a change.
fn parse_order(text: Str, matched: [Change]) -> List<Change> {
  claim if every word in text.word_list() { change_at(word, matched) is not none } {
    result.size == text.word_list().size
      and every at, word in text.word_list() { change_at(word, matched) == result[at] }
  }

  text.words().list().filter_map(place => matched.get(try place.to_int()))
}

spec fn change_at(place: [u8], matched: [Change]) -> Change? { matched.get(try parsed_int(place)) }

proof fn order_reads_back(changes: [Change], matched: [Change]) {
  require every change in changes { matched.has(change) }
  claim parse_order(write_order(changes, matched), matched) == changes
}

// Of the characters that a recipe is written with, only the space and # are special in an address.
pub fn Recipe.query(self) -> Text {
  "?tadpole={@tadpole}&frog={@frog}&order={@order}".replace(" ", "+").replace("#", "%23")
}
