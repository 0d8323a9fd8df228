// A recipe is a growth written down, to be saved or shared. It may have been changed by hand, so
// the growth is always worked out afresh, and its order is only taken as a wish.
import json { Json }
import ./growth { Growth }
import ./notation

// The order has the place of each change in the list that matching gives.
pub data Recipe { tadpole: Text, frog: Text, order: Text = "" }
pub Recipe is Json

pub fn Recipe.for_growth(growth: Growth) -> Recipe {
  matched = Growth(growth.tadpole, growth.frog).changes
  places = growth.changes.filter_map(change => matched.find(change))
  Recipe {
    tadpole: notation.write(growth.tadpole),
    frog: notation.write(growth.frog),
    order: places.map(place => "{place}").join(" "),
  }
}

// Returns none if either tune can't be read. With no order, it uses the smooth one.
pub fn Recipe.grow(self) -> Growth? {
  growth = Growth(try notation.parse(@tadpole), try notation.parse(@frog))
  wish = @order.words().list().filter_map(place => growth.changes.get(try place.to_int()))
  if wish.is_empty() { growth.smoothed() } else { growth.following(wish) }
}

// Of the characters that a recipe is written with, only the space is special in an address.
pub fn Recipe.query(self) -> Text {
  "?tadpole={@tadpole}&frog={@frog}&order={@order}".replace(" ", "+")
}
