// Looks for the order of changes that makes the tunes along the way smoothest. It only proposes an
// order, so none of the page's rules depends on it.
import ./change { Change }
import ./tune { Tune }

// How many half-made orders the search keeps. Six changes can be half done in 20 ways, so with six
// or fewer it misses nothing.
const beam_width = 20

// A tune is rough if it has wide leaps or long holes. Each is squared, so that one big one counts
// for more than several small ones. The tune repeats, so its last note leads to its first.
pub fn roughness(tune: Tune, lap_steps: Int) -> Int {
  notes = tune.notes()
  if notes.is_empty() { return lap_steps * lap_steps }
  var total = 0
  for at, note in notes {
    next = notes[(at + 1) % notes.size]
    leap = next.pitch - note.pitch
    hole = (next.start - note.end()).floor_mod(lap_steps)
    total += leap * leap + hole * hole
  }

  total
}

// Part of an order, the tune that it reaches, and the roughness of all of its stages so far.
data Route { done: List<Change>, remaining: List<Change>, tune: Tune, cost: Int }

// A way to make one of the routes a change longer.
data Branch { route: Int, change: Change, tune: Tune, cost: Int }

pub fn smooth_order(from: Tune, changes: [Change], lap_steps: Int) -> List<Change> {
  var routes: List<Route> = [Route { done: [], remaining: changes, tune: from, cost: 0 }]
  for _ in changes { routes = best_extensions(routes, lap_steps) }

  routes[0].done
}

fn best_extensions(routes: [Route], lap_steps: Int) -> List<Route> {
  var best = List<Route>()
  for branch in branches(routes, lap_steps).sorted_by(branch => branch.cost) {
    // Routes that reach the same tune have the same future, so only the cheapest is worth keeping.
    if best.any(route => route.tune == branch.tune) { continue }
    route = routes[branch.route]
    remaining = route.remaining.filter(change => change != branch.change)
    best.push(Route {
      done: route.done + [branch.change],
      remaining,
      tune: branch.tune,
      cost: branch.cost,
    })

    if best.size == beam_width { break }
  }

  best
}

fn branches(routes: [Route], lap_steps: Int) -> List<Branch> {
  var found = List<Branch>()
  for at, route in routes {
    for change in route.remaining {
      tune = try_change(route.tune, change) else continue
      found.push(Branch { route: at, change, tune, cost: route.cost + roughness(tune, lap_steps) })
    }
  }

  found
}

// Returns none if there isn't yet room for the change.
fn try_change(take tune: Tune, change: Change) -> Tune? {
  if change.taken() is some(note) { tune.remove(note) }
  if change.given() is some(note) {
    if not tune.has_room_for(note) { return none }
    tune.add(note)
  }

  tune
}
