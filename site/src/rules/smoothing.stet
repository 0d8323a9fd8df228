// Looks for the order of changes that makes the tunes along the way smoothest. It only proposes an
// order, so none of the page's rules depends on it.
import ./change { Change, any_takes, are_in_safe_order, most_changes }
import ./keyboard { height, top_height }
import ./note { Note, step_count }
import ./tune { Tune }

part proofs/smoothing

// How many half-made orders the search keeps. Six changes can be half done in 20 ways, so with six
// or fewer it misses nothing.
const beam_width = 20

pub type LapSteps = Int where 1 <= it <= step_count

// No note or tune is rougher than these, which shows that adding them up can't overflow.
const roughest_note = top_height * top_height + 4 * step_count * step_count
const roughest_tune = roughest_note * step_count

// A tune is rough if it has wide leaps or long holes. Each is squared, so that one big one counts
// for more than several small ones. The tune repeats, so its last note leads to its first.
// Leaps are counted in white keys and holes in steps. A leap may end in a half, so this works with
// twice each, and gives the roughness in quarters.
pub fn roughness_in_quarters(tune: Tune, lap_steps: LapSteps) -> Int {
  claim 0 <= result <= roughest_tune

  notes = tune.notes()
  if notes.is_empty() { return 4 * lap_steps * lap_steps }
  var total = 0
  for at, note in notes {
    next = notes[(at + 1) % notes.size]
    leap = height(next.pitch) - height(note.pitch)
    hole = 2 * (next.start - note.end()).floor_mod(lap_steps)
    total += leap * leap + hole * hole
  }

  total
}

// Part of an order, the tune that it reaches, and the roughness of all of its stages so far.
type Route { done: List<Change>, remaining: List<Change>, tune: Tune, cost: Int }
  // No route is a dead end.
  claim can_finish(@tune, @remaining)
  claim @done.size + @remaining.size <= most_changes
  claim 0 <= @cost <= @done.size * roughest_tune

// The changes are in a safe order, and their new notes only need the room of notes that they take.
pub spec fn can_finish(tune: Tune, changes: [Change]) -> Bool {
  are_in_safe_order(changes) and every change in changes {
    if change.given() is some(given) {
      (every note: Note {
        if tune.has(note) and note.overlaps(given) { any_takes(changes, note) }
      })
        and every other in changes {
          if other.given() is some(note) and note.overlaps(given) { other == change }
        }
    }
  }
}

// A way to make one of the routes a change longer.
data Branch { route: Int, change: Change, tune: Tune, cost: Int }

pub fn smooth_order(from: Tune, changes: [Change], lap_steps: LapSteps) -> List<Change> {
  proved require can_finish(from, changes) and changes.size <= most_changes
  claim never panics
  claim terminates

  var routes: List<Route> = [Route { done: [], remaining: changes, tune: from, cost: 0 }]
  for made in 0..changes.size {
    invariant every route in routes { route.remaining.size == changes.size - made }

    routes = best_extensions(routes, lap_steps)
  }

  routes[0].done
}

fn best_extensions(routes: [Route], lap_steps: LapSteps) -> List<Route> {
  proved require not routes.is_empty()
  proved require every route in routes { route.remaining.size == routes[0].remaining.size > 0 }
  claim not result.is_empty()
  claim every route in result { route.remaining.size == routes[0].remaining.size - 1 }

  var best = List<Route>()
  for at, branch in branches(routes, lap_steps).sorted_by(branch => branch.cost) {
    invariant at == 0 or not best.is_empty()
    invariant every route in best { route.remaining.size == routes[0].remaining.size - 1 }

    // Routes that reach the same tune have the same future, so only the cheapest is worth keeping.
    if best.any(route => route.tune == branch.tune) { continue }
    route = routes[branch.route]
    remaining = route.remaining.filter(change => change != branch.change)
    proof can_still_finish(route.tune, route.remaining, branch.change, branch.tune)
    best.push(Route {
      done: route.done + [branch.change],
      remaining,
      tune: branch.tune,
      cost: branch.cost,
    })

    if best.size == beam_width { break }
  }

  best
}

fn branches(routes: [Route], lap_steps: LapSteps) -> List<Branch> {
  proved require not routes.is_empty() and not routes[0].remaining.is_empty()
  claim not result.is_empty()
  claim every branch in result { grows_from(branch, routes) }

  var found = List<Branch>()
  for at, route in routes {
    invariant every branch in found { grows_from(branch, routes) }

    for tried, change in route.remaining {
      // There's always room for a route's first change.
      invariant (at == 0 and tried == 0) or not found.is_empty()

      tune = try_change(route.tune, change) else continue
      found.push(Branch {
        route: at,
        change,
        tune,
        cost: route.cost + roughness_in_quarters(tune, lap_steps),
      })
    }
  }

  found
}

// Returns none if there isn't yet room for the change.
fn try_change(take tune: Tune, change: Change) -> Tune? {
  claim (result is none)
    == (change.given() is some(given) and any note: Note {
      (old tune).has(note) and change.taken() != note and note.overlaps(given)
    })

  claim if result is some(next) { leads_to(old tune, change, next) }

  if change.taken() is some(note) { tune.remove(note) }
  if change.given() is some(note) {
    if not tune.has_room_for(note) { return none }
    tune.add(note)
  }

  tune
}
