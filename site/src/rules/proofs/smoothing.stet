// Why the search never runs out of routes.
part of smoothing

spec fn leads_to(tune: Tune, change: Change, next: Tune) -> Bool {
  every note: Note {
    next.has(note) == (change.given() == note or (tune.has(note) and change.taken() != note))
  }
}

spec fn grows_from(branch: Branch, routes: [Route]) -> Bool {
  route = routes.get(branch.route) else return false
  route.remaining.has(branch.change)
    and leads_to(route.tune, branch.change, branch.tune)
    and 0 <= branch.cost <= route.cost + roughest_tune
}

// Making any change that there's room for leaves a way to make the others.
proof fn can_still_finish(tune: Tune, changes: [Change], made: Change, next: Tune) {
  require can_finish(tune, changes) and changes.has(made) and leads_to(tune, made, next)
  claim can_finish(next, changes.filter(change => change != made))
  claim changes.filter(change => change != made).size == changes.size - 1

  if changes.find(made) is some(at) {
    prove changes == changes[..at] + [made] + changes[at + 1..]
    prove changes[..at].filter(change => change != made) == changes[..at]
    prove changes[at + 1..].filter(change => change != made) == changes[at + 1..]
    prove changes.filter(change => change != made) == changes.without(at)
  }
}
