import random
import ./growth { Growth }
import ./samples { note_of, opening_of, random_tune }

// The add waits for the shift, which waits for the removal. The other two are free.
fn example() -> List<Change> {
  [
    :add(note_of("-:20 C4:1")),
    :remove(note_of("-:2 E5:2")),
    :shift(note_of("C4:2"), note_of("-:2 C4:2")),
    :add(note_of("-:24 C4:1")),
    :add(note_of("E5:2")),
  ]
}

fn numbers_of(changes: [Change]) -> List<Int> {
  changes.map(change => Int(example().find(change) else panic("that's a new change")))
}

test "a free change goes just where it's put" {
  expect numbers_of(moved(example(), 0, 3)) == [1, 2, 3, 0, 4]
  expect numbers_of(moved(example(), 3, 1)) == [0, 3, 1, 2, 4]
  expect moved(example(), 2, 2) == example()
}

test "a change that's moved earlier brings along what it waits for" {
  expect numbers_of(moved(example(), 4, 0)) == [1, 2, 4, 0, 3]
}

test "a change that's moved later takes along what waits for it" {
  expect numbers_of(moved(example(), 1, 4)) == [0, 3, 1, 2, 4]
}

test "a change can't trade places with one that it waits for, so both pass the nearest other" {
  expect numbers_of(moved(example(), 2, 1)) == [1, 2, 0, 3, 4]
  expect numbers_of(moved(example(), 1, 2)) == [0, 3, 1, 2, 4]
}

// Each safe order of the changes, found by trying whichever can come next.
fn safe_orders(changes: [Change]) -> List<List<Change>> {
  if changes.is_empty() { return [[]] }
  var orders = List<List<Change>>()
  for first in changes {
    rest = changes.filter(other => other != first)
    if rest.any(other => first.waits_for(other)) { continue }
    for order in safe_orders(rest) { orders.push([first] + order) }
  }

  orders
}

fn place_in(order: [Change], change: Change) -> Int { order.find(change) else panic("it's lost") }

// The change lands as near to `to` as any safe order has it, and passes the nearest changes that
// some safe order lets it pass. A move to a later place is the mirror image of one to an earlier.
fn slow_moved(changes: [Change], from: Int, to: Int, orders: [List<Change>]) -> List<Change> {
  change = changes[from]
  if from < to {
    last = changes.size - 1
    mirrored = orders.map(order => order.reversed())
    return slow_moved(changes.reversed(), last - from, last - to, mirrored).reversed()
  }

  place = orders.map(order => place_in(order, change)).min_by(at => (at - to).abs()) else from
  passable = changes[..from].filter(
    other => orders.any(order => place_in(order, change) < place_in(order, other))
  )
  passed = passable[passable.size - (from - place)..]
  changes[..=from].filter(other => not passed.has(other)) + passed + changes[from + 1..]
}

test "every move agrees with a search of the safe orders" (seed: u32, other_seed: u32) {
  growth = Growth(opening_of(random_tune(seed), 3), opening_of(random_tune(other_seed), 3))
  orders = safe_orders(growth.changes)
  var dice = random.new(seed)
  changes = orders[dice.below(orders.size)]
  for from in 0..changes.size {
    for to in 0..changes.size {
      expect moved(changes, from, to) == slow_moved(changes, from, to, orders)
    }
  }
}

fn wishing(numbers: [Int]) -> List<Int> {
  numbers_of(following(example(), numbers.map(number => example()[number])))
}

test "a safe wish is followed exactly" { expect wishing([3, 1, 0, 2, 4]) == [3, 1, 0, 2, 4] }

test "a change that's wished for too early is held back" {
  expect wishing([4, 3, 2, 1, 0]) == [3, 1, 2, 4, 0]
}

test "a wish may repeat changes, or leave them out" {
  expect wishing([3, 3]) == [3, 0, 1, 2, 4]
  expect wishing([]) == [0, 1, 2, 3, 4]
}
