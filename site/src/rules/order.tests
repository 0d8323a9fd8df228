import ./samples { note_of }

// The add waits for the shift, which waits for the removal. The other two are free.
fn example() -> List<Change> {
  [
    :add(note_of("-:20 C4:1")),
    :remove(note_of("-:2 E5:2")),
    :shift(note_of("C4:2"), note_of("-:2 C4:2")),
    :add(note_of("-:24 C4:1")),
    :add(note_of("E5:2")),
  ]
}

fn numbers_of(changes: [Change]) -> List<Int> {
  changes.map(change => Int(example().find(change) else panic("that's a new change")))
}

test "a free change goes just where it's put" {
  expect numbers_of(moved(example(), 0, 3)) == [1, 2, 3, 0, 4]
  expect numbers_of(moved(example(), 3, 1)) == [0, 3, 1, 2, 4]
  expect moved(example(), 2, 2) == example()
}

test "a change that's moved earlier brings along what it waits for" {
  expect numbers_of(moved(example(), 4, 0)) == [1, 2, 4, 0, 3]
}

test "a change that's moved later takes along what waits for it" {
  expect numbers_of(moved(example(), 1, 4)) == [0, 3, 1, 2, 4]
}

test "a change can't trade places with one that it waits for" {
  expect moved(example(), 2, 1) == example() and moved(example(), 1, 2) == example()
}

fn wishing(numbers: [Int]) -> List<Int> {
  numbers_of(following(example(), numbers.map(number => example()[number])))
}

test "a safe wish is followed exactly" { expect wishing([3, 1, 0, 2, 4]) == [3, 1, 0, 2, 4] }

test "a change that's wished for too early is held back" {
  expect wishing([4, 3, 2, 1, 0]) == [3, 1, 2, 4, 0]
}

test "a wish may repeat changes, or leave them out" {
  expect wishing([3, 3]) == [3, 0, 1, 2, 4]
  expect wishing([]) == [0, 1, 2, 3, 4]
}
