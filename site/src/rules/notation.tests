import ./samples { random_tune }

expect parse("G3:2 -:1 E5:29")?.notes()
  == [Note { start: 0, length: 2, pitch: 0 }, Note { start: 3, length: 29, pitch: 21 }]

expect parse("") == Tune()

test "nonsense, notes of no length and tunes that are too long are refused" {
  expect parse(each("C4", "H4:1", "C4:0", "C4:-1", "C4:33", "-:32 C4:1", "C4:2 -:-1 D4:1")) is none
}

test "a tune reads back as it was written" (seed: u32) {
  tune = random_tune(seed)
  expect parse(write(tune)) == tune
}
