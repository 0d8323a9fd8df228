import ./samples { random_tune }

expect parse("G3:2 -:1 E5:29")?.notes()
  == [Note { start: 0, length: 2, pitch: 0 }, Note { start: 3, length: 29, pitch: 21 }]

expect parse("") == Tune()

test "nonsense, notes of no length and tunes that are too long are refused" {
  expect parse(each("C4", "H4:1", "C4:0", "C4:-1", "C4:33", "-:32 C4:1", "C4:2 -:-1 D4:1")) is none
}

test "a tune reads back as it was written" (seed: u32) {
  tune = random_tune(seed)
  expect parse(write(tune)) == tune and parse(write(tune, :flats)) == tune
}

// This works the pitch out from the name's parts, and shares no table with the code.
test "each name is the pitch that its letter, sign and octave say, if that's a key in range" {
  (letter, above_c) = each(("C", 0), ("D", 2), ("E", 4), ("F", 5), ("G", 7), ("A", 9), ("B", 11))
  (sign, shown_sign, raised) = each(("", "", 0), ("#", "♯", 1), ("b", "♭", -1))
  octave = each(2..=6)
  above_g3 = 12 * (octave - 3) + above_c + raised - 7
  found = parse("{letter}{sign}{octave}:1")?.notes().first()?.pitch
  if "{letter}{sign}" is "E#" | "B#" | "Cb" | "Fb" or not (0 <= above_g3 <= 21) {
    expect found is none
  } else {
    expect found == above_g3
    expect pitch_name(above_g3, if raised < 0 { :flats } else { :sharps })
      == "{letter}{shown_sign}{octave}"
  }
}

test "a black key has only its two names" {
  expect parse(each("C##4:1", "Dbb4:1", "C4#:1", "db4:1", "DB4:1", "C♯4:1", "#4:1")) is none
}

test "a score's spelling is that of its first black key" {
  expect ["B4:1 Bb4:1 C#4:1", "B4:1 C#4:1 Bb4:1", "B4:1 -:1", ""].map(first_spelling)
    == [:flats, :sharps, :sharps, :sharps]
}
