import ./samples { note_of }

expect [1, 2, 3, 4].map(beats) == ["½ beat", "1 beat", "1½ beats", "2 beats"]
expect [0, 7, 10].map(place) == ["bar 1, beat 1", "bar 1, beat 4½", "bar 2, beat 2"]
expect [0, 2, 4, 154, 4938].map(roughness) == ["0", "½", "1", "38½", "1,234½"]

test "a change is described in full" {
  (low, high) = (note_of("C4:1"), note_of("-:2 E4:4"))
  expect describe(:add(high), :sharps) == "Add E4 for 2 beats"
  expect describe(:remove(low), :sharps) == "Remove C4"
  expect describe(:shift(low, high), :sharps) == "Shift C4 up to E4, 1 beat later, 1½ beats longer"
  expect describe(:shift(high, low), :sharps)
    == "Shift E4 down to C4, 1 beat earlier, 1½ beats shorter"
  expect place_of(:shift(high, low)) == "bar 1, beat 2"
}

test "a black key is named as it's asked to be" {
  shift = Change.shift(note_of("F#4:1"), note_of("Eb4:1"))
  expect describe(shift, :sharps) == "Shift F♯4 down to D♯4"
  expect describe(shift, :flats) == "Shift G♭4 down to E♭4"
  expect describe(:add(note_of("A#3:2")), :flats) == "Add B♭3 for 1 beat"
  expect describe(:remove(note_of("A#3:2")), :flats) == "Remove B♭3"
}

test "a move says which way it fell short, and counts its place from one" {
  expect shortfall(3, 3, 12) is none
  expect shortfall(0, 1, 12)
    == "That change can't come any sooner. Another has to make room for it, or two notes would "
      + "overlap. It's 2 of 12."
  expect shortfall(11, 10, 12)
    == "That change can't come any later. It has to make room for another, or two notes would "
      + "overlap. It's 11 of 12."
}
