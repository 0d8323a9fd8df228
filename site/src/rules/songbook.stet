// Tunes to start from. All but the last two are traditional or long out of copyright.
import ./notation { Spelling }
import ./tune { Tune }

pub table Song  | title: Str         | score: Str {
  twinkle       | "Twinkle, Twinkle" | "C4:2 C4:2 G4:2 G4:2 A4:2 A4:2 G4:4 F4:2 F4:2 E4:2 E4:2 D4:2 D4:2 C4:4"
  frog_chorus   | "The Frog Chorus"  | "C4:2 D4:2 E4:2 F4:2 E4:2 D4:2 C4:2 -:2 E4:2 F4:2 G4:2 A4:2 G4:2 F4:2 E4:2"
  london_bridge | "London Bridge"    | "G4:3 A4:1 G4:2 F4:2 E4:2 F4:2 G4:4 D4:4 G4:4 E4:2 C4:6"
  ode_to_joy    | "Ode to Joy"       | "E4:2 E4:2 F4:2 G4:2 G4:2 F4:2 E4:2 D4:2 C4:2 C4:2 D4:2 E4:2 D4:3 C4:1 C4:4"
  frere_jacques | "Frère Jacques"    | "G4:1 A4:1 G4:1 F4:1 E4:2 C4:2 G4:1 A4:1 G4:1 F4:1 E4:2 C4:2 C4:2 G3:2 C4:4 C4:2 G3:2 C4:4"
  old_macdonald | "Old MacDonald"    | "C4:2 C4:2 C4:2 G3:2 A3:2 A3:2 G3:4 E4:2 E4:2 D4:2 D4:2 C4:6"
  korobeiniki   | "Korobeiniki"      | "E5:2 B4:1 C5:1 D5:2 C5:1 B4:1 A4:2 A4:1 C5:1 E5:2 D5:1 C5:1 B4:3 C5:1 D5:2 E5:2 C5:2 A4:2 A4:2"
  twinkle_minor | "Twinkle in Minor" | "C4:2 C4:2 G4:2 G4:2 Ab4:2 Ab4:2 G4:4 F4:2 F4:2 Eb4:2 Eb4:2 D4:2 D4:2 C4:4"
  fur_elise     | "Für Elise"        | "E5:1 D#5:1 E5:1 D#5:1 E5:1 B4:1 D5:1 C5:1 A4:3 C4:1 E4:1 A4:1 B4:3 E4:1 G#4:1 B4:1 C5:4"
  frogspawn     | "Frogspawn"        | "C4:1 -:7 C4:1 -:7 C4:1 -:7 C4:1"
  puddle_hop    | "Puddle Hop"       | "C4:1 -:1 E4:1 G4:2 A4:1 G4:1 E4:1 C5:2 A4:1 G4:2 E4:1 D4:2"
}

pub fn Song.tune(self) -> Tune { notation.parse(@score) else panic("every score is a tune") }

pub fn Song.spelling(self) -> Spelling { notation.first_spelling(@score) }

test "every song can be read" { expect not each(Song.all).tune().notes().is_empty() }
