// Which pitches are black keys, and how far apart any two lie.
import ./note { Pitch, pitch_count }

pub const middle_c = 5
pub const concert_a = 14

// A height counts halves of a white key, since a black key lies halfway between its neighbors.
const heights: [Int; pitch_count] = [
  0, 1, 2, 3, 4, 6, 7, 8, 9, 10, 12, 13, 14, 15, 16, 17, 18, 20, 21, 22, 23, 24,
]

pub const top_height = 24

pub fn height(pitch: Pitch) -> Int {
  claim 0 <= result <= top_height

  heights[pitch]
}

pub fn is_black(pitch: Pitch) -> Bool { height(pitch) % 2 == 1 }

pub const all_keys: List<Pitch> = List.filled_by(pitch_count, pitch => Pitch(pitch))
pub const white_keys: List<Pitch> = all_keys.filter(pitch => not is_black(pitch))

// The code and the claims share the table of heights, so this says what it has to mean.
pub proof fn heights_follow_a_piano(pitch: Pitch) {
  claim is_black(pitch) == ((pitch + 12 - middle_c) % 12 is 1 | 3 | 6 | 8 | 10)
  claim if is_black(pitch) {
    2 * height(pitch) == height(pitch - 1) + height(pitch + 1)
  } else {
    white_keys.get(height(pitch) / 2) == pitch
  }
}

// Between white keys, a shift's limit is the same in semitones as in white keys.
pub proof fn a_fifth_is_four_white_keys(low: Pitch, high: Pitch) {
  require not is_black(low) and not is_black(high)
  claim (high - low <= 7) == (height(high) - height(low) <= 2 * 4)
}
