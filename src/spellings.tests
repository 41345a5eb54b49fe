// Ways to write a name that look alike, for generated tests.

// Each of these is drawn in the same way as the first in its list, apart from how wide a blank is.
const look_alikes: List<List<Text>> = [
  ["a", "a\u{200b}", "\u{200e}a", "a\u{ad}"],
  ["A"],
  ["ñ", "n\u{303}"],
  [" ", "\u{a0}", "  ", "\u{3000}", "\u{200b} \u{feff} "],
  ["1", "1\u{200b}", "\u{feff}1", "\u{200e}1", "1\u{ad}"],
  ["n"],
  ["2"],
  ["²"],
  ["x y", "x\u{a0}y", "x\u{202f}y"],
]

// A letter of a name, and the way that it's written on each of two occasions.
pub data Letter { kind: u8, ways: (u8, u8) }

pub fn spelled(letters: [Letter], way: fn(Letter) -> u8) -> Text {
  letters
    .map(letter => {
      choices = look_alikes[letter.kind % look_alikes.size]
      choices[way(letter) % choices.size]
    })
    .join("")
}

// Two names look the same exactly when this is the same for both.
pub fn plainly(letters: [Letter], ending: Str = "") -> Text {
  (spelled(letters, _ => 0) + ending).words().list().join(" ")
}
