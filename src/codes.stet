// A boarding code, such as K7QM-2X9D, is what lets a passenger see a train. They copy it from a
// card.

// This leaves out 0, O, 1, I and L, which are easily mistaken for one another.
const alphabet = "23456789ABCDEFGHJKMNPQRSTUVWXYZ"

pub fn random() -> Text { "{random_half()}-{random_half()}" }

fn random_half() -> Text {
  var half = ""
  for _ in 0..4 { half.push_char(Char(alphabet[Random.below(alphabet.size)])) }
  half
}

// Gives a code as it's saved, whatever case and punctuation it was typed with.
pub fn tidy(typed: Str) -> Text {
  var code = ""
  for letter in typed.upper_ascii().chars {
    if letter is not 'A'..='Z' | '0'..='9' { continue }
    if code.size == 4 { code.push('-') }
    code.push_char(letter)
  }

  code
}

expect tidy(each("k7qm2x9d", " K7QM – 2x9d ", "K7QM-2X9D")) == "K7QM-2X9D"
