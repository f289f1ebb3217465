// The codes that students join a course with, such as K7QM-2XDP.
import sha256

// A code may be copied from a blackboard, so it has no 0, O, 1 or I.
const alphabet = "ABCDEFGHJKLMNPQRSTUVWXYZ23456789"

// `seed` has to be something that nobody can guess or is ever shown.
pub fn from_seed(seed: Str) -> Text {
  var code = ""
  for byte in sha256.sha256(seed)[..8] { code.push_char(Char(alphabet[byte % 32])) }
  tidy(code)
}

// Forgives small letters, spaces and a missing hyphen.
pub fn tidy(typed: Str) -> Text {
  var code = ""
  for letter in typed.upper_ascii().chars {
    if letter is not 'A'..='Z' | '0'..='9' { continue }
    if code.size == 4 { code.add("-") }
    code.push_char(letter)
  }

  code
}

expect tidy(each("K7QM-2XDP", " k7qm 2xdp ", "k7qm2xdp")) == "K7QM-2XDP"
expect from_seed("a").size == 9 and from_seed("a") != from_seed("b")
