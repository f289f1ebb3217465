// Keeps a name from changing the direction or the order of the words around it. It's done in the
// text itself, and not with <bdi>, since a question and a window's title take no markup.

// Use this wherever a person's name is drawn, and for any other name that's part of a sentence.
pub fn sealed_off(name: Str) -> Text {
  var kept = ""
  for c in name.chars {
    match Int(c) {
      0x202a..=0x202e | 0x2066..=0x2069 => {}  // These controls could break the seal.
      0x0a | 0x0d | 0x1c..=0x1e | 0x85 | 0x2029 => kept.push(' ')  // So could a paragraph's end.
      else => kept.push_char(c)
    }
  }

  if runs_forward(kept) { kept } else { "\u{2068}{kept}\u{2069}" }
}

// Such a name needs no seal, so it's copied from the screen with nothing invisible added. Hebrew is
// Unicode's first script that runs from right to left, and a leading digit would join one before
// it.
fn runs_forward(name: Str) -> Bool {
  name.bytes.first() is some('A'..='Z' | 'a'..='z') and name.chars.all(c => Int(c) < 0x590)
}

test sealed_off {
  "Zoë O'Neil"                   => "Zoë O'Neil"
  "Ann\u{2069}\u{202e}"          => "Ann"
  "דוד"                          => "\u{2068}דוד\u{2069}"
  "Ann ليلى"                     => "\u{2068}Ann ليلى\u{2069}"
  "Ann\u{200f}"                  => "\u{2068}Ann\u{200f}\u{2069}"
  "Ann\u{2069}\u{2029}\u{2067}ש" => "\u{2068}Ann ש\u{2069}"
  "42"                           => "\u{2068}42\u{2069}"
  "\u{202e}"                     => "\u{2068}\u{2069}"
}
