// Tells when two names that are written differently would be taken for one in the report.
import unicode

// Names look the same if they differ only in case, in invisible characters, in which kinds of space
// they have, or in whether an accent is a character of its own.
pub fn appearance(name: Str) -> Text {
  var visible = ""
  for char in name.chars {
    if unicode.is_default_ignorable(char) { continue }
    visible.push_char(if char.is_space() { ' ' } else { char })
  }

  unicode.name_key(visible)
}

fn with_codes(name: Str, is_coded: fn(Char) -> Bool) -> Text {
  name.char_list()
    .map(char => if is_coded(char) { "<U+{Int(char).hex(4).upper_ascii()}>" } else { "{char}" })
    .join("")
}

// Shows what's hidden in a name, as in "<U+FEFF>web".
pub fn spelled_out(name: Str) -> Text { with_codes(name, char => char is not ' '..='~') }

// Like `spelled_out`, but leaves alone whatever can be seen, such as an accent.
pub fn revealed(name: Str) -> Text {
  with_codes(name, char => unicode.is_default_ignorable(char) or (char.is_space() and char != ' '))
}
