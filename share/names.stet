// Telling whether two names that people typed are the same one, and whether one can be read at all.
import calls
import unicode

// Two names have the same key if they read the same. They may differ in capitals, in the spaces
// around their words, in invisible characters, and in whether a phone has curled their quotes.
pub fn key(name: Str) -> Text {
  var plain = ""
  for c in name.chars {
    match c {
      '‘' | '’' => plain.add("'")
      '“' | '”' => plain.add("\"")
      '\u{202e}' => plain.push_char(c)  // It's invisible, but has what follows drawn backward.
      else => if not unicode.is_default_ignorable(c) { plain.push_char(c) }
    }
  }

  unicode.name_key(unicode.words(plain).join(" "))
}

// Whether a name reads the same as no name at all.
pub fn is_unreadable(name: Str) -> Bool { key(name).is_empty() }

pub fn check_can_be_read(name: Str, field: Str = "name") {
  if is_unreadable(name) {
    fail calls.invalid("Enter a name that can be read.", field: field)
  }
}
