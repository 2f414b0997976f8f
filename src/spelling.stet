// Text that's typed on a phone, or pasted from a message, often has more in it than can be seen.
import unicode

// Returns the text as it reads: its words, with one space between each and the next.
pub fn tidy(typed: Str) -> Text {
  var shown = ""
  for char in typed.chars {
    if char.is_space() or not is_unseen(char) { shown.push_char(char) }
  }

  unicode.words(shown).list().join(" ")
}

fn is_unseen(char: Char) -> Bool {
  unicode.is_default_ignorable(char) or unicode.category(char) is :control
}

// Names that have the same key read the same. Some keyboards curl the apostrophe in Ng'ombe.
pub fn key(name: Str) -> Text {
  unicode.name_key(tidy(name).replace("’", "'").replace("‘", "'"))
}
