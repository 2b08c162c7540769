// How the names that people type are tidied and compared.
import unicode

// Leaves one space between words, and none around them. `unicode.words` would take a byte order
// mark for a space, though nobody can see one.
pub fn tidy(typed: Str) -> Text {
  unmarked = typed.replace("\u{feff}", "")
  unicode.words(unmarked).map(word => Text(word)).join(" ")
}

// Two names are the same if they have the same key. Phones type a curly apostrophe where a
// keyboard types a straight one, and pasted text can carry marks that nobody can see.
pub fn key_of(typed: Str) -> Text {
  var visible = ""
  for char in typed.chars {
    if not unicode.is_default_ignorable(char) { visible.push_char(char) }
  }

  unicode.name_key(tidy(visible).replace("’", "'"))
}

expect tidy("  Grey \t\u{a0}heron\n") == "Grey heron"
expect tidy("\u{feff}Moor\u{feff}hen") == "Moorhen"
expect key_of(" CETTI’S  war\u{ad}bler") == key_of("Cetti's Warbler")
expect key_of("Reed warbler") != key_of("Reedwarbler")
