// How the names that people type are tidied and compared.
import unicode

// Leaves one space between words, and none around them. `unicode.words` would take a byte order
// mark for a space, though nobody can see one.
pub fn tidy(typed: Str) -> Text {
  unmarked = typed.replace("\u{feff}", "")
  unicode.words(unmarked).map(word => Text(word)).join(" ")
}

// Two names are the same if they have the same key. Each keyboard has its own idea of an
// apostrophe, and pasted text can carry other hyphens, and marks that nobody can see.
pub fn key_of(typed: Str) -> Text {
  var visible = ""
  for char in typed.chars {
    if is_apostrophe(char) {
      visible.push('\'')
    } else if is_hyphen(char) {
      visible.push('-')
    } else if not is_invisible(char) {
      visible.push_char(char)
    }
  }

  unicode.name_key(tidy(visible))
}

fn is_apostrophe(char: Char) -> Bool {
  is_quote = char is '\u{2018}' | '\u{2019}' | '\u{2032}' | '\u{ff07}'
  is_letter = char is '\u{2bb}' | '\u{2bc}'  // The first is the okina, in Hawaiian names.
  is_accent = char is '`' | '\u{b4}'
  is_quote or is_letter or is_accent
}

pub fn is_hyphen(char: Char) -> Bool { char is '-' | '\u{2010}'..='\u{2014}' | '\u{2212}' }

fn is_invisible(char: Char) -> Bool {
  unicode.is_default_ignorable(char) or (unicode.category(char) is :control and not char.is_space())
}

expect tidy("  Grey \t\u{a0}heron\n") == "Grey heron"
expect tidy("\u{feff}Moor\u{feff}hen") == "Moorhen"
expect key_of(" CETTI’S  war\u{ad}bler") == key_of("Cetti's Warbler")
expect key_of("Reed warbler") != key_of("Reedwarbler")
