// Takes the bullet or the number, the count and then the quotes off a line from someone's own list.
// The server doesn't do this, so that a name which is already on a list stays as it is.
import ../../share/wording

// This gives "" for a line that has nothing else.
pub fn strip(line: Str) -> Text { without_quotes(without_marker_and_count(line)) }

fn without_quotes(name: Str) -> Text {
  if name.split('"').list() is ["", inside, ""] { wording.tidy(inside) } else { name }
}

fn without_marker_and_count(line: Str) -> Text {
  tidied = wording.tidy(line)
  words = tidied.split(' ').list()
  if words.size < 2 { return tidied }
  start = if is_marker(words[0]) { 1 } else { 0 }
  end = if is_count(words[words.size - 1]) { words.size - 1 } else { words.size }
  words[start..end].join(" ")
}

fn is_marker(word: Str) -> Bool {
  if word.chars.list() is [char] { return char is '*' | '•' or wording.is_hyphen(char) }
  [".", ")", "]"].any(end => is_number(word.strip_suffix(end) else ""))
}

fn is_count(word: Str) -> Bool {
  ["x", "×"].any(sign => is_number(word.strip_prefix(sign) else ""))
}

fn is_number(text: Str) -> Bool {
  not text.is_empty() and text.bytes.all(byte => byte.is_digit())
}

expect strip(" 12)  Grey heron x3") == "Grey heron"
expect strip("1. 2. Coot x3 x4") == "2. Coot x3"
expect strip("- x3") == "" and strip("x3") == "x3" and strip("") == ""
expect strip(`"`) == `"` and strip(`""`) == "" and strip(`"""`) == `"""`
