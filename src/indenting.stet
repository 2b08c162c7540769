// Indents every line of a text but the first, whatever kinds of line break it has.

// Whether each line but the first begins with two spaces.
pub spec fn is_indented(text: [u8]) -> Bool {
  every at in 0..text.size {
    rest = text[at..]
    (if rest.starts_with("\n") { rest.starts_with("\n  ") })
      and (if rest.starts_with("\r") { rest.starts_with("\r  ") or rest.starts_with("\r\n") })
      and (if rest.starts_with("\u{2028}") { rest.starts_with("\u{2028}  ") })
      and (if rest.starts_with("\u{2029}") { rest.starts_with("\u{2029}  ") })
  }
}

// Puts two spaces after each line break.
pub fn indented(text: Str) -> Text {
  claim is_indented(result)
  claim result.bytes == with_indents(text, text.size)

  var lines = "", start = 0
  for end in 1..=text.size {
    invariant 0 <= start < end and every at in start + 1..end { not ends_line(text, at) }
    invariant is_indented(lines) and (lines.is_empty() or lines.ends_with(" "))
    invariant lines.bytes + text.bytes[start..end - 1] == with_indents(text, end - 1)

    if ends_line(text, end) {
      lines.add(text[start..end])
      lines.add("  ")
      start = end
    }
  }

  lines.add(text[start..])
  lines
}

// The first `size` bytes of the text, each as it is, with two spaces after any that ends a line.
spec fn with_indents(text: [u8], size: Int) -> [u8] {
  if not (0 < size <= text.size) { return [] }
  so_far = with_indents(text, size - 1) + [text[size - 1]]
  if ends_line(text, size) { so_far + "  ".bytes } else { so_far }
}

// Whether a line break ends just before `end`.
fn ends_line(text: [u8], end: Int) -> Bool {
  match text[end - 1] {
    '\n' => true
    '\r' => not text[end..].starts_with("\n")

    // In UTF-8 these are the last bytes of U+2028 and U+2029, the line and paragraph separators.
    // Other characters end in them too, such as é, so the whole character is then compared.
    0xa8 | 0xa9 => text[..end].ends_with("\u{2028}") or text[..end].ends_with("\u{2029}")
    else => false
  }
}
