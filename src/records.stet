// The whole survey as a spreadsheet, for a records center or for someone's own analysis.
import csv
import server/backend { User }
import server/compression
import server/http { Request }
import server/private_rows { Private }
import server/sheets
import server/verbs { Verbs }
import ./access
import ./account
import ./survey { Outing }
import ./habitats
import ./naming
import ./roles { Role }
import ./rows { FieldNotes }
import ./state { database, State }

const file_name = "records.csv"

pub fn add_download(edit router: backend.Router) {
  router.stream("GET /records.csv", (user: User, edit out: http.Stream, request: Request) => {
    // This is held until the last row is sent, so that they all show the park at one moment.
    db = database.state()
    if db.lists.all().keys().any(id => signed_note(db, user, id) is not none) {
      send_by_rows(db, user, edit out)
    } else {
      var whole = request.compute(() => sheets.download(file_name, sheet(db, user, _ => {})))
      compression.gzip(request, edit whole)
      out.send(whole)
    }
  })
}

// Notes are repeated on each of a list's rows, so a sheet that has any may not fit in memory. It
// isn't compressed, since its size would then give clues to what they say.
fn send_by_rows(db: State, user: User, edit out: http.Stream) {
  out.send_with(http.bytes(200, sheets.content_type, []).as_attachment(file_name), to => {
    to.add("\u{feff}")  // Without this mark, Excel misreads letters outside ASCII.
    _ = sheet(db, user, writer => to.add(writer.take_text()))
  })
}

// There's a row for each species on each outing. The outings are numbered from the earliest.
// `after_row` may take the text so far, which is then left out of the result.
fn sheet<E>(db: State, user: User, after_row: fn(edit csv.Writer) fails E) -> csv.Writer fails E {
  var writer = csv.Writer.for_people(',')
  writer.write_row(["Outing", "Day", "Habitat", "Sent by", "Species", "Group", "Field notes"])
  for i, outing in survey.in_park(db) {
    (day, habitat) = ("{outing.key.day}", habitats.name_of(db, outing.key.habitat_id))
    noted = noted_lists(db, user, outing)
    keys = outing.species.keys().sorted()
    finders = survey.finders(db, outing, keys)
    for at, key in keys {
      senders = finders[at].join("; ")
      species = naming.species(db, key)
      group = species.group?.label else ""
      notes = if noted.get(key) is some(list_ids) { notes_cell(db, user, list_ids) } else { "" }
      writer.write_row(["{i + 1}", day, habitat, senders, species.name, group, notes])
      after_row(edit writer)
    }
  }

  writer
}

// Whether these are just the lists among `all` that have the species and give a signed note, in
// order.
spec fn are_noted(db: State, user: User, species: Text, ids: [Text], all: [Text]) -> Bool {
  ids == all.filter(
    id => survey.has_species(db, id, species) and signed_note(db, user, id) is not none
  )
}

// For each species, the outing's lists that have it and give a signed note, in the order of
// sending.
fn noted_lists(db: State, user: User, outing: Outing) -> Map<Text, List<Text>> {
  claim every key: Text {
    are_noted(db, user, key, result.get(key) else [], outing.list_ids)
  }

  // No note is on a row for another outing, or for a species that its list doesn't have.
  claim if survey.is_saved(db, outing) {
    every key, ids in result {
      every id in ids {
        db.outing_of(id) == outing.key and survey.has_species(db, id, key)
      }
    }
  }

  var noted = Map<Text, List<Text>>()
  for done, id in outing.list_ids {
    invariant every key: Text {
      are_noted(db, user, key, noted.get(key) else [], outing.list_ids[..done])
    }

    if signed_note(db, user, id) is none { continue }
    list = db.lists.get(id) else panic("an outing's lists exist")
    species = Set.of(survey.species_on(db, list))
    spec earlier = noted
    for key in species {
      invariant every other: Text {
        (noted.get(other) else [])
          == (earlier.get(other) else [])
            + if species.has(other) and not _rest.has(other) { [id] } else { [] }
      }

      noted.get_or_insert(key, []).push(id)
    }
  }

  noted
}

fn notes_cell(db: State, user: User, list_ids: [Text]) -> Text {
  list_ids.filter_map(id => signed_note(db, user, id)).join("\n")
}

// Whether each line but the first begins with two spaces, so that none can pass for another note.
spec fn is_indented(text: [u8]) -> Bool {
  every at in 0..text.size {
    rest = text[at..]
    (if rest.starts_with("\n") { rest.starts_with("\n  ") })
      and (if rest.starts_with("\r") { rest.starts_with("\r  ") or rest.starts_with("\r\n") })
      and (if rest.starts_with("\u{2028}") { rest.starts_with("\u{2028}  ") })
      and (if rest.starts_with("\u{2029}") { rest.starts_with("\u{2029}  ") })
  }
}

// A list's notes under its sender's name, or none if they're blank or the user may not read them.
pub fn signed_note(db: State, user: User, list_id: Str) -> Text? {
  claim if result is some(text) { is_indented(text) }
  claim every notes: FieldNotes {
    if db.lists.row(list_id) is some(list)
        and db.field_notes.row(list_id) == Private(list.author_id, notes) {
      if (user.id == list.author_id or user.role >= Role.leader.rank()) and not notes.is_blank() {
        result == indented("{account.name_of(db, list.author_id)}: {notes}")
      } else {
        result is none
      }
    }
  }

  notes = try access.field_notes(db, user, list_id)
  if notes.is_blank() { return none }
  sender = try db.lists.read(list_id, list => account.name_of(db, list.author_id))
  indented("{sender}: {notes}")
}

// Puts two spaces after each line break.
fn indented(text: Str) -> Text {
  claim is_indented(result)
  claim result.bytes == with_indents(text, text.size)

  var lines = "", start = 0
  for end in 1..=text.size {
    invariant 0 <= start < end and every at in start + 1..end { not ends_line(text, at) }
    invariant is_indented(lines) and (lines.is_empty() or lines.ends_with(" "))
    invariant lines.bytes + text.bytes[start..end - 1] == with_indents(text, end - 1)

    if ends_line(text, end) {
      lines.add(text[start..end])
      lines.add("  ")
      start = end
    }
  }

  lines.add(text[start..])
  lines
}

// The first `size` bytes of the text, each as it is, with two spaces after any that ends a line.
spec fn with_indents(text: [u8], size: Int) -> [u8] {
  if not (0 < size <= text.size) { return [] }
  so_far = with_indents(text, size - 1) + [text[size - 1]]
  if ends_line(text, size) { so_far + "  ".bytes } else { so_far }
}

// Whether a line break ends just before `end`.
fn ends_line(text: [u8], end: Int) -> Bool {
  match text[end - 1] {
    '\n' => true
    '\r' => not text[end..].starts_with("\n")
    0xa8 | 0xa9 => text[..end].ends_with("\u{2028}") or text[..end].ends_with("\u{2029}")
    else => false
  }
}
