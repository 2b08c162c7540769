// The whole survey as a spreadsheet, for a records center or for someone's own analysis.
import csv
import server/backend { User }
import server/http { Request }
import server/sheets
import server/verbs { Verbs }
import ./access
import ./account
import ./checklists { Checklist }
import ./habitats
import ./naming
import ./state { database, State }

pub fn add_download(edit router: backend.Router) {
  router.read("GET /records.csv", (user: User, request: Request) => {
    database.read(request, db => sheets.download("records.csv", sheet(db, user)))
  })
}

// There's a row for each species on each outing. The outings are numbered from the earliest.
fn sheet(db: State, user: User) -> csv.Writer {
  var writer = csv.Writer.for_people(',')
  writer.write_row(["Outing", "Day", "Habitat", "Sent by", "Species", "Group", "Field notes"])
  for i, checklist in checklists.in_park(db) {
    (day, habitat) = ("{checklist.outing.day}", habitats.name_of(db, checklist.outing.habitat_id))
    noted = noted_lists(db, user, checklist)
    for (key, senders) in credits(db, checklist) {
      species = naming.species(db, key)
      group = species.group?.label else ""
      notes = if noted.get(key) is some(list_ids) { notes_cell(db, user, list_ids) } else { "" }
      writer.write_row(["{i + 1}", day, habitat, senders, species.name, group, notes])
    }
  }

  writer
}

// Each of an outing's species in order, with the names of those who listed it.
fn credits(db: State, checklist: Checklist) -> List<(Text, Text)> {
  keys = checklist.species.keys().sorted()

  // Most outings have one sender, and looking through their lists again would slow the download.
  if checklist.sender_ids is [only] {
    name = account.name_of(db, only)
    return keys.map(key => (key, name))
  }

  var finder_ids = Map<Text, Set<Text>>()
  for row in db.lists.all_with_key(it => it.outing, checklist.outing) {
    for key in checklists.species_on(db, row.value()) {
      finder_ids.get_or_insert(key, Set()).add(row.value().author_id)
    }
  }

  keys.map(key => (key, account.names_of(db, finder_ids[key].keys()).join("; ")))
}

// For each species, the outing's lists that have it and give an entry, in the order of sending.
fn noted_lists(db: State, user: User, checklist: Checklist) -> Map<Text, List<Text>> {
  var noted = Map<Text, List<Text>>()
  for id in checklist.list_ids {
    if entry(db, user, id) is none { continue }
    list = db.lists.get(id) else panic("an outing's lists exist")
    for key in Set.of(checklists.species_on(db, list)) { noted.get_or_insert(key, []).push(id) }
  }

  noted
}

fn notes_cell(db: State, user: User, list_ids: [Text]) -> Text {
  list_ids.filter_map(id => entry(db, user, id)).join("\n")
}

// A list's notes under its sender's name, or none if they're blank or the user may not read them.
pub fn entry(db: State, user: User, list_id: Str) -> Text? {
  notes = try access.field_notes(db, user, list_id)
  if notes.is_blank() { return none }
  sender = try db.lists.read(list_id, list => account.name_of(db, list.author_id))
  "{sender}: {notes}"
}
