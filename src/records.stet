// The whole survey as a spreadsheet, for a records center or for someone's own analysis.
import csv
import server/backend
import server/http { Request, SignedIn }
import server/sheets
import server/verbs { Verbs }
import ./account
import ./checklists { Checklist }
import ./habitats
import ./naming
import ./state { database, State }

pub fn add_download(edit router: backend.Router) {
  router.read("GET /records.csv", (_: SignedIn<Text>, request: Request) => {
    database.read(request, db => sheets.download("records.csv", sheet(db)))
  })
}

// There's a row for each species on each outing. The outings are numbered from the earliest.
fn sheet(db: State) -> csv.Writer {
  var writer = csv.Writer.for_people(',')
  writer.write_row(["Outing", "Day", "Habitat", "Sent by", "Species", "Group"])
  for i, checklist in checklists.in_park(db) {
    (day, habitat) = ("{checklist.outing.day}", habitats.name_of(db, checklist.outing.habitat_id))
    for (key, senders) in credits(db, checklist) {
      species = naming.species(db, key)
      group = species.group?.label else ""
      writer.write_row(["{i + 1}", day, habitat, senders, species.name, group])
    }
  }

  writer
}

// Each of an outing's species in order, with the names of those who listed it.
fn credits(db: State, checklist: Checklist) -> List<(Text, Text)> {
  keys = checklist.species.keys().sorted()

  // Most outings have one sender, and looking through their lists again would slow the download.
  if checklist.sender_ids is [only] {
    name = account.name_of(db, only)
    return keys.map(key => (key, name))
  }

  var finder_ids = Map<Text, Set<Text>>()
  for row in db.lists.all_with_key(it => it.outing, checklist.outing) {
    for key in checklists.species_on(db, row.value()) {
      finder_ids.get_or_insert(key, Set()).add(row.value().author_id)
    }
  }

  keys.map(key => (key, account.names_of(db, finder_ids[key].keys()).join("; ")))
}
