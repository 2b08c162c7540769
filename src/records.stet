// The whole survey as a spreadsheet, for a records center or for someone's own analysis.
import csv
import server/backend
import server/http { Request, SignedIn }
import server/sheets
import server/verbs { Verbs }
import ./catalog
import ./checklists
import ./naming
import ./state { database, State }

pub fn add_download(edit router: backend.Router) {
  router.read("GET /records.csv", (_: SignedIn<Text>, request: Request) => {
    database.read(request, db => sheets.download("records.csv", sheet(db)))
  })
}

// There's a row for each species on each outing. The outings are numbered from the earliest.
fn sheet(db: State) -> csv.Writer {
  var writer = csv.Writer.for_people(',')
  writer.write_row(["Outing", "Day", "Habitat", "Sent by", "Species", "Group"])
  for i, checklist in checklists.in_park(db) {
    finders = checklists.finders(db, checklist.outing)
    for key in checklist.species.keys().sorted() {
      seen = catalog.sighting(db, checklist.outing, finders[key])
      species = naming.species(db, key)
      (senders, group) = (seen.finders.join("; "), species.group?.label else "")
      writer.write_row(["{i + 1}", "{seen.day}", seen.habitat, senders, species.name, group])
    }
  }

  writer
}
