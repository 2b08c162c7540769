// The spreadsheet's rows. There's one for each species on each outing.
import server/backend { User }
import ./habitats
import ./naming
import ./notes_column
import ./state { State }
import ./survey

const headings: List<Text> = [
  "Outing", "Day", "Habitat", "Sent by", "Species", "Group", "Field notes",
]

// Gives `use_row` the headings, and then each row's cells. They come a row at a time because even
// one outing's may not fit in memory. The outings are numbered from the earliest.
pub fn for_each_row<E>(db: State, user: User, use_row: fn([Text]) fails E) fails E {
  use_row(headings)
  for i, outing in survey.in_park(db) {
    (number, day) = ("{i + 1}", "{outing.key.day}")
    habitat = habitats.name_of(db, outing.key.habitat_id)
    keys = outing.species.keys().sorted()
    finders = survey.finders(db, outing, keys)
    noted = notes_column.noted_lists(db, user, outing)
    for at, key in keys {
      species = naming.name(db, key)
      group = species.group?.label else ""
      notes = if noted.get(key) is some(ids) { notes_column.cell(db, user, ids) } else { "" }
      use_row([number, day, habitat, finders[at].join("; "), species.spelling, group, notes])
    }
  }
}
