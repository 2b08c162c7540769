// Outings as they're counted, with every merge applied. All the app's figures start from these.
import time
import ./naming
import ./rows { Outing }
import ./state { State }

pub data Checklist {
  outing_id: Text,
  author_id: Text,
  habitat_id: Text,
  day: time.Date,
  species: Set<Text>,
}

pub fn of_outing(db: State, outing_id: Str, outing: Outing) -> Checklist {
  // The list follows the merges: it has the species that each of its names counts as, and no other.
  claim every key in outing.names { result.species.has(naming.species_of(db, key)) }
  claim every found in result.species {
    any key in outing.names { naming.species_of(db, key) == found }
  }

  Outing { author_id, habitat_id, day, names, .. } = outing
  species = Set.of(names.map(key => naming.species_of(db, key)))
  Checklist { outing_id, author_id, habitat_id, day, species }
}

// The earliest day comes first, and within a day, the list that was sent first.
pub fn in_park(db: State) -> List<Checklist> {
  db.outings.all_by(it => it.day).map(row => of_outing(db, row.key(), row.value()))
}

pub fn in_habitat(checklists: [Checklist], habitat_id: Str) -> List<Checklist> {
  checklists.filter(checklist => checklist.habitat_id == habitat_id)
}
