// Outings as they're counted, with every merge applied. All the app's figures start from these.
import time
import ./naming
import ./rows { SentList }
import ./state { State }

pub data Checklist {
  outing_id: Text,
  author_id: Text,
  habitat_id: Text,
  day: time.Date,
  species: Set<Text>,
}

// Whether this is a saved outing, with the species that each of its names counts as, and no other.
pub spec fn is_saved(db: State, list: Checklist) -> Bool {
  db.lists.row(list.outing_id) is some(outing) and follows_merges(db, list, outing)
}

spec fn follows_merges(db: State, list: Checklist, outing: SentList) -> Bool {
  (list.author_id, list.habitat_id, list.day) == (outing.author_id, outing.habitat_id, outing.day)
    and (every key in outing.names { list.species.has(naming.counts_as(db, key)) })
    and every found in list.species {
      any key in outing.names { naming.counts_as(db, key) == found }
    }
}

// The earliest day comes first, and within a day, the list that was sent first.
spec fn comes_before(one: Checklist, other: Checklist) -> Bool {
  one.day < other.day or (one.day == other.day and one.outing_id < other.outing_id)
}

spec fn are_in_order(lists: [Checklist]) -> Bool {
  every j in 0..lists.size {
    every i in 0..j { comes_before(lists[i], lists[j]) }
  }
}

pub fn of_outing(db: State, outing_id: Str, outing: SentList) -> Checklist {
  claim result.outing_id == outing_id and follows_merges(db, result, outing)

  SentList { author_id, habitat_id, day, names, .. } = outing
  species = Set.of(names.map(key => naming.species_of(db, key)))
  Checklist { outing_id, author_id, habitat_id, day, species }
}

pub fn in_park(db: State) -> List<Checklist> {
  // It has every saved outing, each once, and nothing else.
  claim every id: Text {
    if db.lists.row(id) is not none {
      any list in result { list.outing_id == id }
    }
  }

  claim result.all_distinct(list => list.outing_id)
  claim every list in result { is_saved(db, list) }
  claim are_in_order(result)

  var lists = as_sent(db)
  lists.sort_by(list => list.day)
  lists
}

// An outing's id sorts after those of the lists that were sent before it.
fn as_sent(db: State) -> List<Checklist> {
  claim every id: Text {
    if db.lists.row(id) is not none {
      any list in result { list.outing_id == id }
    }
  }

  claim every list in result { is_saved(db, list) }
  claim every j in 0..result.size {
    every i in 0..j { result[i].outing_id < result[j].outing_id }
  }

  db.lists.all().map(row => of_outing(db, row.key(), row.value()))
}

pub fn in_habitat(checklists: [Checklist], habitat_id: Str) -> List<Checklist> {
  checklists.filter(checklist => checklist.habitat_id == habitat_id)
}

// A habitat's figures come from all of its outings, each once, and no others.
pub proof fn habitat_has_its_own_outings(db: State, habitat_id: Text) {
  spec lists = in_habitat(in_park(db), habitat_id)
  claim every id: Text {
    (db.lists.row(id)?.habitat_id == habitat_id) == any list in lists { list.outing_id == id }
  }

  claim lists.all_distinct(list => list.outing_id)
  claim every list in lists { is_saved(db, list) }
  claim are_in_order(lists)
}
