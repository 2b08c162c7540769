// Outings as they're counted, with every merge applied. All the app's figures start from these.
import ./naming
import ./rows { OutingKey, SentList }
import ./state { State }

// `list_ids` and `sender_ids` are in the order of sending, and have nothing twice.
pub data Checklist {
  outing: OutingKey,
  list_ids: List<Text>,
  sender_ids: List<Text>,
  species: Set<Text>,
}

// Whether this list has a name that counts as the species.
pub spec fn has_species(db: State, list_id: Text, species: Text) -> Bool {
  db.lists.row(list_id) is some(list)
    and any key in list.names { naming.counts_as(db, key) == species }
}

// Whether this is a saved outing, with just its own lists, and just the species that they have.
pub spec fn is_saved(db: State, it: Checklist) -> Bool {
  it.list_ids.size > 0
    and (every id: Text { it.list_ids.has(id) == (db.outing_of(id) == it.outing) })
    and (every id in it.list_ids { it.list_ids[0] <= id })
    and every species: Text {
      it.species.has(species) == any id in it.list_ids { has_species(db, id, species) }
    }
}

// The earliest day comes first, and within a day, the outing that has the list that was sent first.
spec fn comes_before(one: Checklist, other: Checklist) -> Bool {
  one.outing.day < other.outing.day
    or (one.outing.day == other.outing.day and one.list_ids[0] < other.list_ids[0])
}

spec fn are_in_order(all: [Checklist]) -> Bool {
  every j in 0..all.size {
    every i in 0..j { comes_before(all[i], all[j]) }
  }
}

pub fn species_on(db: State, list: SentList) -> List<Text> {
  list.names.map(key => naming.species_of(db, key))
}

pub fn of_outing(db: State, outing: OutingKey) -> Checklist {
  var senders = Set<Text>(), species = Set<Text>()
  for row in db.lists.all_with_key(it => it.outing, outing) {
    senders.add(row.value().author_id)
    species.reserve(row.value().names.size)
    for key in row.value().names { species.put(naming.species_of(db, key)) }
  }

  Checklist { outing, list_ids: db.lists_in(outing), sender_ids: senders.into_list(), species }
}

pub fn in_park(db: State) -> List<Checklist> {
  // It has every saved outing, each once, and nothing else.
  claim every id: Text {
    if db.outing_of(id) is some(outing) {
      any it in result { it.outing == outing }
    }
  }

  claim result.all_distinct(it => it.outing)
  claim every it in result { is_saved(db, it) }
  claim are_in_order(result)

  outings = Set.of(db.lists.all().map(row => row.value().outing(row.key())))
  var all = outings.map(outing => of_outing(db, outing))

  // A list's id sorts after those of the ones that were sent before it.
  all.sort_by(it => (it.outing.day, it.list_ids[0][..]))
  all
}

pub fn in_habitat(checklists: [Checklist], habitat_id: Str) -> List<Checklist> {
  checklists.filter(checklist => checklist.outing.habitat_id == habitat_id)
}

// A habitat's figures come from all of its outings, each once, and no others.
pub proof fn habitat_has_its_own_outings(db: State, habitat_id: Text) {
  spec here = in_habitat(in_park(db), habitat_id)
  claim every id: Text {
    (db.lists.row(id)?.habitat_id == habitat_id) == any it in here { it.list_ids.has(id) }
  }

  claim here.all_distinct(it => it.outing)
  claim every it in here { is_saved(db, it) }
  claim are_in_order(here)
}
