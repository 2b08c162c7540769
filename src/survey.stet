// Outings as they're counted, with every merge applied. All the app's figures start from these.
import ./account
import ./naming
import ./rows { OutingKey, SentList }
import ./state { State }

// The lists that have one key, taken together. `list_ids` and `sender_ids` are in the order of
// sending, and have nothing twice.
pub data Outing { key: OutingKey, list_ids: List<Text>, sender_ids: List<Text>, species: Set<Text> }

// Whether this list has a name that counts as the species.
pub spec fn has_species(db: State, list_id: Text, species: Text) -> Bool {
  db.lists.row(list_id) is some(list)
    and any key in list.names { naming.counts_as(db, key) == species }
}

// Whether this is a saved outing, with just its own lists, and just the species that they have.
pub spec fn is_saved(db: State, it: Outing) -> Bool {
  it.list_ids.size > 0
    and (every id: Text { it.list_ids.has(id) == (db.outing_of(id) == it.key) })
    and (every id in it.list_ids { it.list_ids[0] <= id })
    and every species: Text {
      it.species.has(species) == any id in it.list_ids { has_species(db, id, species) }
    }
}

spec fn has_sent(db: State, sender_id: Text, list_ids: [Text]) -> Bool {
  any id in list_ids { db.lists.row(id)?.author_id == sender_id }
}

// The earliest day comes first, and within a day, the outing that has the list that was sent first.
spec fn comes_before(one: Outing, other: Outing) -> Bool {
  one.key.day < other.key.day
    or (one.key.day == other.key.day and one.list_ids[0] < other.list_ids[0])
}

spec fn are_in_order(all: [Outing]) -> Bool {
  every j in 0..all.size {
    every i in 0..j { comes_before(all[i], all[j]) }
  }
}

pub fn species_on(db: State, list: SentList) -> List<Text> {
  claim every species: Text {
    result.has(species) == any key in list.names { naming.counts_as(db, key) == species }
  }

  list.names.map(key => naming.species_of(db, key))
}

pub fn outing_at(db: State, outing: OutingKey) -> Outing {
  claim result.key == outing
  claim result.sender_ids.all_distinct(sender => sender)
  claim every sender: Text {
    result.sender_ids.has(sender) == has_sent(db, sender, result.list_ids)
  }

  claim if any id: Text { db.outing_of(id) == outing } { is_saved(db, result) }

  list_ids = db.lists_in(outing)
  var senders = Set<Text>(), species = Set<Text>()
  for done, id in list_ids {
    invariant every other: Text { senders.has(other) == has_sent(db, other, list_ids[..done]) }
    invariant every key: Text {
      species.has(key) == any earlier in list_ids[..done] { has_species(db, earlier, key) }
    }

    (sender, found) = db.lists.read(id, list => (copy list.author_id, species_on(db, list)))
      else panic("an outing's lists exist")
    senders.put(sender)
    species.reserve(found.size)
    species.extend(found)
  }

  Outing { key: outing, list_ids, sender_ids: senders.into_list(), species }
}

// Who on the outing listed each of these species, which have to be its own, with none twice. They
// go in the order of the lists that have it, with each account once.
pub fn finders(db: State, outing: Outing, species: [Text]) -> List<List<Text>> {
  // Most outings have one sender, and there's then no need to look through their lists again.
  if outing.sender_ids is [only] {
    return List.filled(species.size, [account.name_of(db, only)])
  }

  // Looking for just their names keeps this quick for a few species in a very large outing. For all
  // of them it reads the lists whole, so as not to go through every merged name on every outing.
  wants_all = species.size == outing.species.size
  sought = if wants_all { none } else { some(naming.names_of(db, species)) }

  keys = Set.of(species)
  var found = List.filled(species.size, List<Text>()), credited = Set<(Int, Text)>()
  for id in outing.list_ids {
    (sender_id, names) = db.lists.read(id, list => {
      listed = if sought is some(it) { list.names.intersection(it) } else { list.names }
      (copy list.author_id, listed)
    }) else panic("an outing's lists exist")

    for name in names {
      at = keys.position(name) else keys.position(naming.species_of(db, name)) else never
      if credited.put((at, sender_id)) { found[at].push(account.name_of(db, sender_id)) }
    }
  }

  found
}

// The keys of all the saved outings.
fn outing_keys(db: State) -> List<OutingKey> {
  claim every id: Text {
    if db.outing_of(id) is some(outing) { result.has(outing) }
  }

  claim every outing in result {
    any id: Text { db.outing_of(id) == outing }
  }

  claim result.all_distinct(outing => outing)

  Set.of(key_of_each_list(db)).keys()
}

fn key_of_each_list(db: State) -> List<OutingKey> {
  claim every id: Text {
    if db.outing_of(id) is some(outing) { result.has(outing) }
  }

  claim every outing in result {
    any id: Text { db.outing_of(id) == outing }
  }

  db.lists.all().map(row => row.value().outing(row.key()))
}

pub fn in_park(db: State) -> List<Outing> {
  // It has every saved outing, each once, and nothing else.
  claim every id: Text {
    if db.outing_of(id) is some(outing) {
      any it in result { it.key == outing }
    }
  }

  claim result.all_distinct(it => it.key)
  claim every it in result { is_saved(db, it) }
  claim are_in_order(result)

  all = outing_keys(db).map(outing => outing_at(db, outing))

  // There are no ties, since no two outings have the same first list.
  prove every it in all { db.outing_of(it.list_ids[0]) == it.key }
  in_order(all)
}

// A list's id sorts after those of the ones that were sent before it.
fn in_order(take all: List<Outing>) -> List<Outing> {
  proved require every it in all { it.list_ids.size > 0 }
  proved require all.all_distinct(it => it.list_ids[0])
  claim is_permutation(result, old all) and are_in_order(result)

  all.sort_by(it => (it.key.day, copy it.list_ids[0]))
  all
}

pub fn in_habitat(outings: [Outing], habitat_id: Str) -> List<Outing> {
  outings.filter(outing => outing.key.habitat_id == habitat_id)
}

// A habitat's figures come from all of its outings, each once, and no others.
pub proof fn habitat_has_its_own_outings(db: State, habitat_id: Text) {
  claim if in_habitat(in_park(db), habitat_id) returns here {
    (every id: Text {
      (db.lists.row(id)?.habitat_id == habitat_id) == any it in here { it.list_ids.has(id) }
    })
      and here.all_distinct(it => it.key)
      and (every it in here { is_saved(db, it) })
      and are_in_order(here)
  }
}

// However its lists came together, none is counted twice, left out or counted for the wrong day.
pub proof fn list_is_in_one_outing(db: State, id: Text) {
  claim if db.lists.row(id) is some(list) and in_park(db) returns all {
    (any it in all { it.list_ids.has(id) }) and every i, it in all {
      if it.list_ids.has(id) {
        (it.key.habitat_id, it.key.day) == (list.habitat_id, list.day)
          and every j, other in all { j == i or not other.list_ids.has(id) }
      }
    }
  }
}
