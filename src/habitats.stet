// The park's name and its habitats, which a leader sets up.
import calls { Edit, Seen }
import server/backend { Tx, User }
import ./access
import ./rows { Directions }
import ./state { State }
import ../share/wording

pub type PlaceName = rows.PlaceName

pub data Details { name: PlaceName, directions: Directions = "", is_closed: Bool = false }
pub data Habitat { key id: Text, details: Details }

pub spec fn is_saved(db: State, habitat: Habitat) -> Bool {
  Details { name, directions, is_closed } = habitat.details
  db.habitats.row(habitat.id) == rows.Habitat { name, directions, is_closed }
}

fn shown(id: Str, saved: rows.Habitat) -> Habitat {
  rows.Habitat { name, directions, is_closed } = saved
  Habitat { id, details: Details { name, directions, is_closed } }
}

export query list(_user: User, db: State) -> List<Habitat> { all(db) }

pub fn find(db: State, id: Str) -> Habitat {
  shown(id, db.habitats.get(id) else fail calls.not_found("That habitat is no longer listed."))
}

pub fn name_of(db: State, id: Str) -> Text {
  db.habitats.get(id)?.name else panic("every outing is in a habitat that exists")
}

// They come in the order that they were added.
pub fn all(db: State) -> List<Habitat> {
  claim every id: Text {
    if db.habitats.row(id) is not none {
      any habitat in result { habitat.id == id }
    }
  }

  claim every habitat in result { is_saved(db, habitat) }
  claim every j in 0..result.size {
    every i in 0..j { result[i].id < result[j].id }
  }

  db.habitats.all().to_list().map(((id, saved)) => shown(id, saved))
}

export mutation add(user: User, edit db: State, edit tx: Tx, details: Details) -> Text {
  access.check_leader(user, "add a habitat")
  id = tx.new_id()
  db.habitats.insert(id, checked(db, id, details))
  id
}

export mutation update(user: User, edit db: State, id: Text, change: Edit<Details>) -> Details {
  access.check_leader(user, "change a habitat")
  changed = checked(db, id, change.over(find(db, id).details))
  db.habitats.put(id, changed)
  shown(id, changed).details
}

export mutation remove(user: User, edit db: State, seen: Seen<Habitat>) {
  access.check_leader(user, "remove a habitat")
  id = seen.value.id
  if not db.habitats.has(id) { return }
  habitat = find(db, id)
  seen.check_unchanged(habitat)
  if db.lists.count_by(it => it.habitat, id) > 0 {
    fail calls.invalid(
      "{habitat.details.name} has outings, so it can't be removed. You can close it instead."
    )
  }

  db.habitats.remove(id)
}

export query park_name(_user: User, db: State) -> PlaceName { db.park_name }

export mutation name_park(user: User, edit db: State, name: Edit<PlaceName>) -> PlaceName {
  access.check_leader(user, "name the park")
  db.park_name = name.over(db.park_name)
  db.park_name
}

// Returns the row to save under `id`, unless another habitat has its name.
fn checked(db: State, id: Str, details: Details) -> rows.Habitat {
  name =
    PlaceName.of(wording.tidy(details.name)) else fail calls.invalid("Enter a name.", field: "name")
  for row in db.habitats.all() {
    other = row.value().name
    if row.key() != id and wording.key_of(other) == wording.key_of(name) {
      fail calls.invalid("There's already a habitat called {other}.", field: "name")
    }
  }

  rows.Habitat { name, directions: details.directions, is_closed: details.is_closed }
}
