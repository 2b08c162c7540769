// The park's habitats, which a leader lists.
import calls
import server/backend { Tx, User }
import ./access
import ./rows { Directions, PlaceName }
import ./state { State }
import ./wording

pub data Details { name: PlaceName, directions: Directions = "", is_closed: Bool = false }
pub data Habitat { key id: Text, details: Details }

fn shown(id: Str, saved: rows.Habitat) -> Habitat {
  rows.Habitat { name, directions, is_closed } = saved
  Habitat { id, details: Details { name, directions, is_closed } }
}

export query list(_user: User, db: State) -> List<Habitat> { all(db) }

pub fn find(db: State, id: Str) -> Habitat {
  shown(id, db.habitats.get(id) else fail calls.not_found("That habitat is no longer listed."))
}

pub fn name_of(db: State, id: Str) -> Text {
  db.habitats.get(id)?.name else panic("every outing is in a habitat that exists")
}

// They come in the order that they were added.
pub fn all(db: State) -> List<Habitat> {
  db.habitats.all().map(row => shown(row.key(), row.value()))
}

export mutation add(user: User, edit db: State, edit tx: Tx, details: Details) -> Text {
  access.check_leader(user, "add a habitat")
  id = tx.new_id()
  db.habitats.insert(id, checked(db, id, details))
  id
}

// Returns the row to save under `id`, unless another habitat has its name.
fn checked(db: State, id: Str, details: Details) -> rows.Habitat {
  name =
    PlaceName.of(wording.tidy(details.name)) else fail calls.invalid("Enter a name.", field: "name")
  for row in db.habitats.all() {
    other = row.value().name
    if row.key() != id and wording.key_of(other) == wording.key_of(name) {
      fail calls.invalid("There's already a habitat called {other}.", field: "name")
    }
  }

  rows.Habitat { name, directions: details.directions, is_closed: details.is_closed }
}
