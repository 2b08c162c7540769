// Sending an outing's list, and correcting or deleting it afterward.
import calls { Edit, Seen }
import time
import server/backend { Tx, User }
import server/private_rows { Private }
import ./access
import ./naming
import ./rows { FieldNotes, max_names, Outing }
import ./state { State }

// A list is sent as names, and not as ids. No name is ever forgotten, so whatever an old screen
// offered still leads to the right species.
pub data Details { habitat_id: Text, day: time.Date, names: List<Text>, notes: FieldNotes = "" }

export mutation send(user: User, edit db: State, edit tx: Tx, sent: Details) -> Text {
  check_place_and_day(db, sent, tx.now)
  names = learn_names(edit db, sent.names)
  id = tx.new_id()
  db.outings.insert(id, Outing {
    author_id: user.id,
    habitat_id: sent.habitat_id,
    day: sent.day,
    names,
  })

  db.field_notes.insert(id, Private(user.id, sent.notes))
  id
}

// The list as it was written, for someone who may change it.
export query details(user: User, db: State, id: Text) -> Details {
  written(db, user, id, access.outing_to_change(db, user, id))
}

export mutation correct(
  user: User,
  edit db: State,
  edit tx: Tx,
  id: Text,
  change: Edit<Details>,
) -> Details {
  var outing = access.outing_to_change(db, user, id)
  was = written(db, user, id, outing)
  wanted = change.over(was)
  if wanted == was { return was }

  check_place_and_day(db, wanted, tx.now)
  outing.names = learn_names(edit db, wanted.names)
  outing.habitat_id = wanted.habitat_id
  outing.day = wanted.day
  if user.id != outing.author_id { outing.corrected_by = user.id }
  db.outings.put(id, outing)
  db.field_notes.put(id, Private(outing.author_id, wanted.notes))
  written(db, user, id, outing)
}

export mutation delete(user: User, edit db: State, id: Text, seen: Seen<Details>) {
  if not db.outings.has(id) { return }
  seen.check_unchanged(written(db, user, id, access.outing_to_change(db, user, id)))
  db.outings.remove(id)
  db.field_notes.remove(id)
}

pub fn written(db: State, user: User, id: Str, outing: Outing) -> Details {
  Details {
    habitat_id: outing.habitat_id,
    day: outing.day,
    names: outing.names.keys().sorted().map(key => Text(naming.name(db, key).spelling)),
    notes: access.field_notes(db, user, id)
      else panic("whoever may change a list may read its notes"),
  }
}

fn check_place_and_day(db: State, sent: Details, now: Moment) {
  if not db.habitats.has(sent.habitat_id) {
    fail calls.invalid("That habitat is no longer listed. Choose another.", field: "habitat_id")
  }

  if sent.day > rows.latest_day(now) {
    fail calls.invalid("That day hasn't come yet.", field: "day")
  }

  if sent.day.year < 1900 {
    fail calls.invalid("That's too long ago. Check the year.", field: "day")
  }
}

// Returns the names' keys.
fn learn_names(edit db: State, typed: [Text]) -> Set<Text> {
  var keys = Set<Text>()
  for name in typed {
    keys.add(naming.learn(edit db, naming.spelling_of(name)))
    if keys.size > max_names {
      fail calls.invalid("A list can have up to {max_names} species.")
    }
  }

  if keys.is_empty() { fail calls.invalid("Add at least one species.") }
  keys
}
