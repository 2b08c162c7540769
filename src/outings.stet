// Sending an outing's list, and correcting or deleting it afterward.
import calls { Edit, Seen }
import time
import server/backend { Tx, User }
import server/private_rows { Private }
import ./access
import ./naming
import ./rows { FieldNotes, max_names, Outing }
import ./state { State }
import ../share/wording

// A list is sent as names, and not as ids. No name is ever forgotten, so whatever an old screen
// offered still leads to the right species.
pub data Details { habitat_id: Text, day: time.Date, names: List<Text>, notes: FieldNotes = "" }

// Whether this outing has the habitat, the day, the notes and just the names that were sent.
spec fn is_saved_as(before: State, after: State, id: Text, sent: Details) -> Bool {
  after.outings.row(id) is some(outing)
    and (outing.habitat_id, outing.day) == (sent.habitat_id, sent.day)
    and are_keys_of(before, outing.names, sent.names)
    and are_known(after, outing.names)
    and after.field_notes.row(id) == Private(outing.author_id, sent.notes)
}

spec fn are_keys_of(db: State, keys: Set<Text>, typed: [Text]) -> Bool {
  (every name in typed {
    every key: Text {
      if is_key_of(db, key, name) { keys.has(key) }
    }
  })
    and every key in keys {
      any name in typed { is_key_of(db, key, name) }
    }
}

pub spec fn is_key_of(db: State, key: Text, typed: Text) -> Bool {
  naming.is_saved_under(db, wording.key_of(wording.tidy(typed)), key)
}

spec fn are_known(db: State, keys: Set<Text>) -> Bool {
  every key in keys { db.species_names.row(key) is not none }
}

spec fn are_good_names(typed: [Text]) -> Bool {
  1 <= typed.size <= 500 and every name in typed { naming.spelling_of(name) succeeds }
}

// Whether all else is as it was, apart from any new names.
spec fn changes_one_outing(before: State, after: State, id: Text) -> Bool {
  State { outings, field_notes, species_names, .. } = after
  identical(after, State { ..before, outings, field_notes, species_names })
    and outings.differs_only_at(before.outings, id)
    and field_notes.differs_only_at(before.field_notes, id)
    and naming.only_adds_names(before, after)
}

export mutation send(user: User, edit db: State, edit tx: Tx, sent: Details) -> Text {
  claim if succeeds {
    is_saved_as(old db, db, result, sent) and changes_one_outing(old db, db, result)
  }

  claim if succeeds {
    (old db).outings.row(result) is none and db.outings.row(result)?.author_id == user.id
  }

  // A good list is accepted, whatever has been merged or closed since its screen was opened.
  claim if (old db).habitats.row(sent.habitat_id) is not none
      and sent.day.year >= 1900
      and sent.day <= rows.latest_day(old tx.now)
      and are_good_names(sent.names) {
    succeeds
  }

  check_place_and_day(db, sent, tx.now)
  names = learn_names(edit db, sent.names)
  id = tx.new_id()
  db.outings.insert(id, Outing {
    author_id: user.id,
    habitat_id: sent.habitat_id,
    day: sent.day,
    names,
  })

  db.field_notes.insert(id, Private(user.id, sent.notes))
  id
}

// The list as it was written, for someone who may change it.
export query details(user: User, db: State, id: Text) -> Details {
  written(db, user, id, access.outing_to_change(db, user, id))
}

export mutation correct(
  user: User,
  edit db: State,
  edit tx: Tx,
  id: Text,
  change: Edit<Details>,
) -> Details {
  claim if succeeds { changes_one_outing(old db, db, id) }
  claim if succeeds {
    (old db).outings.row(id) is some(saved)
      and db.outings.row(id)?.author_id == saved.author_id
      and change.over(written(old db, user, id, saved)) returns asked
      and if asked == written(old db, user, id, saved) {
        identical(db, old db)
      } else {
        is_saved_as(old db, db, id, asked)
      }
  }

  claim before access.field_notes(_, _, outing_id) { outing_id == id }

  var outing = access.outing_to_change(db, user, id)
  was = written(db, user, id, outing)
  wanted = change.over(was)
  if wanted == was { return was }

  check_place_and_day(db, wanted, tx.now)
  outing.names = learn_names(edit db, wanted.names)
  outing.habitat_id = wanted.habitat_id
  outing.day = wanted.day
  if user.id != outing.author_id { outing.corrected_by = user.id }
  db.outings.put(id, outing)
  db.field_notes.put(id, Private(outing.author_id, wanted.notes))
  written(db, user, id, outing)
}

export mutation delete(user: User, edit db: State, id: Text, seen: Seen<Details>) {
  claim if succeeds {
    db.outings.row(id) is none and changes_one_outing(old db, db, id)
  }

  // Its notes don't outlive it.
  claim if succeeds and (old db).outings.row(id) is not none { db.field_notes.row(id) is none }

  if not db.outings.has(id) { return }
  seen.check_unchanged(written(db, user, id, access.outing_to_change(db, user, id)))
  db.outings.remove(id)
  db.field_notes.remove(id)
}

pub fn written(db: State, user: User, id: Str, outing: Outing) -> Details {
  Details {
    habitat_id: outing.habitat_id,
    day: outing.day,
    names: outing.names.keys().sorted().map(key => Text(naming.name(db, key).spelling)),
    notes: access.field_notes(db, user, id)
      else panic("whoever may change a list may read its notes"),
  }
}

fn check_place_and_day(db: State, sent: Details, now: Moment) {
  if not db.habitats.has(sent.habitat_id) {
    fail calls.invalid("That habitat is no longer listed. Choose another.", field: "habitat_id")
  }

  if sent.day > rows.latest_day(now) {
    fail calls.invalid("That day hasn't come yet.", field: "day")
  }

  if sent.day.year < 1900 {
    fail calls.invalid("That's too long ago. Check the year.", field: "day")
  }
}

// Returns the names' keys.
fn learn_names(edit db: State, typed: [Text]) -> Set<Text> {
  claim if succeeds { are_keys_of(old db, result, typed) and are_known(db, result) }
  claim if are_good_names(typed) { succeeds }
  claim naming.only_adds_names(old db, db) and naming.differ_only_in_names(old db, db)

  var keys = Set<Text>()
  for done, name in typed {
    invariant naming.have_same_keys(old db, db)
    invariant are_keys_of(old db, keys, typed[..done]) and are_known(db, keys) and keys.size <= done

    key = naming.learn(edit db, naming.spelling_of(name))
    prove every other: Text { is_key_of(old db, other, name) == (other == key) }
    keys.add(key)
    if keys.size > max_names {
      fail calls.invalid("A list can have up to {max_names} species.")
    }
  }

  if keys.is_empty() { fail calls.invalid("Add at least one species.") }
  keys
}
