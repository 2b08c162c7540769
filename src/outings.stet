// Sending a list, and correcting or deleting it afterward.
//
// All of this is about lists, and sharing.stet groups them into outings. The file is named from
// when each list was a whole outing. It keeps that name because a call's address is made from it,
// as in /_calls/outings/delete, and pages that are already open call those addresses.
import calls { Edit, Seen }
import time
import server/backend { Tx, User }
import server/private_rows { Private }
import ./access
import ./naming
import ./roles { Role }
import ./rows { FieldNotes, max_names, SentList }
import ./state { State }
import ../share/wording

// A list is sent as names, and not as ids. No name is ever forgotten, so whatever an old screen
// offered still leads to the right species.
pub data Details { habitat_id: Text, day: time.Date, names: List<Text>, notes: FieldNotes = "" }

// A saved list, as it's corrected or deleted. As the server gives it, all its names are `kept`.
pub data Written { habitat_id: Text, day: time.Date, names: List<Line>, notes: FieldNotes }

// A saved name goes by its key, so a leader who respells it changes no list. One that's taken off
// stays here, so that a half-made correction always knows which names it began with.
pub type Line = kept(key: Text) | taken_off(key: Text) | added(name: Text)

// Whether this list has the habitat, the day, the notes and just the names that were sent.
pub spec fn is_saved_as(before: State, after: State, id: Text, sent: Details) -> Bool {
  after.lists.row(id) is some(list)
    and (list.habitat_id, list.day) == (sent.habitat_id, sent.day)
    and are_keys_of(before, list.names, [], sent.names)
    and are_known(after, list.names)
    and after.field_notes.row(id) == Private(list.author_id, sent.notes)
}

// The same for a correction, whose names are just those that it keeps or adds.
spec fn is_corrected_to(before: State, after: State, id: Text, asked: Written) -> Bool {
  after.lists.row(id) is some(list)
    and (list.habitat_id, list.day) == (asked.habitat_id, asked.day)
    and (every key: Text {
      list.names.has(key) == any line in asked.names {
        line == :kept(key) or (line is :added(name) and is_key_of(before, key, name))
      }
    })
    and are_known(after, list.names)
    and after.field_notes.row(id) == Private(list.author_id, asked.notes)
}

spec fn are_keys_of(db: State, keys: Set<Text>, kept: [Text], typed: [Text]) -> Bool {
  (every key in kept { keys.has(key) })
    and (every name in typed {
      every key: Text {
        if is_key_of(db, key, name) { keys.has(key) }
      }
    })
    and every key in keys {
      kept.has(key) or any name in typed { is_key_of(db, key, name) }
    }
}

pub spec fn is_key_of(db: State, key: Text, typed: Text) -> Bool {
  naming.is_saved_under(db, wording.key_of(wording.tidy(typed)), key)
}

spec fn are_known(db: State, keys: Set<Text>) -> Bool {
  every key in keys { db.species_names.row(key) is not none }
}

spec fn are_good_names(typed: [Text]) -> Bool {
  1 <= typed.size <= 500 and every name in typed { naming.spelling_of(name) succeeds }
}

pub spec fn is_good_list(db: State, sent: Details, now: Moment) -> Bool {
  db.habitats.row(sent.habitat_id) is not none
    and sent.day.year >= 1900
    and sent.day <= rows.latest_day(now)
    and are_good_names(sent.names)
}

// Whether all else is as it was, apart from any new names.
pub spec fn changes_one_list(before: State, after: State, id: Text) -> Bool {
  State { lists, field_notes, species_names, .. } = after
  identical(after, State { ..before, lists, field_notes, species_names })
    and lists.differs_only_at(before.lists, id)
    and field_notes.differs_only_at(before.field_notes, id)
    and naming.only_adds_names(before, after)
}

// Saves the list as a separate outing. The form goes through `sharing.send`, and a page from before
// outings were shared still calls this.
export mutation send(user: User, edit db: State, edit tx: Tx, sent: Details) -> Text {
  claim if succeeds {
    is_saved_as(old db, db, result, sent) and changes_one_list(old db, db, result)
  }

  claim if succeeds {
    (old db).lists.row(result) is none and db.lists.row(result)?.author_id == user.id
  }

  claim if succeeds { db.outing_of(result)?.party == result }

  // A good list is accepted, whatever has been merged or closed since its screen was opened.
  claim if is_good_list(old db, sent, old tx.now) { succeeds }

  check_place_and_day(db, sent.habitat_id, sent.day, tx.now)
  names = learn_names(edit db, [], sent.names)
  id = tx.new_id()
  db.lists.insert(id, SentList {
    author_id: user.id,
    habitat_id: sent.habitat_id,
    day: sent.day,
    names,
  })

  db.field_notes.insert(id, Private(user.id, sent.notes))
  id
}

// The list as it was written, for someone who may change it.
export query details(user: User, db: State, id: Text) -> Written {
  written(db, user, id, access.list_to_change(db, user, id))
}

export mutation correct(
  user: User,
  edit db: State,
  edit tx: Tx,
  id: Text,
  change: Edit<Written>,
) -> Written {
  claim if succeeds { changes_one_list(old db, db, id) }
  claim if succeeds {
    (old db).lists.row(id) is some(saved)
      and db.lists.row(id)?.author_id == saved.author_id
      and change.over(written(old db, user, id, saved)) returns asked
      and if asked == written(old db, user, id, saved) {
        identical(db, old db)
      } else {
        is_corrected_to(old db, db, id, asked)
      }
  }

  // It stays in its outing, unless it's given another habitat or day.
  claim if succeeds and (old db).outing_of(id) is some(was) and db.outing_of(id) is some(now) {
    now == was or (now.habitat_id, now.day) != (was.habitat_id, was.day)
  }

  claim before access.field_notes(_, _, list_id) { list_id == id }

  var list = access.list_to_change(db, user, id)
  was = written(db, user, id, list)
  wanted = change.over(was)
  if wanted == was { return was }

  check_place_and_day(db, wanted.habitat_id, wanted.day, tx.now)
  kept = wanted.names.filter_map(line => if line is :kept(key) { some(key) } else { none })
  added = wanted.names.filter_map(line => if line is :added(name) { some(name) } else { none })
  list.names = learn_names(edit db, kept, added)

  // With a new party, it doesn't rejoin its companions if this is corrected back.
  if (wanted.habitat_id, wanted.day) != (list.habitat_id, list.day) { list.party = tx.new_id() }
  list.habitat_id = wanted.habitat_id
  list.day = wanted.day
  if user.id != list.author_id { list.corrected_by = user.id }
  db.lists.put(id, list)
  db.field_notes.put(id, Private(list.author_id, wanted.notes))
  written(db, user, id, list)
}

export mutation delete(user: User, edit db: State, id: Text, seen: Seen<Written>) {
  claim if succeeds {
    db.lists.row(id) is none and changes_one_list(old db, db, id)
  }

  // Its notes don't outlive it.
  claim if succeeds and (old db).lists.row(id) is not none { db.field_notes.row(id) is none }

  if not db.lists.has(id) { return }
  seen.check_unchanged(written(db, user, id, access.list_to_change(db, user, id)))
  db.lists.remove(id)
  db.field_notes.remove(id)
}

// Cleans up after someone who has sent junk. `shown` is the number of lists that the leader agreed
// to.
export mutation delete_all_by(
  user: User,
  edit db: State,
  edit tx: Tx,
  author_id: Text,
  shown: Int,
) {
  claim succeeds
    == (user.role >= Role.leader.rank()
      and (old tx).members.get(author_id)?.disabled == true
      and (old db).lists.rows_with(it => it.author, author_id).size() == shown)
  claim if succeeds { loses_lists_of(old db, db, author_id) } else { identical(db, old db) }

  access.check_leader(user, "delete all of someone's lists")
  if tx.members.get(author_id)?.disabled != true {
    fail calls.invalid("That account isn't disabled, so its lists weren't deleted.")
  }

  ids = db.lists.all_with_key(it => it.author, author_id).keys()
  if ids.size != shown {
    fail calls.invalid(
      "That account now has {ids.size.with_noun("list", "lists")}, so none were deleted."
    )
  }

  for done, id in ids {
    invariant every other: Text { has_gone_if(old db, db, other, ids[..done].has(other)) }

    db.lists.remove(id)
    db.field_notes.remove(id)
  }
}

// Whether each of this author's lists has gone with its notes, and all else is as it was.
spec fn loses_lists_of(before: State, after: State, author_id: Text) -> Bool {
  identical(after, State { ..before, lists: after.lists, field_notes: after.field_notes })
    and every id: Text {
      has_gone_if(before, after, id, before.lists.row(id)?.author_id == author_id)
    }
}

spec fn has_gone_if(before: State, after: State, id: Text, is_deleted: Bool) -> Bool {
  if is_deleted {
    after.lists.row(id) is none and after.field_notes.row(id) is none
  } else {
    identical(after.lists.row(id), before.lists.row(id))
      and identical(after.field_notes.row(id), before.field_notes.row(id))
  }
}

pub fn written(db: State, user: User, id: Str, list: SentList) -> Written {
  Written {
    habitat_id: list.habitat_id,
    day: list.day,
    names: list.names.keys().sorted().map(key => Line.kept(key)),
    notes: access.field_notes(db, user, id)
      else panic("whoever may change a list may read its notes"),
  }
}

fn check_place_and_day(db: State, habitat_id: Str, day: time.Date, now: Moment) {
  if not db.habitats.has(habitat_id) {
    fail calls.invalid("That habitat is no longer listed. Choose another.", field: "habitat_id")
  }

  if day > rows.latest_day(now) {
    fail calls.invalid("That day hasn't come yet.", field: "day")
  }

  if day.year < 1900 {
    fail calls.invalid("That's too long ago. Check the year.", field: "day")
  }
}

// Returns the typed names' keys, along with those that are kept.
fn learn_names(edit db: State, kept: [Text], typed: [Text]) -> Set<Text> {
  claim if succeeds {
    are_keys_of(old db, result, kept, typed) and are_known(db, result)
  }

  claim if kept.is_empty() and are_good_names(typed) { succeeds }
  claim naming.only_adds_names(old db, db) and naming.differ_only_in_names(old db, db)

  if not kept.all(key => db.species_names.has(key)) {
    fail calls.invalid("Nobody has used that name.")
  }

  var keys = Set.of(kept)
  for done, name in typed {
    invariant naming.have_same_keys(old db, db)
    invariant are_keys_of(old db, keys, kept, typed[..done]) and are_known(db, keys)
    invariant keys.size <= kept.size + done

    key = naming.learn(edit db, naming.spelling_of(name))
    prove every other: Text { is_key_of(old db, other, name) == (other == key) }
    keys.add(key)
    check_room(keys)
  }

  check_room(keys)
  if keys.is_empty() { fail calls.invalid("Add at least one species.") }
  keys
}

fn check_room(keys: Set<Text>) {
  if keys.size > max_names {
    fail calls.invalid("A list can have up to {max_names} species.")
  }
}
