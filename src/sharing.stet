// How lists join an outing, and leave it.
import calls { Seen }
import time
import server/backend { Tx, User }
import ./access
import ./account
import ./survey { Outing }
import ./outings { Details }
import ./roles { Role }
import ./rows { FieldNotes, OutingKey, SentList }
import ./state { State }

// An outing and the lists that it had when someone was shown it.
pub data Roster { outing: OutingKey, list_ids: List<Text> }

// What someone needs to tell one of a day's outings from the others.
pub data Outline { roster: Roster, senders: List<Text>, species: Int }

pub fn outline(db: State, outing: Outing) -> Outline {
  Outline {
    roster: Roster { outing: outing.key, list_ids: outing.list_ids },
    senders: account.names_of(db, outing.sender_ids),
    species: outing.species.size,
  }
}

// `day` is none while a form's is blank.
export query on_day(_user: User, db: State, habitat_id: Text, day: time.Date?) -> List<Outline> {
  if day is some(chosen) { outlines(db, habitat_id, chosen) } else { [] }
}

// The earliest comes first.
fn outlines(db: State, habitat_id: Str, day: time.Date) -> List<Outline> {
  var found = Set<OutingKey>()
  for row in db.lists.all_with_key(it => it.habitat, habitat_id) {
    if row.value().day == day { found.put(row.value().outing(row.key())) }
  }

  found.map(key => outline(db, survey.outing_at(db, key)))
}

// A list's outing, and the others with its habitat and day. `companions` sent its outing's other
// lists.
pub data Placement { own: Roster, companions: List<Text>, others: List<Outline> }

export query placement(user: User, db: State, id: Text) -> Placement {
  outing = access.list(db, user, id).outing(id)
  list_ids = db.lists_in(outing)
  authors = list_ids.filter(it => it != id).map(it => access.list(db, user, it).author_id)
  Placement {
    own: Roster { outing, list_ids },
    companions: account.names_of(db, Set.of(authors).keys()),
    others: others_beside(db, outing),
  }
}

pub fn others_beside(db: State, outing: OutingKey) -> List<Outline> {
  outlines(db, outing.habitat_id, outing.day).filter(it => it.roster.outing != outing)
}

// An outing may change while a list is being made, so it's chosen by the lists that it has.
pub type Choice = undecided | separate | alongside(list_ids: List<Text>)

pub data Submission {
  habitat_id: Text,
  day: time.Date,
  names: List<Text>,
  notes: FieldNotes = "",
  choice: Choice = :undecided,
}

pub fn Submission.details(self) -> Details {
  Details { habitat_id: @habitat_id, day: @day, names: @names, notes: @notes }
}

// `is_stranded` says that the list is separate because nothing is left of the chosen outing.
pub data Receipt { id: Text, is_stranded: Bool }

// Whether this list was in the outing that was chosen, and is still on that habitat and day.
spec fn is_still_there(db: State, sent: Submission, id: Text) -> Bool {
  sent.choice is :alongside(list_ids)
    and list_ids.has(id)
    and db.lists.row(id) is some(list)
    and (list.habitat_id, list.day) == (sent.habitat_id, sent.day)
}

spec fn is_earliest_there(db: State, sent: Submission, id: Text) -> Bool {
  is_still_there(db, sent, id) and every other: Text {
    if is_still_there(db, sent, other) { id <= other }
  }
}

export mutation send(user: User, edit db: State, edit tx: Tx, sent: Submission) -> Receipt {
  spec list = Details {
    habitat_id: sent.habitat_id,
    day: sent.day,
    names: sent.names,
    notes: sent.notes,
  }

  claim if succeeds {
    outings.is_saved_as(old db, db, result.id, list)
      and outings.changes_one_list(old db, db, result.id)
      and (old db).lists.row(result.id) is none
      and db.lists.row(result.id)?.author_id == user.id
  }

  // A good list is accepted, whatever has become of the outing that was chosen.
  claim if outings.is_good_list(old db, list, old tx.now) { succeeds }

  // It joins the earliest of the chosen lists that's still there.
  claim if succeeds {
    every id: Text {
      if is_earliest_there(old db, sent, id) { db.outing_of(result.id) == (old db).outing_of(id) }
    }
  }

  // If there's none, it starts a party of its own, and a sender who chose an outing is told.
  claim if succeeds {
    is_alone = every id: Text { not is_still_there(old db, sent, id) }
    result.is_stranded == (is_alone and sent.choice is :alongside(_))
      and (not is_alone or db.outing_of(result.id)?.party == result.id)
  }

  chosen = chosen_outing(db, sent)
  id = outings.send(user, edit db, edit tx, sent.details())
  if chosen is some(outing) {
    _ = db.lists.update(id, saved => { saved.party = outing.party })
  }

  Receipt { id, is_stranded: chosen is none and sent.choice is :alongside(_) }
}

// The outing of the earliest chosen list that's still on the new one's habitat and day.
fn chosen_outing(db: State, sent: Submission) -> OutingKey? {
  claim (result is none) == every id: Text { not is_still_there(db, sent, id) }
  claim if result is some(outing) {
    any id: Text {
      is_earliest_there(db, sent, id) and db.outing_of(id) == outing
    }
  }

  :alongside(list_ids) = sent.choice else return none
  for id in list_ids.sorted() {
    list = db.lists.get(id) else continue
    if list.habitat_id == sent.habitat_id and list.day == sent.day { return list.outing(id) }
  }

  none
}

// Whether the outing is still there, with just the lists that were shown.
spec fn is_current(db: State, shown: Roster) -> Bool {
  shown.list_ids.size > 0 and shown.list_ids == db.lists_in(shown.outing)
}

spec fn may_leave(db: State, user: User, id: Text, from: Roster) -> Bool {
  (db.lists.row(id)?.author_id == user.id or user.role >= Role.leader.rank())
    and db.outing_of(id) == from.outing
    and is_current(db, from)
}

spec fn are_on_one_day(one: OutingKey, other: OutingKey) -> Bool {
  one != other and (one.habitat_id, one.day) == (other.habitat_id, other.day)
}

// Whether nothing has changed but which outings these lists are in.
spec fn only_regroups(before: State, after: State, list_ids: [Text]) -> Bool {
  identical(after, State { ..before, lists: after.lists }) and every id: Text {
    (was, now) = (before.lists.row(id), after.lists.row(id))
    identical(now, was)
      or (list_ids.has(id)
        and was is some(old_list)
        and now is some(new_list)
        and identical(new_list, SentList { ..old_list, party: new_list.party }))
  }
}

// Moves one list to another outing.
export mutation move(user: User, edit db: State, id: Text, from: Seen<Roster>, to: Seen<Roster>) {
  claim succeeds
    == (may_leave(old db, user, id, from.value)
      and is_current(old db, to.value)
      and are_on_one_day(from.value.outing, to.value.outing))
  claim if succeeds {
    db.outing_of(id) == to.value.outing and only_regroups(old db, db, [id])
  } else {
    identical(db, old db)
  }

  var list = list_to_move(db, user, id, from)
  list.party = other_beside(db, list.outing(id), to).party
  db.lists.put(id, list)
}

export mutation separate(user: User, edit db: State, edit tx: Tx, id: Text, from: Seen<Roster>) {
  claim succeeds == may_leave(old db, user, id, from.value)
  claim if succeeds { only_regroups(old db, db, [id]) } else { identical(db, old db) }

  var list = list_to_move(db, user, id, from)
  list.party = tx.new_id()
  db.lists.put(id, list)
}

// Moves all of the other outing's lists to `kept`.
export mutation combine(user: User, edit db: State, kept: Seen<Roster>, other: Seen<Roster>) {
  claim succeeds
    == (user.role >= Role.leader.rank()
      and is_current(old db, kept.value)
      and is_current(old db, other.value)
      and are_on_one_day(kept.value.outing, other.value.outing))
  claim if succeeds {
    only_regroups(old db, db, other.value.list_ids)
      and every id in other.value.list_ids { db.outing_of(id) == kept.value.outing }
  } else {
    identical(db, old db)
  }

  access.check_leader(user, "combine two outings")
  own = unchanged(db, kept, "This outing")
  for id in db.lists_in(other_beside(db, own, other)) {
    _ = db.lists.update(id, list => { list.party = own.party })
  }
}

fn list_to_move(db: State, user: User, id: Str, from: Seen<Roster>) -> SentList {
  list = access.list_to_change(db, user, id)
  if list.outing(id) != unchanged(db, from, "This list's outing") {
    fail calls.invalid("This list is in another outing.")
  }

  list
}

// Returns the outing that was shown, if it can share lists with `own`.
fn other_beside(db: State, own: OutingKey, seen: Seen<Roster>) -> OutingKey {
  other = unchanged(db, seen, "The other outing")
  if own == other { fail calls.invalid("Choose two different outings.") }
  if (own.habitat_id, own.day) != (other.habitat_id, other.day) {
    fail calls.invalid("Those outings don't have the same habitat and day.")
  }

  other
}

// Returns the outing that was shown, if it has the same lists. `subject` begins a refusal.
fn unchanged(db: State, seen: Seen<Roster>, subject: Str) -> OutingKey {
  outing = seen.value.outing
  list_ids = db.lists_in(outing)
  change = if Set.of(seen.value.list_ids).has_all(Set.of(list_ids)) { "lost" } else { "gained" }
  message = "{subject} has {change} a list since it was shown, so nothing was changed."
  if list_ids.is_empty() { fail calls.invalid(message) }
  seen.check_unchanged(Roster { outing, list_ids }, message: message)
  outing
}
