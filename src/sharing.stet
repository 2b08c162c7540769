// How lists join an outing, and leave it.
import calls { Seen }
import time
import server/backend { Tx, User }
import ./access
import ./account
import ./checklists { Checklist }
import ./outings { Details }
import ./rows { FieldNotes, OutingKey, SentList }
import ./state { State }

// An outing and the lists that it had when someone was shown it.
pub data Roster { outing: OutingKey, list_ids: List<Text> }

// What someone needs to tell one of a day's outings from the others.
pub data Outline { roster: Roster, senders: List<Text>, species: Int }

pub fn outline(db: State, checklist: Checklist) -> Outline {
  Outline {
    roster: Roster { outing: checklist.outing, list_ids: checklist.list_ids },
    senders: account.names_of(db, checklist.sender_ids),
    species: checklist.species.size,
  }
}

// `day` is none while a form's is blank.
export query on_day(_user: User, db: State, habitat_id: Text, day: time.Date?) -> List<Outline> {
  if day is some(chosen) { outlines(db, habitat_id, chosen) } else { [] }
}

// The earliest comes first.
fn outlines(db: State, habitat_id: Str, day: time.Date) -> List<Outline> {
  var found = Set<OutingKey>()
  for row in db.lists.all_with_key(it => it.habitat, habitat_id) {
    if row.value().day == day { found.put(row.value().outing(row.key())) }
  }

  found.map(outing => outline(db, checklists.of_outing(db, outing)))
}

// A list's outing, and the others with its habitat and day. `companions` sent its outing's other
// lists.
pub data Placement { own: Roster, companions: List<Text>, others: List<Outline> }

export query placement(user: User, db: State, id: Text) -> Placement {
  outing = access.list(db, user, id).outing(id)
  list_ids = db.lists_in(outing)
  authors = list_ids.filter(it => it != id).map(it => access.list(db, user, it).author_id)
  Placement {
    own: Roster { outing, list_ids },
    companions: account.names_of(db, Set.of(authors).keys()),
    others: others_beside(db, outing),
  }
}

pub fn others_beside(db: State, outing: OutingKey) -> List<Outline> {
  outlines(db, outing.habitat_id, outing.day).filter(it => it.roster.outing != outing)
}

// An outing may change while a list is being made, so it's chosen by the lists that it has.
pub type Choice = undecided | separate | alongside(list_ids: List<Text>)

pub data Submission {
  habitat_id: Text,
  day: time.Date,
  names: List<Text>,
  notes: FieldNotes = "",
  choice: Choice = :undecided,
}

pub fn Submission.details(self) -> Details {
  Details { habitat_id: @habitat_id, day: @day, names: @names, notes: @notes }
}

// `is_stranded` says that the list is separate because nothing is left of the chosen outing.
pub data Receipt { id: Text, is_stranded: Bool }

export mutation send(user: User, edit db: State, edit tx: Tx, sent: Submission) -> Receipt {
  chosen = chosen_outing(db, sent)
  id = outings.send(user, edit db, edit tx, sent.details())
  if chosen is some(outing) {
    _ = db.lists.update(id, list => { list.party = outing.party })
  }

  Receipt { id, is_stranded: chosen is none and sent.choice is :alongside(_) }
}

// The outing of the earliest chosen list that's still on the new one's habitat and day.
fn chosen_outing(db: State, sent: Submission) -> OutingKey? {
  :alongside(list_ids) = sent.choice else return none
  for id in list_ids.sorted() {
    list = db.lists.get(id) else continue
    if list.habitat_id == sent.habitat_id and list.day == sent.day { return list.outing(id) }
  }

  none
}

// Moves one list to another outing.
export mutation move(user: User, edit db: State, id: Text, from: Seen<Roster>, to: Seen<Roster>) {
  var list = list_to_move(db, user, id, from)
  list.party = other_beside(db, list.outing(id), to).party
  db.lists.put(id, list)
}

export mutation separate(user: User, edit db: State, edit tx: Tx, id: Text, from: Seen<Roster>) {
  var list = list_to_move(db, user, id, from)
  list.party = tx.new_id()
  db.lists.put(id, list)
}

// Moves all of the other outing's lists to `kept`.
export mutation combine(user: User, edit db: State, kept: Seen<Roster>, other: Seen<Roster>) {
  access.check_leader(user, "combine two outings")
  own = unchanged(db, kept, "This outing")
  for id in db.lists_in(other_beside(db, own, other)) {
    _ = db.lists.update(id, list => { list.party = own.party })
  }
}

fn list_to_move(db: State, user: User, id: Str, from: Seen<Roster>) -> SentList {
  list = access.list_to_change(db, user, id)
  if list.outing(id) != unchanged(db, from, "This list's outing") {
    fail calls.invalid("This list is in another outing.")
  }

  list
}

// Returns the outing that was shown, if it can share lists with `own`.
fn other_beside(db: State, own: OutingKey, seen: Seen<Roster>) -> OutingKey {
  other = unchanged(db, seen, "The other outing")
  if own == other { fail calls.invalid("Choose two different outings.") }
  if (own.habitat_id, own.day) != (other.habitat_id, other.day) {
    fail calls.invalid("Those outings don't have the same habitat and day.")
  }

  other
}

// Returns the outing that was shown, if it has the same lists. `subject` begins a refusal.
fn unchanged(db: State, seen: Seen<Roster>, subject: Str) -> OutingKey {
  outing = seen.value.outing
  list_ids = db.lists_in(outing)
  change = if Set.of(seen.value.list_ids).has_all(Set.of(list_ids)) { "lost" } else { "gained" }
  message = "{subject} has {change} a list since it was shown, so nothing was changed."
  if list_ids.is_empty() { fail calls.invalid(message) }
  seen.check_unchanged(Roster { outing, list_ids }, message: message)
  outing
}
