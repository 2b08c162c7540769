// How lists join an outing, and leave it.
import calls
import time
import server/backend { Tx, User }
import ./access
import ./account
import ./checklists { Checklist }
import ./outings { Details }
import ./rows { FieldNotes, OutingKey }
import ./state { State }

// An outing and the lists that it had when someone was shown it.
pub data Roster { outing: OutingKey, list_ids: List<Text> }

// What someone needs to tell one of a day's outings from the others.
pub data Outline { roster: Roster, senders: List<Text>, species: Int }

pub fn outline(db: State, checklist: Checklist) -> Outline {
  Outline {
    roster: Roster { outing: checklist.outing, list_ids: checklist.list_ids },
    senders: account.names_of(db, checklist.sender_ids),
    species: checklist.species.size,
  }
}

// `day` is none while a form's is blank.
export query on_day(_user: User, db: State, habitat_id: Text, day: time.Date?) -> List<Outline> {
  if day is some(chosen) { outlines(db, habitat_id, chosen) } else { [] }
}

// The earliest comes first.
fn outlines(db: State, habitat_id: Str, day: time.Date) -> List<Outline> {
  var found = Set<OutingKey>()
  for row in db.lists.all_with_key(it => it.habitat, habitat_id) {
    if row.value().day == day { found.put(row.value().outing(row.key())) }
  }

  found.map(outing => outline(db, checklists.of_outing(db, outing)))
}

// A list's outing, and the others with its habitat and day. `companions` sent its outing's other
// lists.
pub data Placement { own: Roster, companions: List<Text>, others: List<Outline> }

export query placement(user: User, db: State, id: Text) -> Placement {
  outing = access.list(db, user, id).outing(id)
  list_ids = db.lists_in(outing)
  authors = list_ids.filter(it => it != id).map(it => access.list(db, user, it).author_id)
  Placement {
    own: Roster { outing, list_ids },
    companions: account.names_of(db, Set.of(authors).keys()),
    others: others_beside(db, outing),
  }
}

pub fn others_beside(db: State, outing: OutingKey) -> List<Outline> {
  outlines(db, outing.habitat_id, outing.day).filter(it => it.roster.outing != outing)
}

// An outing may change while a list is being made, so it's chosen by the lists that it has.
pub type Choice = undecided | separate | alongside(list_ids: List<Text>)

pub data Submission {
  habitat_id: Text,
  day: time.Date,
  names: List<Text>,
  notes: FieldNotes = "",
  choice: Choice = :undecided,
}

pub fn Submission.details(self) -> Details {
  Details { habitat_id: @habitat_id, day: @day, names: @names, notes: @notes }
}

// `is_stranded` says that the list is separate because nothing is left of the chosen outing.
pub data Receipt { id: Text, is_stranded: Bool }

export mutation send(user: User, edit db: State, edit tx: Tx, sent: Submission) -> Receipt {
  chosen = chosen_outing(db, sent)
  id = outings.send(user, edit db, edit tx, sent.details())
  if chosen is some(outing) {
    _ = db.lists.update(id, list => { list.party = outing.party })
  }

  Receipt { id, is_stranded: chosen is none and sent.choice is :alongside(_) }
}

// The outing of the earliest chosen list that's still on the new one's habitat and day.
fn chosen_outing(db: State, sent: Submission) -> OutingKey? {
  :alongside(list_ids) = sent.choice else return none
  for id in list_ids.sorted() {
    list = db.lists.get(id) else continue
    if list.habitat_id == sent.habitat_id and list.day == sent.day { return list.outing(id) }
  }

  none
}

// Moves one list to another outing, or with none, makes it separate.
export mutation move(user: User, edit db: State, edit tx: Tx, id: Text, from: Roster, to: Roster?) {
  var list = access.list_to_change(db, user, id)
  check_unchanged(db, from, "This list's outing")
  if list.outing(id) != from.outing { fail calls.invalid("This list is in another outing.") }
  if to is some(other) {
    check_other(db, from, other)
    list.party = other.outing.party
  } else {
    list.party = tx.new_id()
  }

  db.lists.put(id, list)
}

// Moves all of the other outing's lists to `kept`.
export mutation combine(user: User, edit db: State, kept: Roster, other: Roster) {
  access.check_leader(user, "combine two outings")
  check_unchanged(db, kept, "This outing")
  check_other(db, kept, other)
  for id in other.list_ids {
    _ = db.lists.update(id, list => { list.party = kept.outing.party })
  }
}

fn check_other(db: State, own: Roster, other: Roster) {
  check_unchanged(db, other, "The other outing")
  if own.outing == other.outing { fail calls.invalid("Choose two different outings.") }
  if (own.outing.habitat_id, own.outing.day) != (other.outing.habitat_id, other.outing.day) {
    fail calls.invalid("Those outings don't have the same habitat and day.")
  }
}

// `subject` begins the refusal's sentence.
fn check_unchanged(db: State, shown: Roster, subject: Str) {
  now = db.lists_in(shown.outing)
  if now == shown.list_ids and not now.is_empty() { return }
  change = if Set.of(shown.list_ids).has_all(Set.of(now)) { "lost" } else { "gained" }
  fail calls.invalid("{subject} has {change} a list since it was shown, so nothing was changed.")
}
