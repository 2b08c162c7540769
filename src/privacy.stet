// Proves that what someone's field notes say makes no difference to another volunteer's replies, or
// to their refusals. It covers each function that main.stet lets read them. Nothing runs this code.
import calls { Edit, Seen }
import server/backend { Tx, User }
import server/private_rows { Private }
import ./logbook
import ./notes_column { notes_to_show, signed_note }
import ./outings { Written }
import ./roles { Role }
import ./rows { FieldNotes }
import ./state { State }

// Other words for one list's notes.
pub data Rewording { list_id: Text, notes: FieldNotes }

// Returns none if the user may read those notes. It doesn't ask access.stet, since a mistake there
// would then change the rule along with the code.
fn reworded(db: State, user: User, secret: Rewording) -> State? {
  owner = (try db.field_notes.get(secret.list_id)).owner
  if user.id == owner or user.role >= Role.leader.rank() { return none }
  var other = copy db
  other.field_notes.put(secret.list_id, Private(owner, secret.notes))
  other
}

type Outcome<T, E> = replied(T) | refused(E)

fn outcome<T, E>(call: fn() -> T fails E) -> Outcome<T, E> {
  :replied(call() catch refusal { return :refused(refusal) })
}

pub fn details_hide_notes(db: State, user: User, secret: Rewording, id: Text) -> ProofOnly<Bool>
    fails nothing {
  claim result

  other = reworded(db, user, secret) else return proof_only(true)
  first = outcome(() => outings.details(user, db, id))
  second = outcome(() => outings.details(user, other, id))
  proof_only(identical(first, second))
}

pub fn report_hides_notes(db: State, user: User, secret: Rewording, id: Text) -> ProofOnly<Bool>
    fails nothing {
  claim result

  other = reworded(db, user, secret) else return proof_only(true)
  first = outcome(() => logbook.report(user, db, id))
  second = outcome(() => logbook.report(user, other, id))
  proof_only(identical(first, second))
}

// The spreadsheet learns nothing of the notes but what these two functions give.
pub fn spreadsheet_hides_notes(
  db: State,
  user: User,
  secret: Rewording,
  id: Text,
) -> ProofOnly<Bool> fails nothing {
  claim result

  other = reworded(db, user, secret) else return proof_only(true)
  first = (notes_to_show(db, user, id), signed_note(db, user, id))
  second = (notes_to_show(other, user, id), signed_note(other, user, id))
  proof_only(identical(first, second))
}

pub fn deleting_hides_notes(
  edit db: State,
  user: User,
  secret: Rewording,
  id: Text,
  seen: Seen<Written>,
) -> ProofOnly<Bool> fails nothing {
  claim result

  var other = reworded(db, user, secret) else return proof_only(true)
  first = outcome(() => outings.delete(user, edit db, id, seen))

  // allow(lost-edit): Only the replies are compared.
  second = outcome(() => outings.delete(user, edit other, id, seen))
  proof_only(identical(first, second))
}

// This is for the list that has the secret. `correct` claims that it asks for no other's notes.
pub fn correcting_hides_notes(
  edit db: State,
  edit tx: Tx,
  user: User,
  secret: Rewording,
  change: Edit<Written>,
) -> ProofOnly<Bool> fails nothing {
  claim result

  var other = reworded(db, user, secret) else return proof_only(true)
  id = secret.list_id
  first = outcome(() => outings.correct(user, edit db, edit tx, id, change))

  // allow(lost-edit): Only the replies are compared.
  second = outcome(() => outings.correct(user, edit other, edit tx, id, change))
  proof_only(identical(first, second))
}
