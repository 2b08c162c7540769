// Who may do what. Queries and mutations ask here, and don't test the user themselves.
import calls
import server/backend { User }
import server/private_rows
import ./roles { Role }
import ./rows { FieldNotes, SentList }
import ./state { State }

pub fn is_leader(user: User) -> Bool { user.role >= Role.leader.rank() }

// `deed` finishes the refusal's sentence, as "merge names" does.
pub fn check_leader(user: User, deed: Str) {
  if not is_leader(user) { fail calls.forbidden("Only a survey leader can {deed}.") }
}

// Everyone who is signed in may read every list.
pub fn list(db: State, _user: User, id: Str) -> SentList {
  db.lists.get(id) else fail calls.not_found("That list has been deleted.")
}

pub fn may_change(user: User, saved: SentList) -> Bool {
  saved.author_id == user.id or is_leader(user)
}

pub fn list_to_change(db: State, user: User, id: Str) -> SentList {
  saved = list(db, user, id)
  if not may_change(user, saved) {
    fail calls.forbidden("Only the person who sent this list, or a survey leader, can change it.")
  }

  saved
}

// Returns none unless the user is the list's author or a leader.
pub fn field_notes(db: State, user: User, list_id: Str) -> FieldNotes? {
  claim if result is not none {
    db.field_notes.row(list_id)?.owner == user.id or user.role >= Role.leader.rank()
  }

  stored = try db.field_notes.get(list_id)
  if stored.owner != user.id and not is_leader(user) { return none }
  copy try stored.read(private_rows.read_as(stored.owner))
}
