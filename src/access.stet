// Who may do what. Queries and mutations ask here, and don't test the user themselves.
import calls
import server/backend { User }
import ./roles { Role }

pub fn is_leader(user: User) -> Bool { user.role >= Role.leader.rank() }

// `deed` finishes the refusal's sentence, as "merge names" does.
pub fn check_leader(user: User, deed: Str) {
  if not is_leader(user) { fail calls.forbidden("Only a survey leader can {deed}.") }
}
