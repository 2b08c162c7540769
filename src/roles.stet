// Each account has one role, which is saved as its rank (`user.role`). An export that takes `Staff`
// in place of `User` refuses anyone who isn't a leader.

pub type Role = volunteer | leader

// The gap is for later roles, since a saved rank can't change its meaning.
pub table Role.rank(self) -> Int {
  :volunteer => 0
  :leader    => 5
}

pub fn with_rank(rank: Int) -> Role {
  if rank >= Role.leader.rank() { :leader } else { :volunteer }
}
