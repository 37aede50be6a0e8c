// Each account has one role, which is saved as its rank (`user.role`). A role may do all that the
// ones below it may. An export that takes `Staff` in place of `User` is only for producers.

pub type Role = actor | writer | producer

// The gaps are for roles that are added later, since a saved rank can't change its meaning.
pub table Role.rank(self) -> Int {
  :actor    => 0
  :writer   => 2
  :producer => 5
}

pub fn with_rank(rank: Int) -> Role {
  Role.all.filter(role => role.rank() <= rank).max_by(role => role.rank()) else :actor
}
