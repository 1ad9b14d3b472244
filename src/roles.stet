// Each account has one role, which is saved as its rank (`user.role`). Whoever joins by themselves
// is a reader. access.stet says what each role may do.

pub type Role = reader | collector | supervisor

// The gap is for roles that are added later, since a saved rank can't change its meaning.
pub table Role.rank(self) -> Int {
  :reader     => 0
  :collector  => 1
  :supervisor => 5
}

pub fn with_rank(rank: Int) -> Role {
  Role.all.filter(role => role.rank() <= rank).max_by(role => role.rank()) else :reader
}
