// Each account has one role, which is saved as its rank (`user.role`). An export that takes `Staff`
// in place of `User` is only for desk chiefs. Being an editor isn't a role, but comes with a shift.
pub type Role = member | chief

// The gap is for roles that are added later, since a saved rank can't change its meaning.
pub table Role.rank(self) -> Int {
  :member => 0
  :chief  => 5
}

pub fn with_rank(rank: Int) -> Role {
  if rank >= Role.chief.rank() { :chief } else { :member }
}
