// Each account has one role, which is saved as its rank (`user.role`). An export that takes `Staff`
// in place of `User` is for clerks alone.

pub type Role = farmer | crew_leader | clerk

// The gap is for roles that are added later, since a saved rank can't change its meaning.
pub table Role.rank(self) -> Int {
  :farmer      => 0
  :crew_leader => 1
  :clerk       => 5
}

pub fn with_rank(rank: Int) -> Role {
  if rank >= Role.clerk.rank() { return :clerk }
  if rank >= Role.crew_leader.rank() { :crew_leader } else { :farmer }
}
