// Each account has one role, which is saved as its rank (`user.role`). An export that takes `Staff`
// in place of `User` is for directors only.

pub type Role = planner | director

// The gap is for roles that are added later, since a saved rank can't change its meaning.
pub table Role.rank(self) -> Int {
  :planner  => 0
  :director => 5
}

pub fn is_director(rank: Int) -> Bool { rank >= Role.director.rank() }

// Every rule about directors goes by that, and so does the code that it judges.
claim every role: Role { is_director(role.rank()) == (role is :director) }

pub fn with_rank(rank: Int) -> Role {
  if is_director(rank) { :director } else { :planner }
}
