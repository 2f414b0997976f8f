// Each account has one role, which is saved as its rank (`user.role`). A higher role doesn't
// include a lower one: the chair can't do the storekeeper's work.

pub type Role = grower | storekeeper | chair

// The gap is for roles that are added later, since a saved rank can't change its meaning.
pub table Role.rank(self) -> Int {
  :grower      => 0
  :storekeeper => 1
  :chair       => 5
}

pub table with_rank(rank: Int) -> Role {
  1    => :storekeeper
  5    => :chair
  else => :grower
}

claim every role: Role { with_rank(role.rank()) == role }
