// Each account has one role, which is saved as its rank (`user.role`). An export that takes `Staff`
// in place of `User` is for curators only.

pub type Role = member | curator

// The gap is for roles that are added later, since a saved rank can't change its meaning.
pub table Role.rank(self) -> Int {
  :member  => 0
  :curator => 5
}

pub fn is_curator(rank: Int) -> Bool { rank >= Role.curator.rank() }
