// Each account has one role, which is saved as its rank (`user.role`). The keepers are the staff,
// so an export that takes `Staff` in place of `User` refuses everyone else. There's no role above
// theirs, since nobody else may read the recipes.

pub type Role = potter | keeper

// The gap is for roles that are added later, since a saved rank can't change its meaning.
pub table Role.rank(self) -> Int {
  :potter => 0
  :keeper => 5
}

pub fn is_keeper(rank: Int) -> Bool { rank >= Role.keeper.rank() }

pub fn with_rank(rank: Int) -> Role {
  if is_keeper(rank) { :keeper } else { :potter }
}
