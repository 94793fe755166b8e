// Each account has one role, which is saved as its rank (`user.role`). A role includes those below
// it, except that an organizer can't enter a season.

pub type Role = grower | steward | organizer

// The gap is for roles that are added later, since a saved rank can't change its meaning.
pub table Role.rank(self) -> Int {
  :grower    => 0
  :steward   => 1
  :organizer => 5
}

// The rules compare ranks, so they'd let a grower weigh if these were out of order.
claim Role.grower.rank() < Role.steward.rank() < Role.organizer.rank()

pub fn with_rank(rank: Int) -> Role {
  Role.all.filter(role => role.rank() <= rank).max_by(role => role.rank()) else :grower
}
