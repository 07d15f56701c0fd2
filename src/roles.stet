// Each account has one role, which is saved as its rank (`user.role`). An export that takes `Staff`
// in place of `User` refuses anyone below a kiln leader.
import calls

// Everyone who signs up is a newcomer until a kiln leader lets them in.
pub type Role = newcomer | member | leader | admin

// A saved rank can't change its meaning, so the gap leaves room for later roles.
pub table Role.rank(self) -> Int {
  :newcomer => 0
  :member   => 1
  :leader   => 2
  :admin    => 5
}

pub fn with_rank(rank: Int) -> Role {
  Role.all.filter(role => role.rank() <= rank).max_by(role => role.rank()) else :newcomer
}

pub fn check_is_admin(rank: Int) {
  if rank < Role.admin.rank() { fail calls.forbidden("Only an admin can give roles.") }
}

// Whoever is asking, or making a change.
pub data Actor { id: Text, rank: Int }

pub fn Actor.is_member(self) -> Bool { @rank >= Role.member.rank() }
pub fn Actor.is_leader(self) -> Bool { @rank >= Role.leader.rank() }
