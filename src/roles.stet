// Each account has one role, which is saved as its rank (`user.role`). An export that takes `Staff`
// in place of `User` refuses anyone below a kiln leader.
import calls
import server/members

// Everyone who signs up is a newcomer until a kiln leader lets them in.
pub type Role = newcomer | member | leader | admin

// A saved rank can't change its meaning, so the gap leaves room for later roles.
pub table Role.rank(self) -> Int {
  :newcomer => 0
  :member   => 1
  :leader   => 2
  :admin    => 5
}

pub fn with_rank(rank: Int) -> Role {
  claim every role: Role {
    if rank == role.rank() { result == role }
  }

  Role.all.filter(role => role.rank() <= rank).max_by(role => role.rank()) else :newcomer
}

pub fn check_is_admin(rank: Int) {
  claim succeeds == (rank >= 5)

  if rank < Role.admin.rank() { fail calls.forbidden("Only an admin can give roles.") }
}

// Whoever is asking, or making a change.
pub data Actor { id: Text, rank: Int }

// The rules and the code both ask these two, so their claims spell out the saved ranks.
pub fn Actor.is_member(self) -> Bool {
  claim result == (@rank >= 1)

  @rank >= Role.member.rank()
}

pub fn Actor.is_leader(self) -> Bool {
  claim result == (@rank >= 2)

  @rank >= Role.leader.rank()
}

// Whether the account is a member's today. The rules and the code both ask this too.
pub fn is_active_member(account: members.Member) -> Bool {
  claim result == (account.role >= 1 and not account.disabled and not account.invited)

  account.role >= Role.member.rank() and not (account.disabled or account.invited)
}

pub proof fn each_role_has_its_rights(actor: Actor, role: Role) {
  require actor.rank == role.rank()

  claim actor.is_member() == (role is :member | :leader | :admin)
  claim actor.is_leader() == (role is :leader | :admin)

  // Signing up gives an account the rank 0.
  claim (actor.rank == 0) == (role is :newcomer)
}
