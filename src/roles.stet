// Each account has one role, which is saved as its rank (`user.role`). An export that takes `Staff`
// in place of `User` refuses anyone but a lead.

pub type Role = surveyor | lead

// The gap is for roles that are added later, since a saved rank can't change its meaning.
pub table Role.rank(self) -> Int {
  :surveyor => 0
  :lead     => 5
}

pub fn is_lead(rank: Int) -> Bool { rank >= Role.lead.rank() }

// The store's rules go by these ranks and `is_lead` too, so they'd still be proved if a surveyor
// counted as a lead.
claim Role.surveyor.rank() < Role.lead.rank()
claim every rank: Int { is_lead(rank) != (rank < Role.lead.rank()) }
claim every role: Role { with_rank(role.rank()) == role }

pub fn with_rank(rank: Int) -> Role {
  if is_lead(rank) { :lead } else { :surveyor }
}
