// Each account has one role, which is saved as its rank (`user.role`). An export that takes `Staff`
// in place of `User` is only for managers.

// The gap is for roles that are added later, since a saved rank can't change its meaning.
pub table Role | rank: Int | title: Str {
  tenant       | 0         | "Tenant"
  technician   | 1         | "Technician"
  manager      | 5         | "Manager"
}

pub fn with_rank(rank: Int) -> Role {
  claim every role: Role {
    if rank == role.rank { result == role }
  }

  if rank >= Role.manager.rank { return :manager }
  if rank == Role.technician.rank { :technician } else { :tenant }
}
