// Who may do what.
part of state

pub fn require_role(rank: Int, least: Role) {
  if rank < least.rank {
    fail error.forbidden("Your role doesn't allow that.", code: "not_allowed")
  }
}
