// What someone is to the firm. Each role may do all that the ones before it may.
import json { Json }

// `rank` is the number that server/members stores with an account.
pub table Role     | rank: Int {
  client           | 0
  accountant       | 1
  partner          | 2
  managing_partner | 3
}

pub Role is Json

pub fn is_staff(rank: Int) -> Bool { rank >= Role.accountant.rank }

pub fn Role.of_rank(rank: Int) -> Role {
  Role.all.first_where(role => role.rank == rank) else panic("every account is given a role's rank")
}
