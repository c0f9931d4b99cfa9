// What someone is to the firm. Each role may do all that the ones before it may.
import json { Json }

// `rank` is the number that server/members stores with an account.
pub table Role     | rank: Int {
  client           | 0
  accountant       | 1
  partner          | 2
  managing_partner | 3
}

pub Role is Json

pub fn is_staff(rank: Int) -> Bool { rank >= Role.accountant.rank }
