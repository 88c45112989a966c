// What a member is in the society. Unlike the library's roles, these don't include each other: the
// admin appoints the two officers, and can't do the work of either.
import json { Json }

// `rank` is what server/members stores, so it can't be changed.
pub table Role | rank: Int {
  resident     | 0
  secretary    | 1
  treasurer    | 2
  admin        | 3
}

pub Role is Json

pub fn Role.of_rank(rank: Int) -> Role {
  Role.all.first_where(role => role.rank == rank) else panic("only a Role's rank is ever stored")
}
