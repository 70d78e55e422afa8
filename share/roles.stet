// Each account has one role, which is saved as its rank (`user.role`). Whoever joins without an
// invitation starts at rank 0. src/access.stet says what each role may do.
import ./disciplines { Discipline }

// A saved rank can't change its meaning, so there's a gap for disciplines that are added later.
pub table Role | rank: Int | title: Str              | discipline: Discipline? {
  waiting      | 0         | "Not let in"            | none
  observer     | 1         | "Observer"              | none
  structures   | 2         | "Structures specialist" | :structures
  brakes       | 3         | "Brakes specialist"     | :brakes
  stowage      | 4         | "Stowage specialist"    | :stowage
  lead         | 20        | "Lead engineer"         | none
}

// A rank that this build doesn't know gives no access.
pub fn with_rank(rank: Int) -> Role {
  claim result.rank == rank or result is :waiting
  claim every role: Role {
    if role.rank == rank { result == role }
  }

  match rank {
    1 => :observer
    2 => :structures
    3 => :brakes
    4 => :stowage
    20 => :lead
    else => :waiting
  }
}
