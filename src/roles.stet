// Each account has one role, which is saved as its rank (`user.role`). An export that takes `Staff`
// in place of `User` refuses anyone whose rank is below a treasurer's.
import calls

// Everyone who joins waits to be let in, so that a stranger can't have a say in the club's money.
pub type Role = waiting | member | treasurer | admin

// The gap is for roles that are added later, since a saved rank can't change its meaning.
pub table Role.rank(self) -> Int {
  :waiting   => 0
  :member    => 1
  :treasurer => 3
  :admin     => 5
}

pub fn with_rank(rank: Int) -> Role {
  Role.all.filter(role => role.rank() <= rank).max_by(role => role.rank()) else :waiting
}

pub fn check_at_least(rank: Int, least: Role) {
  claim succeeds == (rank >= least.rank())

  if rank >= least.rank() { return }
  match least {
    :admin => fail calls.forbidden("Only an admin can do that.")
    :treasurer => fail calls.forbidden("Only a treasurer can do that.")
    else => fail not_let_in()
  }
}

pub fn not_let_in() -> calls.CallError {
  calls.forbidden("A treasurer has to let you in first.").with_code("waiting")
}
