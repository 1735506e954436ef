// Each account has one role, which is saved as its rank (`user.role`). An export that takes `Staff`
// in place of `User` refuses anyone whose rank is below a registrar's.
import calls

pub type Role = breeder | registrar | admin

// The gap is for roles that you add later, since a saved rank can't change its meaning.
pub table Role.rank(self) -> Int {
  :breeder   => 0
  :registrar => 1
  :admin     => 5
}

// The code and the rules both go by these ranks. Whoever joins has the rank 0.
claim 0 == Role.breeder.rank() < Role.registrar.rank() < Role.admin.rank()

pub fn with_rank(rank: Int) -> Role {
  Role.all.filter(role => role.rank() <= rank).max_by(role => role.rank()) else :breeder
}

pub fn check_at_least(rank: Int, least: Role) {
  if rank < least.rank() { fail calls.forbidden("You aren't allowed to do that.") }
}
