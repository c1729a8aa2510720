// Each person has one role, which is saved as its rank (`user.role`). An export that takes `Staff`
// in place of `User` refuses anyone below a clerk.
import calls

pub table Role | label: Str {
  customer     | "Customer"
  shop         | "Meter shop"
  clerk        | "Clerk"
  admin        | "Admin"
}

// The gaps are for roles that are added later, since a saved rank can't change its meaning.
pub table Role.rank(self) -> Int {
  :customer => 0
  :shop     => 2
  :clerk    => 4
  :admin    => 8
}

// The two sides of the office's work. A clerk outranks the shop, but doesn't do its job.
pub type Duty = billing | workshop

pub table Role.has(self, duty: Duty) -> Bool {
  :admin | _         => true
  :clerk | :billing  => true
  :shop  | :workshop => true
  _      | _         => false
}

pub fn with_rank(rank: Int) -> Role {
  Role.all.filter(role => role.rank() <= rank).max_by(role => role.rank()) else :customer
}

pub fn check_at_least(rank: Int, least: Role) {
  if rank < least.rank() { fail calls.forbidden("You aren't allowed to do that.") }
}
