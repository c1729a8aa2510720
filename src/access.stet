// Who may see and do what. Queries and mutations ask here, and don't test the user themselves.
import calls
import server/backend { User }
import ./roles { Duty }

pub fn has_duty(user: User, duty: Duty) -> Bool { roles.with_rank(user.role).has(duty) }

pub fn permit(user: User, duty: Duty) {
  if has_duty(user, duty) { return }
  fail calls.forbidden(match duty {
    :billing => "Only a billing clerk can do that."
    :workshop => "Only the meter shop can do that."
  })
}

// The catalog says where each instrument is going, so it's for the clerks and the shop alone.
pub fn permit_catalog(user: User) {
  if not has_duty(user, :billing) and not has_duty(user, :workshop) {
    fail calls.forbidden("Only the office can see the catalog.")
  }
}
