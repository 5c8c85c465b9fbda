// Who may see and do what. Queries and mutations get their rows from these functions, and don't
// test the user themselves.
import calls
import server/backend { Staff, User }
import server/private_rows
import ../share/closing_terms
import ../share/proposal { Dollars }
import ./budget { Budget, Division }
import ./roles
import ./state { State }

// Every budget with its id, newest first.
pub fn budgets(db: State, user: User) -> List<(Text, Budget)> {
  roles.check_at_least(user.role, :member)
  db.budgets.all().reversed().to_list()
}

pub fn budget_to_see(db: State, user: User, id: Str) -> Budget {
  roles.check_at_least(user.role, :member)
  existing(db, id)
}

pub fn budget_to_divide(db: State, user: User, id: Str, now: Moment) -> Budget {
  roles.check_at_least(user.role, :member)
  still_open(db, id, now, "This budget has closed, so divisions can no longer be changed.")
}

// Only a treasurer or an admin is given a `Staff`.
pub fn budget_to_run(db: State, _treasurer: Staff, id: Str, now: Moment) -> Budget {
  still_open(db, id, now, "This budget has closed, and its result is final.")
}

pub fn budget_to_edit_or_delete(db: State, treasurer: Staff, id: Str, now: Moment) -> Budget {
  found = existing(db, id)
  if found.stage() is :lapsed { found } else { budget_to_run(db, treasurer, id, now) }
}

fn still_open(db: State, id: Str, now: Moment, if_closed: Str) -> Budget {
  found = existing(db, id)
  if found.is_open(now) { return found }
  fail calls.invalid(
    if db.ending_of(id, found) is :lapsed { closing_terms.lapsed } else { if_closed }
  )
}

fn existing(db: State, id: Str) -> Budget {
  db.budgets.get(id) else fail calls.not_found("That budget doesn't exist, or has been deleted.")
}

// Returns none if the division is someone else's.
pub fn own_amounts(user: User, division: Division) -> List<Dollars>? {
  claim (result is not none) == (division.amounts.owner == user.id)
  claim if result is some(amounts) { amounts == division.unsealed() }

  division.amounts.read(private_rows.read_as(user.id))
}
