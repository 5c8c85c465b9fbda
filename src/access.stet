// Who may see and do what. Queries and mutations get their rows from these functions, and don't
// test the user themselves.
import server/backend { User }
import ./roles
import ./budget { Budget }
import ./state { State }

// Every budget with its id, newest first.
pub fn budgets(db: State, user: User) -> List<(Text, Budget)> {
  roles.check_at_least(user.role, :member)
  db.budgets.all().reversed().to_list()
}
