// The club's budgets, as a member sees them.
import server/backend { User }
import ../share/proposal { Proposal }
import ./access
import ./state { State }

pub data ShownBudget { key id: Text, proposal: Proposal }

export query list(user: User, db: State) -> List<ShownBudget> {
  access.budgets(db, user).map(((id, budget)) => ShownBudget { id, proposal: budget.proposal })
}
