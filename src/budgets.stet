// The club's budgets, as a member sees them.
import server/backend { User }
import ../share/proposal { Proposal }
import ./access
import ./budget { Budget }
import ./state { State }

pub data ShownBudget { key id: Text, proposal: Proposal, revision: Int }

export query list(user: User, db: State) -> List<ShownBudget> {
  access.budgets(db, user).map(((id, saved)) => shown(id, saved))
}

export query one(user: User, db: State, id: Text) -> ShownBudget {
  shown(id, access.budget_to_see(db, user, id))
}

fn shown(id: Str, saved: Budget) -> ShownBudget {
  ShownBudget { id, proposal: saved.proposal, revision: saved.revision }
}
