// The club's budgets, as a member sees them.
import server/backend { User }
import ../share/proposal { Dollars, Pot, Proposal }
import ./access
import ./budget { Budget, Outcome }
import ./state { State }

// `division_count` leaves out those that have been set aside.
pub data ShownBudget {
  key id: Text,
  proposal: Proposal,
  revision: Int,
  division_count: Int,
  mine: OwnDivision?,
  outcome: Outcome?,
}

// One that isn't counted was written for an earlier revision, whose pot and categories it has.
pub data OwnDivision { is_counted: Bool, pot: Pot, category_ids: List<Int>, amounts: List<Dollars> }

export query list(user: User, db: State) -> List<ShownBudget> {
  access.budgets(db, user).map(((id, saved)) => shown(db, user, id, saved))
}

export query one(user: User, db: State, id: Text) -> ShownBudget {
  shown(db, user, id, access.budget_to_see(db, user, id))
}

fn shown(db: State, user: User, id: Str, saved: Budget) -> ShownBudget {
  ShownBudget {
    id,
    proposal: saved.proposal,
    revision: saved.revision,
    division_count: db.counted_divisions(id, saved).size,
    mine: own_division(db, user, id, saved),
    outcome: saved.outcome,
  }
}

fn own_division(db: State, user: User, id: Str, saved: Budget) -> OwnDivision? {
  division = try db.divisions.get((id, user.id))
  OwnDivision {
    is_counted: saved.counts(division),
    pot: division.pot,
    category_ids: division.category_ids,
    amounts: try access.own_amounts(user, division),
  }
}
