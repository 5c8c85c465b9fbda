// The club's budgets, as a member sees them.
import server/backend { User }
import ../share/proposal { Dollars, Pot, Proposal }
import ./access
import ./budget { Budget, Outcome }
import ./roles { Role }
import ./state { State }

// `division_count` leaves out those that have been set aside. While there are any, it can't close
// before `wait_end`.
pub data ShownBudget {
  key id: Text,
  proposal: Proposal,
  revision: Int,
  division_count: Int,
  wait_end: Moment?,
  mine: OwnDivision?,
  is_lapsed: Bool,
  outcome: Outcome?,
}

// One that isn't counted was written for an earlier revision, whose pot and categories it has.
pub data OwnDivision {
  is_counted: Bool,
  pot: Pot,
  category_ids: List<Int>,
  amounts: List<Dollars>,
  receipt: Text,
}

export query list(user: User, db: State) -> List<ShownBudget> {
  claim succeeds == (user.role >= Role.member.rank())
  claim if succeeds {
    every listed in result { is_as_saved(listed, db, user) }
  }

  claim if succeeds {
    every id: Text {
      if db.budgets.row(id) is not none {
        any listed in result { listed.id == id }
      }
    }
  }

  access.budgets(db, user).map(((id, saved)) => shown(db, user, id, saved))
}

export query one(user: User, db: State, id: Text) -> ShownBudget {
  claim succeeds == (user.role >= Role.member.rank() and db.budgets.row(id) is not none)
  claim if succeeds { result.id == id and is_as_saved(result, db, user) }

  shown(db, user, id, access.budget_to_see(db, user, id))
}

fn shown(db: State, user: User, id: Str, saved: Budget) -> ShownBudget {
  ShownBudget {
    id,
    proposal: saved.proposal,
    revision: saved.revision,
    division_count: db.counted_divisions(id, saved).size,
    wait_end: db.wait_end(id, saved),
    mine: own_division(db, user, id, saved),
    is_lapsed: saved.is_lapsed,
    outcome: saved.outcome,
  }
}

fn own_division(db: State, user: User, id: Str, saved: Budget) -> OwnDivision? {
  division = try db.divisions.get((id, user.id))
  OwnDivision {
    is_counted: saved.counts(division),
    pot: division.pot,
    category_ids: division.category_ids,
    amounts: try access.own_amounts(user, division),
    receipt: division.receipt,
  }
}

// ## What the claims mean

// Whether a member is sent the saved budget and result, the true count, and their own amounts.
spec fn is_as_saved(sent: ShownBudget, db: State, user: User) -> Bool {
  saved = db.budgets.row(sent.id) else return false
  sent.proposal == saved.proposal
    and sent.revision == saved.revision
    and sent.is_lapsed == saved.is_lapsed
    and sent.outcome == saved.outcome
    and sent.division_count == db.divisions_for(sent.id, saved).size
    and sent.wait_end == db.wait_end(sent.id, saved)
    and if db.divisions.row((sent.id, user.id)) is some(own) and own.amounts.owner == user.id {
      sent.mine is some(mine)
        and mine.amounts == own.unsealed()
        and mine.is_counted == saved.counts(own)
        and mine.pot == own.pot
        and mine.category_ids == own.category_ids
        and mine.receipt == own.receipt
    } else {
      sent.mine is none
    }
}
