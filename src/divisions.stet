// A member hands in their division of a budget, or takes it back. Nothing here depends on anyone
// else's amounts, so no refusal can give those away.
import calls { Seen }
import server/backend { Tx, User }
import server/private_rows { Private }
import ../share/money { dollars }
import ../share/proposal { Dollars, Proposal }
import ./access
import ./budget { Division }
import ./roles { Role }
import ./state { State }

// `amounts` is in the order of the categories. It replaces any division that the member had in.
export mutation hand_in(
  user: User,
  edit db: State,
  edit tx: Tx,
  id: Text,
  revision: Seen<Int>,
  amounts: List<Dollars>,
) {
  claim succeeds
    == (may_divide(user, old db, id, old tx.now)
      and (old db).budgets.row(id) is some(open)
      and open.accepts(revision.value)
      and amounts.size == open.proposal.categories.size
      and amounts.sum() == open.proposal.pot
      and open.proposal.allows(amounts))

  // What's saved is what was sent. It counts, only its member can open it, and it displaces nobody.
  claim if succeeds {
    db.divisions.row((id, user.id)) is some(saved)
      and saved.unsealed() == amounts
      and saved.revision == db.budgets.row(id)?.revision
      and saved.amounts.owner == user.id
      and db.divisions.differs_only_at((old db).divisions, (id, user.id))
      and identical(db.budgets, (old db).budgets)
  }

  budget = access.budget_to_divide(db, user, id, tx.now)
  asked = budget.proposal
  if not budget.accepts(revision.value) {
    revision.check_unchanged(
      budget.revision,
      "The pot, the categories or their limits have changed, so check your amounts and hand them in again.",
    )
  }

  check_complete(amounts, asked)
  db.divisions.put((id, user.id), Division {
    revision: budget.revision,
    pot: asked.pot,
    category_ids: asked.categories.map(category => category.id),
    amounts: Private(user.id, amounts),
    receipt: tx.new_id(),
  })
}

export mutation withdraw(user: User, edit db: State, edit tx: Tx, id: Text, receipt: Seen<Text>) {
  // It never takes away a division that its member wasn't looking at.
  claim succeeds
    == (may_divide(user, old db, id, tx.now)
      and if (old db).divisions.row((id, user.id)) is some(own) { own.receipt == receipt.value })

  claim if succeeds {
    db.divisions.row((id, user.id)) is none
      and db.divisions.differs_only_at((old db).divisions, (id, user.id))
      and identical(db.budgets, (old db).budgets)
  }

  _ = access.budget_to_divide(db, user, id, tx.now)
  own = db.divisions.get((id, user.id)) else return
  receipt.check_unchanged(
    own.receipt,
    "You've handed in a newer division since, which is still in.",
  )
  db.divisions.remove((id, user.id))
}

fn check_complete(amounts: [Dollars], asked: Proposal) {
  claim succeeds
    == (amounts.size == asked.categories.size
      and amounts.sum() == asked.pot
      and asked.allows(amounts))

  if amounts.size != asked.categories.size {
    fail calls.invalid(
      "Give each of the {asked.categories.size} categories an amount, even if it's $0."
    )
  }

  for i, own in asked.all_limits() {
    if own.complaint(asked.categories[i].name, amounts[i]) is some(why) { fail calls.invalid(why) }
  }

  if amounts.sum() != asked.pot {
    fail calls.invalid(
      "Your division comes to {dollars(amounts.sum())}, but the pot is {dollars(asked.pot)}."
    )
  }
}

// ## What the claims mean

spec fn may_divide(user: User, db: State, id: Str, now: Moment) -> Bool {
  user.role >= Role.member.rank() and db.budgets.row(id) is some(found) and found.is_open(now)
}
