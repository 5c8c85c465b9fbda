// How a budget ends: a treasurer or its deadline closes it, or a treasurer deletes it.
import calls { Seen }
import server/backend { Staff, Tx }
import server/jobs
import server/private_rows
import ../share/closing_terms
import ../share/tally { Tally }
import ./access
import ./announcements { announce }
import ./budget { Budget, Outcome }
import ./state { database, State }

// What a treasurer's decision to close or delete a budget depends on.
pub data Standing { key id: Text, revision: Int, division_count: Int }

export mutation close(treasurer: Staff, edit db: State, edit tx: Tx, seen: Seen<Standing>) {
  claim succeeds
    == (still_stands(seen.value, old db, old tx.now)
      and seen.value.division_count > 0
      and has_waited(old db, seen.value.id, old tx.now))

  claim if succeeds { has_closed(old db, db, seen.value.id, old tx.now) }

  budget = as_seen(db, treasurer, seen, tx.now)
  if db.wait_end(seen.value.id, budget) is some(end) and tx.now < end {
    fail calls.invalid(closing_terms.too_soon(end))
  }

  if seen.value.division_count == 0 {
    fail calls.invalid("No division is in yet, so there's nothing to make a plan from.")
  }

  settle(edit db, seen.value.id, budget, tx.now)
  announce(db, edit tx, seen.value.id, :closed)
}

export mutation delete(treasurer: Staff, edit db: State, edit tx: Tx, seen: Seen<Standing>) {
  claim succeeds == still_stands(seen.value, old db, tx.now)
  claim if succeeds {
    db.budgets.row(seen.value.id) is none
      and db.budgets.differs_only_at((old db).budgets, seen.value.id)
  }

  _ = as_seen(db, treasurer, seen, tx.now)
  id = seen.value.id
  db.budgets.remove(id)
  _ = db.divisions.remove_range(:under(id))
}

fn as_seen(db: State, treasurer: Staff, seen: Seen<Standing>, now: Moment) -> Budget {
  id = seen.value.id
  budget = access.budget_to_run(db, treasurer, id, now)
  division_count = db.counted_divisions(id, budget).size
  seen.check_unchanged(Standing { id, revision: budget.revision, division_count })
  budget
}

// Runs until the server stops.
pub fn close_at_deadlines() {
  jobs.when_due(database, db => db.budgets.times(it => it.deadline), close_overdue)
}

fn close_overdue(edit db: State, edit tx: Tx, id: Str) {
  claim if (old db).budgets.row(id) is some(open)
      and open.outcome is none
      and open.proposal.closes_at is some(end)
      and end <= old tx.now {
    has_closed(old db, db, id, end)
  }

  budget = db.budgets.get(id) else panic("a budget that's due is there")
  deadline = budget.proposal.closes_at else panic("a budget that's due has a deadline")
  if budget.outcome is not none or tx.now < deadline { return }
  settle(edit db, id, budget, deadline)
  announce(db, edit tx, id, :closed)
}

// This is the one place where everyone's amounts are read, and all that leaves it is a closed
// budget.
pub fn settle(edit db: State, id: Str, budget: Budget, closed_at: Moment) {
  claim db.budgets.row(id) is some(saved)
    and saved.is_close_of(budget, (old db).divisions_for(id, budget.revision), closed_at)

  divisions = db.counted_divisions(id, budget).map(division => {
    reader = private_rows.read_as(division.amounts.owner)
    copy (division.amounts.read(reader) else panic("its owner can read it"))
  })

  counted = Tally(budget.proposal.pot, budget.proposal.categories.size, divisions)
  outcome = Outcome { closed_at, division_count: divisions.size, tally: counted }
  db.budgets.put(id, Budget { ..budget, outcome })
}

// ## What the claims mean

// Whether the budget is open, and just as the treasurer saw it.
spec fn still_stands(seen: Standing, db: State, now: Moment) -> Bool {
  db.budgets.row(seen.id) is some(found)
    and found.is_open(now)
    and seen.revision == found.revision
    and seen.division_count == db.divisions_for(seen.id, found.revision).size
}

spec fn has_waited(db: State, id: Str, now: Moment) -> Bool {
  if db.budgets.row(id) is some(found) and found.revised_at is some(start) {
    now >= start + 48h or not db.has_set_aside(id, found.revision)
  }
}

// Whether this budget was closed with the result of its current divisions, and nothing else
// changed. A close reads everyone's amounts, so anything else that it saved could give them away.
spec fn has_closed(before: State, after: State, id: Str, at: Moment) -> Bool {
  (some(open), some(closed)) = (before.budgets.row(id), after.budgets.row(id)) else return false
  closed.is_close_of(open, before.divisions_for(id, open.revision), at)
    and after.budgets.differs_only_at(before.budgets, id)
    and identical(after, State { ..before, budgets: after.budgets })
}
