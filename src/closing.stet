// How a budget ends: a treasurer or its deadline closes it, it lapses, or a treasurer deletes it.
import calls { Seen }
import server/backend { Staff, Tx }
import server/jobs
import server/private_rows
import ../share/closing_terms { min_divisions }
import ../share/tally { Tally }
import ../share/wait_refusals
import ./access
import ./announcements { announce }
import ./budget { Budget, Outcome }
import ./state { database, State }

// What a treasurer's decision to close or delete a budget depends on.
pub data Standing { key id: Text, revision: Int, division_count: Int }

export mutation close(treasurer: Staff, edit db: State, edit tx: Tx, seen: Seen<Standing>) {
  claim succeeds
    == (still_stands(seen.value, old db)
      and (old db).budgets.row(seen.value.id) is some(found)
      and found.is_open(old tx.now)
      and seen.value.division_count >= 3
      and has_waited(old db, seen.value.id, old tx.now))

  claim if succeeds { has_closed(old db, db, seen.value.id, old tx.now) }

  budget = access.budget_to_run(db, treasurer, seen.value.id, tx.now)
  check_as_seen(db, budget, seen)
  has_too_few = seen.value.division_count < min_divisions
  if db.wait_end(seen.value.id, budget) is some(end) and tx.now < end {
    fail wait_refusals.of_close(end, has_too_few)
  }

  if has_too_few { fail calls.invalid(closing_terms.too_few) }
  settle(edit db, seen.value.id, budget, tx.now)
  announce(db, edit tx, seen.value.id, :closed)
}

export mutation delete(treasurer: Staff, edit db: State, edit tx: Tx, seen: Seen<Standing>) {
  claim succeeds
    == (still_stands(seen.value, old db)
      and (old db).budgets.row(seen.value.id) is some(found)
      and found.outcome is none
      and (found.is_open(tx.now) or found.is_lapsed))

  claim if succeeds {
    db.budgets.row(seen.value.id) is none
      and db.budgets.differs_only_at((old db).budgets, seen.value.id)
  }

  id = seen.value.id
  check_as_seen(db, access.budget_to_edit_or_delete(db, treasurer, id, tx.now), seen)
  db.budgets.remove(id)
  _ = db.divisions.remove_range(:under(id))
}

fn check_as_seen(db: State, budget: Budget, seen: Seen<Standing>) {
  id = seen.value.id
  division_count = db.counted_divisions(id, budget).size
  seen.check_unchanged(Standing { id, revision: budget.revision, division_count })
}

// Runs until the server stops.
pub fn close_at_deadlines() {
  jobs.when_due(database, db => db.budgets.times(it => it.deadline), close_overdue)
}

fn close_overdue(edit db: State, edit tx: Tx, id: Str) {
  claim if (old db).budgets.row(id) is some(open)
      and open.outcome is none
      and not open.is_lapsed
      and open.proposal.closes_at is some(end)
      and end <= old tx.now {
    if (old db).divisions_for(id, open).size >= 3 {
      has_closed(old db, db, id, end)
    } else {
      has_lapsed(old db, db, id)
    }
  }

  budget = db.budgets.get(id) else panic("a budget that's due is there")
  deadline = budget.proposal.closes_at else panic("a budget that's due has a deadline")
  if budget.stage() is not :under_way or tx.now < deadline { return }
  if db.ending_of(id, budget) is :lapsed {
    db.budgets.put(id, Budget { ..budget, is_lapsed: true })
    announce(db, edit tx, id, :lapsed)
  } else {
    settle(edit db, id, budget, deadline)
    announce(db, edit tx, id, :closed)
  }
}

// This is the one place where everyone's amounts are read, and all that leaves it is a closed
// budget.
pub fn settle(edit db: State, id: Str, budget: Budget, closed_at: Moment) {
  claim db.budgets.row(id) is some(saved)
    and saved.is_close_of(budget, (old db).divisions_for(id, budget), closed_at)

  divisions = db.counted_divisions(id, budget).map(division => {
    reader = private_rows.read_as(division.amounts.owner)
    copy (division.amounts.read(reader) else panic("its owner can read it"))
  })

  counted = Tally(budget.proposal.pot, budget.proposal.all_limits(), divisions)
  outcome = Outcome { closed_at, division_count: divisions.size, tally: counted }
  db.budgets.put(id, Budget { ..budget, outcome })
}

// ## What the claims mean

// Whether the budget is just as the treasurer saw it.
spec fn still_stands(seen: Standing, db: State) -> Bool {
  db.budgets.row(seen.id) is some(found)
    and seen.revision == found.revision
    and seen.division_count == db.divisions_for(seen.id, found).size
}

spec fn has_waited(db: State, id: Str, now: Moment) -> Bool {
  if db.budgets.row(id) is some(found) and found.wait_started_at is some(start) {
    now >= start + 48h or not db.has_set_aside(id, found)
  }
}

// Whether this budget was closed with the result of its current divisions, and nothing else
// changed. A close reads everyone's amounts, so anything else that it saved could give them away.
spec fn has_closed(before: State, after: State, id: Str, at: Moment) -> Bool {
  (some(open), some(closed)) = (before.budgets.row(id), after.budgets.row(id)) else return false
  closed.is_close_of(open, before.divisions_for(id, open), at)
    and after.budgets.differs_only_at(before.budgets, id)
    and identical(after, State { ..before, budgets: after.budgets })
}

// Whether this budget was marked as lapsed, and nothing else changed.
spec fn has_lapsed(before: State, after: State, id: Str) -> Bool {
  (some(open), some(lapsed)) = (before.budgets.row(id), after.budgets.row(id)) else return false
  identical(lapsed, Budget { ..open, is_lapsed: true })
    and after.budgets.differs_only_at(before.budgets, id)
    and identical(after, State { ..before, budgets: after.budgets })
}
