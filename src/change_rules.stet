// The tests behind `State.rules`. Each compares the State before a change with the State after it.
import server/saved_state { Tx }
import ../share/limits
import ./roles { Role }
import ./state { State }

// Only the close or the lapse of a budget whose deadline has passed needs no treasurer.
pub fn only_treasurers_run_budgets(before: State, after: State, tx: Tx) -> Bool {
  tx.role >= Role.treasurer.rank() or after.budgets.all_changes(before.budgets, (_, was, now) => {
    (some(earlier), some(later)) = (was, now) else return false
    earlier.proposal.is_overdue(tx.now)
      and (later.outcome is not none or later.is_lapsed)
      and later.proposal == earlier.proposal
      and later.revision == earlier.revision
      and later.reminded_at == earlier.reminded_at
  })
}

pub fn closed_budgets_stay(before: State, after: State) -> Bool {
  after.budgets.all_old_rows(before.budgets, earlier => earlier.outcome is none)
}

pub fn budgets_can_be_divided(before: State, after: State) -> Bool {
  after.budgets.all_changes(before.budgets, (_, was, now) => {
    asked = now?.proposal else return true
    was?.proposal == asked or limits.can_divide(asked.pot, asked.all_limits())
  })
}

pub fn plans_fit_their_budgets(before: State, after: State) -> Bool {
  after.budgets.all_changes(before.budgets, (_, _, now) => {
    later = now else return true
    outcome = later.outcome else return true
    outcome.tally.fits(later.proposal)
  })
}

// With fewer, the range gives their amounts away.
pub fn results_have_three_divisions(before: State, after: State) -> Bool {
  after.budgets.all_changes(before.budgets, (_, _, now) => {
    outcome = now?.outcome else return true
    outcome.division_count >= 3
  })
}

pub fn only_short_budgets_lapse(before: State, after: State, tx: Tx) -> Bool {
  after.budgets.all_changes(before.budgets, (id, _, now) => {
    later = now else return true
    if not later.is_lapsed { return true }
    later.outcome is none
      and later.proposal.is_overdue(tx.now)
      and before.counted_divisions(id, later).size < 3
  })
}

pub fn revisions_follow_what_is_asked(before: State, after: State) -> Bool {
  after.budgets.all_changes(before.budgets, (_, was, now) => {
    (some(earlier), some(later)) = (was, now) else return true
    later.revision > earlier.revision
      or (later.revision == earlier.revision and later.proposal.asks_the_same(earlier.proposal))
  })
}

// This doesn't call `Budget.kept_by`, so that a slip there can't keep a division wrongly.
pub fn kept_revisions_still_fit(before: State, after: State) -> Bool {
  after.budgets.all_changes(before.budgets, (_, was, now) => {
    later = now else return true
    earlier = was else return later.kept.is_empty()
    if later.revision == earlier.revision { return later.kept == earlier.kept }
    if not later.proposal.has_same_pot_and_categories(earlier.proposal) {
      return later.kept.is_empty()
    }

    (current, allowed) = (earlier.current_revision(), later.proposal.all_limits())
    later.kept.all(kept => {
      (kept == current or earlier.kept.has(kept))
        and limits.rules_nothing_out(later.proposal.pot, kept.limits, allowed)
    })
  })
}

pub fn waits_are_dated(before: State, after: State, tx: Tx) -> Bool {
  after.budgets.all_changes(before.budgets, (id, was, now) => {
    (some(earlier), some(later)) = (was, now) else return true
    keeps_all = later.proposal.has_same_pot_and_categories(earlier.proposal)
      and before.divisions_of(id)
        .all(division => later.counts(division) or not earlier.counts(division))
    later.wait_started_at == if keeps_all { earlier.wait_started_at } else { some(tx.now) }
  })
}

// This doesn't call `State.wait_end`, so that a slip there can't let a close through.
pub fn closes_leave_time_to_answer(before: State, after: State, tx: Tx) -> Bool {
  after.budgets.all_changes(before.budgets, (id, _, now) => {
    later = now else return true
    wait_started_at = later.wait_started_at else return true
    later.outcome is none
      or tx.now >= wait_started_at + 48h
      or before.divisions_of(id).all(division => later.counts(division))
  })
}

// The exception is for a budget that's deleted, whose divisions go with it.
pub fn members_change_own_divisions(before: State, after: State, tx: Tx) -> Bool {
  after.divisions.all_changes(before.divisions, ((budget_id, member_id), _, now) => {
    (member_id == tx.user_id and tx.role >= Role.member.rank())
      or (now is none and not after.budgets.has(budget_id))
  })
}

pub fn divisions_change_while_open(before: State, after: State, tx: Tx) -> Bool {
  after.divisions.all_changes(before.divisions, ((budget_id, _), _, now) => {
    if after.budgets.get(budget_id) is some(found) { found.is_open(tx.now) } else { now is none }
  })
}

pub fn new_divisions_are_current(before: State, after: State) -> Bool {
  after.divisions.all_changes(before.divisions, ((budget_id, _), _, now) => {
    division = now else return true
    current = after.budgets.get(budget_id) else return false
    division.revision == current.revision
      and division.pot == current.proposal.pot
      and division.category_ids == current.proposal.categories.map(category => category.id)
  })
}

pub fn deleted_budgets_leave_no_divisions(before: State, after: State) -> Bool {
  after.budgets.all_changes(before.budgets, (id, _, now) => {
    now is not none or after.divisions.keys_in(:under(id)).first() is none
  })
}
