// What a treasurer's edit does to a budget. treasury.change saves it.
import server/saved_state { Tx }
import ../share/proposal { Proposal }
import ../share/wait_refusals
import ./announcements { announce }
import ./budget { Budget }
import ./state { State }

// `budget` is what the edit would leave.
pub data Amendment { budget: Budget, is_revision: Bool, starts_wait: Bool, reopens: Bool }

pub fn Amendment.new(
  db: State,
  id: Str,
  saved: Budget,
  edited: Proposal,
  now: Moment,
) -> Amendment {
  var budget = saved.with_proposal(edited)
  starts_wait =
    not edited.has_same_pot_and_categories(saved.proposal) or db.loses_a_division(id, saved, budget)
  if starts_wait { budget.wait_started_at = now }
  is_revision = budget.revision != saved.revision
  Amendment { budget, is_revision, starts_wait, reopens: saved.stage() is :lapsed }
}

// The deadline can't come before the end of the wait.
pub fn Amendment.check_deadline(self, db: State, id: Str, now: Moment) {
  wait_end = db.wait_end(id, @budget) else return
  deadline = @budget.proposal.closes_at else return
  if deadline < wait_end { fail wait_refusals.of_deadline(wait_end, @starts_wait, now) }
}

// Call this once it's saved, since who is mailed depends on whose division counts then.
pub fn Amendment.tell_members(self, db: State, edit tx: Tx, id: Str) {
  if @starts_wait { announce(db, edit tx, id, :set_aside) }
  if @is_revision { announce(db, edit tx, id, :kept) }
  if @reopens { announce(db, edit tx, id, :reopened) }
}
