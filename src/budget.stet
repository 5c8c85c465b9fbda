// A budget and a member's division of it, as they're saved.
import server/private_rows { Private }
import server/store
import ../share/limits { Limits }
import ../share/proposal { Dollars, Pot, Proposal }
import ../share/tally { Tally }

// `revision` goes up whenever the pot, the categories or their limits change, and `kept` has the
// earlier revisions whose divisions still count. `wait_started_at` is the last time that the pot or
// the categories changed, or that new limits set a division aside. `outcome` is saved so that no
// query has to read the divisions behind it.
pub data Budget {
  proposal: Proposal,
  revision: Int = 1,
  wait_started_at: Moment? = none,
  reminded_at: Moment? = none,
  is_lapsed: Bool = false,
  outcome: Outcome? = none,
  kept: List<Revision> = [],
} where if outcome is some(closed) { closed.tally.plan.sum() == proposal.pot } else { true }

pub Budget is store.Row { wait_started_at as "revised_at" }

pub data Revision { number: Int, limits: List<Limits> }

pub data Outcome { closed_at: Moment, division_count: Int, tally: Tally }

pub data BudgetIndexes { deadline: store.Due }

pub BudgetIndexes is store.Indexes<Text, Budget> {
  fn add_keys(edit self, _id: Text, budget: Budget) {
    if budget.stage() is :under_way { @deadline.add(budget.proposal.closes_at) }
  }
}

// `revision`, `pot` and `category_ids` say what it was written for, and `receipt` tells it from its
// member's earlier ones. Only the amounts are secret, so divisions can be counted without being
// opened.
pub data Division {
  revision: Int,
  pot: Pot,
  category_ids: List<Int>,
  amounts: Private<List<Dollars>>,
  receipt: Text = "",
}

// A budget is under way until the server closes it or marks it as lapsed. An edit puts a lapsed one
// under way again, and a closed one never changes.
pub type Stage = under_way | lapsed | closed

pub fn Budget.stage(self) -> Stage {
  if @outcome is not none { :closed } else if @is_lapsed { :lapsed } else { :under_way }
}

// A deadline holds from its very moment, even if the server hasn't closed the budget yet.
pub fn Budget.is_open(self, now: Moment) -> Bool {
  claim result
    == (@outcome is none and not @is_lapsed and if @proposal.closes_at is some(end) { now < end })

  @stage() is :under_way and not @proposal.is_overdue(now)
}

// Whether a division that was written for this revision is still good.
pub fn Budget.accepts(self, revision: Int) -> Bool {
  claim result == (revision == @revision or any earlier in @kept { earlier.number == revision })

  revision == @revision or @kept.any(earlier => earlier.number == revision)
}

pub fn Budget.counts(self, division: Division) -> Bool { @accepts(division.revision) }

pub fn Budget.current_revision(self) -> Revision {
  Revision { number: @revision, limits: @proposal.all_limits() }
}

// A new pot, new categories or new limits make a new revision, which sets aside the divisions of
// each earlier one that it doesn't keep. Any edit opens a lapsed budget again.
pub fn Budget.with_proposal(self, edited: Proposal) -> Budget {
  changed = Budget { ..self, proposal: edited, is_lapsed: false }
  if edited.asks_the_same(@proposal) { return changed }
  Budget { ..changed, revision: @revision + 1, kept: @kept_by(edited) }
}

// The revisions whose divisions would still count after this edit. It goes by their limits and
// never by anyone's amounts, since a treasurer sees whose division is set aside.
fn Budget.kept_by(self, edited: Proposal) -> List<Revision> {
  claim every earlier in result {
    every amounts: List<Dollars> {
      if limits.is_division(amounts, @proposal.pot, earlier.limits) { edited.allows(amounts) }
    }
  } by {
    if limits.is_division(amounts, @proposal.pot, earlier.limits) {
      limits.still_a_division(amounts, edited.pot, earlier.limits, edited.all_limits())
    }
  }

  if not edited.has_same_pot_and_categories(@proposal) { return [] }
  later = edited.all_limits()
  (@kept + [@current_revision()]).filter(
    earlier => limits.rules_nothing_out(edited.pot, earlier.limits, later)
  )
}

// ## What the claims mean

// A claim never runs, so it may look at anyone's amounts.
pub spec fn Division.unsealed(self) -> List<Dollars> {
  @amounts.read(private_rows.read_as(@amounts.owner)) else []
}

// Whether this is the budget `open`, closed at that time with the result of just these divisions.
pub spec fn Budget.is_close_of(self, open: Budget, divisions: [Division], at: Moment) -> Bool {
  outcome = @outcome else return false
  asked = open.proposal
  identical(@proposal, asked)
    and @revision == open.revision
    and identical(@kept, open.kept)
    and @reminded_at == open.reminded_at
    and @wait_started_at == open.wait_started_at
    and @is_lapsed == open.is_lapsed
    and outcome.closed_at == at
    and outcome.division_count == divisions.size
    and outcome.tally.is_of(asked.pot, asked.all_limits(), divisions.map(it => it.unsealed()))
}
