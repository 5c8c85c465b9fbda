// What the server saves, and the rules that it follows. Rows are held in memory, and each change is
// synced to a log on disk before the reply is sent.
import server/members
import server/private_rows
import server/saved_state
import server/store
import ../share/closing_terms { min_divisions, time_to_answer }
import ../share/limits
import ../share/tally { Tally }
import ./budget { Budget, BudgetIndexes, Division, Stage }
import ./change_rules
import ./roles { Role }

// A form shows the message that follows each `where`.
pub type UserName = Text
  where not it.is_blank() and it.char_count() <= 100, "Enter a name of up to 100 characters."

pub type State {
  // By user id. Show these to others, and not email addresses.
  pub names: store.Table<Text, UserName> = store.Table(),
  pub waiting_renames: store.Table<Text, Int> = store.Table(),  // how many each user has made
  pub budgets: store.Table<Text, Budget, store.InMemory, BudgetIndexes> = store.Table(),
  pub divisions: store.Table<(Text, Text), Division> = store.Table(),  // by budget and member
}

pub State is store.Tables

pub const database = saved_state.Database<State>.new()

// Users sign in with an email address that they've shown is theirs. Their session is in a cookie.
pub const store_options: saved_state.Options = saved_state.Options {
  members: members.Options {
    token_transport: :cookie,
    names: :confirmed_emails,
    // So that an admin who leaves can be removed by another. Any admin can then demote or disable
    // the rest, so say that in your README.
    top_role: Role.admin.rank(),
  },
}

pub State is saved_state.Stored {
  keeps_members = true
  keeps_jobs = true
  staff_role = Role.treasurer.rank()  // The lowest rank for an export that takes `Staff`.

  // This runs after every change, whichever mutation, job or sign-up made it. If a rule is broken,
  // nothing is saved. Each `proved require` has `stet prove` show that no change breaks its rule.
  fn rules(before: State, after: State, edit tx: saved_state.Tx) {
    // A new table won't compile until it's listed here. Give it a rule, or write `name: _`.
    State { names, waiting_renames, budgets, divisions } = after

    only_own_name = names.all_changes(before.names, (member_id, _, _) => member_id == tx.user_id)
    tx.guard_rule(
      "only a treasurer can set someone else's name",
      only_own_name or tx.role >= Role.treasurer.rank(),
    )

    is_counted = waiting_renames.all_changes(before.waiting_renames, (_, was, now) => {
      now is some(count) and (was else 0) < count <= 5
    })

    within_five =
      tx.keeps_rule("a newcomer's count of renames only rises, to at most five", is_counted)
    proved require within_five

    only_treasurers = tx.keeps_rule(
      "only a treasurer opens, changes, closes or deletes a budget",
      change_rules.only_treasurers_run_budgets(before, after, tx),
    )
    proved require only_treasurers

    stays_closed = tx.keeps_rule(
      "a closed budget is never changed, reopened or deleted",
      change_rules.closed_budgets_stay(before, after),
    )
    proved require stays_closed

    is_divisible = tx.keeps_rule(
      "a budget's pot can be divided within its limits",
      change_rules.budgets_can_be_divided(before, after),
    )
    proved require is_divisible

    plan_fits = tx.keeps_rule(
      "a plan has a share for each category, within its limits, none negative, and totals the pot",
      change_rules.plans_fit_their_budgets(before, after),
    )
    proved require plan_fits

    has_three = tx.keeps_rule(
      "no budget closes with fewer than three divisions",
      change_rules.results_have_three_divisions(before, after),
    )
    proved require has_three

    is_short = tx.keeps_rule(
      "a budget only lapses at its deadline, with fewer than three divisions and no result",
      change_rules.only_short_budgets_lapse(before, after, tx),
    )
    proved require is_short

    is_revised = tx.keeps_rule(
      "a change to the pot, the categories or their limits makes a new revision",
      change_rules.revisions_follow_what_is_asked(before, after),
    )
    proved require is_revised

    still_fit = tx.keeps_rule(
      "a new revision only keeps divisions that counted, and that can't be outside its limits",
      change_rules.kept_revisions_still_fit(before, after),
    )
    proved require still_fit

    is_dated = tx.keeps_rule(
      "the wait starts at a new pot, new categories or a division's being set aside, and only then",
      change_rules.waits_are_dated(before, after, tx),
    )
    proved require is_dated

    has_waited = change_rules.closes_leave_time_to_answer(before, after, tx)
    tx.guard_rule(
      "no budget closes within 48 hours of the wait's start while a division is set aside",
      has_waited,
    )

    only_own = tx.keeps_rule(
      "only a member hands in a division, and only their own",
      change_rules.members_change_own_divisions(before, after, tx),
    )
    proved require only_own

    in_time = tx.keeps_rule(
      "no division changes after the close or the deadline",
      change_rules.divisions_change_while_open(before, after, tx),
    )
    proved require in_time

    is_current = tx.keeps_rule(
      "a division is saved for its budget's current revision, pot and categories",
      change_rules.new_divisions_are_current(before, after),
    )
    proved require is_current

    none_left = tx.keeps_rule(
      "a deleted budget's divisions go with it",
      change_rules.deleted_budgets_leave_no_divisions(before, after),
    )
    proved require none_left

    // The last two open divisions, so they stay here, where no query can call them.
    all_complete = divisions.all_changes(before.divisions, ((budget_id, member_id), _, now) => {
      division = now else return true
      asked = budgets.get(budget_id)?.proposal else return false
      amounts = division.amounts.read(private_rows.read_as(member_id)) else return false
      tally.is_complete(amounts, asked.pot, asked.all_limits())
    })

    is_complete = tx.keeps_rule(
      "a division covers every category, within its limits, and totals the pot",
      all_complete,
    )
    proved require is_complete

    all_tallied = budgets.all_changes(before.budgets, (id, was, now) => {
      later = now else return true
      outcome = later.outcome else return true
      earlier = was else return false
      asked = earlier.proposal
      counted = before.counted_divisions(id, earlier).map(division => {
        copy (division.amounts.read(private_rows.read_as(division.amounts.owner)) else [])
      })

      later.proposal == asked
        and later.revision == earlier.revision
        and outcome.division_count == counted.size
        and outcome.tally == Tally(asked.pot, asked.all_limits(), counted)
    })

    is_tallied =
      tx.keeps_rule("a budget closes with the result of its members' divisions", all_tallied)
    proved require is_tallied

    // The rules above test a division as it's handed in. This follows it through every later
    // change. A close at a deadline has only waited because no edit left that deadline too early.
    if not tx.skips_proof {
      proved require if before.is_valid() { after.is_valid() }
      proved require if before.is_valid() { has_waited }
      proved require if before.is_valid() { after.revives_nothing_of(before) }
    }
  }
}

// The divisions that were written for the budget as it is now, or for a revision that it has kept.
pub fn State.counted_divisions(self, id: Str, budget: Budget) -> List<Division> {
  claim every division in result { budget.counts(division) }
  claim identical(result, @divisions_for(id, budget))

  // Nobody's say is lost.
  claim every member: Text {
    if @divisions.row((id, member)) is some(theirs) and budget.counts(theirs) { result.has(theirs) }
  }

  rows = @divisions.all().under(id).to_list()
  proof same_members_sorted(rows, @rows_under(id), (one, other) => one.0 < other.0)
  rows.map(row => row.1).filter(division => budget.counts(division))
}

// How a budget that's no longer open has ended. The server only saves that a moment after the
// deadline, so this counts for itself.
pub fn State.ending_of(self, id: Str, budget: Budget) -> Stage {
  if budget.stage() is :closed { return :closed }
  if @counted_divisions(id, budget).size < min_divisions { :lapsed } else { :closed }
}

// When the budget's latest wait ends, which may be past. There's no wait unless a division is still
// set aside.
pub fn State.wait_end(self, id: Str, budget: Budget) -> Moment? {
  claim result
    == if budget.wait_started_at is some(start) and @has_set_aside(id, budget) {
      some(start + 48h)
    } else {
      none
    }

  wait_started_at = try budget.wait_started_at
  if @divisions_of(id).all(division => budget.counts(division)) { return none }
  wait_started_at + time_to_answer
}

// Whether a division that counts toward the earlier budget doesn't count toward the later one.
pub fn State.loses_a_division(self, id: Str, earlier: Budget, later: Budget) -> Bool {
  claim result == any member: Text {
    @divisions.row((id, member)) is some(theirs)
      and earlier.counts(theirs)
      and not later.counts(theirs)
  }

  @divisions_of(id).any(division => earlier.counts(division) and not later.counts(division))
}

// A budget's divisions, whether or not they count.
pub fn State.divisions_of(self, id: Str) -> List<Division> {
  claim every division in result {
    any member: Text { @divisions.row((id, member))?.revision == division.revision }
  }

  claim every member: Text {
    if @divisions.row((id, member)) is some(theirs) { result.has(theirs) }
  }

  rows = @divisions.all().under(id).to_list()
  prove every row in rows { @divisions.row((id, row.0.1))?.revision == row.1.revision }
  rows.map(row => row.1)
}

// ## What the claims mean

// A division that counts is a whole division of the pot, within the limits as they are now, and
// within those that are recorded for its revision. Any other is for an earlier revision, and the
// deadline leaves its member time to replace it. Every budget can be divided.
spec fn State.is_valid(self) -> Bool {
  every key: (Text, Text) {
    if @divisions.row(key) is some(division) {
      division.amounts.owner == key.1
        and @budgets.row(key.0) is some(current)
        and division.revision <= current.revision
        and (every earlier in current.kept {
          if earlier.number == division.revision {
            limits.is_division(division.unsealed(), current.proposal.pot, earlier.limits)
          }
        })
        and if current.counts(division) {
          division.unsealed().size == current.proposal.categories.size
            and division.unsealed().sum() == current.proposal.pot
            and current.proposal.allows(division.unsealed())
        } else if current.wait_started_at is some(start)
            and current.proposal.closes_at is some(end) {
              end >= start + 48h
            }
    }
  }
    and every id: Text {
      if @budgets.row(id) is some(saved) {
        limits.is_divisible(saved.proposal.pot, saved.proposal.all_limits())
          and every earlier in saved.kept { earlier.number < saved.revision }
      }
    }
}

// No division that was set aside in `before` would count now.
spec fn State.revives_nothing_of(self, before: State) -> Bool {
  every key: (Text, Text) {
    if before.divisions.row(key) is some(division)
        and before.budgets.row(key.0) is some(earlier)
        and @budgets.row(key.0) is some(later) {
      earlier.counts(division) or not later.counts(division)
    }
  }
}

pub proof fn new_state_is_valid() { claim State {}.is_valid() }

// These are what `Tally` requires, and given them it's proved to end with a plan and never panic.
pub proof fn every_budget_gets_a_plan(db: State, id: Str, saved: Budget) {
  require db.is_valid() and identical(db.budgets.row(id), some(saved))
  claim limits.is_divisible(saved.proposal.pot, saved.proposal.all_limits())
  claim every division in db.divisions_for(id, saved) {
    division.unsealed().size == saved.proposal.all_limits().size
  }
}

// Each saved division that counts toward this budget, once.
pub spec fn State.divisions_for(self, id: Str, budget: Budget) -> [Division] {
  @rows_under(id).map(row => row.1).filter(division => budget.counts(division))
}

pub spec fn State.has_set_aside(self, id: Str, budget: Budget) -> Bool {
  any member: Text {
    @divisions.row((id, member)) is some(theirs) and not budget.counts(theirs)
  }
}

pub spec fn State.rows_under(self, id: Str) -> [((Text, Text), Division)] {
  @divisions.entries().filter(((key, _)) => key.0 == id)
}
