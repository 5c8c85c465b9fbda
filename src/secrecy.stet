// Proves that no reply about a budget depends on anyone else's amounts. Each proof makes the same
// call on two States that differ only in those, and compares the replies, refusals included.
// Nothing calls this code. Add a proof for each new export that reads budgets or divisions.
import calls { Edit, Seen }
import server/backend { Staff, Tx, User }
import server/members { Member }
import ../share/proposal { Dollars, Proposal }
import ./budget { Budget, Division }
import ./budgets
import ./closing { Standing }
import ./divisions
import ./state { State }
import ./treasury
import ./turnout

// Whether the two differ at most in the amounts of divisions that aren't the viewer's. That covers
// any number of them, in any budget, whether they count or have been set aside.
spec fn look_alike(one: State, other: State, viewer: Str) -> Bool {
  identical(one.names, other.names)
    and identical(one.waiting_renames, other.waiting_renames)
    and identical(one.budgets, other.budgets)
    and every key: (Text, Text) {
      match (one.divisions.row(key), other.divisions.row(key)) {
        (some(first), some(second)) => divisions_look_alike(first, second, viewer)
        (none, none) => true
        else => false
      }
    }
}

spec fn divisions_look_alike(one: Division, other: Division, viewer: Str) -> Bool {
  identical(one, Division { ..other, amounts: one.amounts })
    and one.amounts.owner == other.amounts.owner
    and if one.amounts.owner == viewer { identical(one, other) }
}

type Reply<T, E> = answered(T) | refused(E)

fn reply<T, E>(call: fn() -> T fails E) -> Reply<T, E> {
  :answered(call() catch refusal { return :refused(refusal) })
}

// ## Queries

pub fn one_budget_keeps_secrets(one: State, other: State, user: User, id: Text) -> ProofOnly<Bool>
    fails nothing {
  proved require look_alike(one, other, user.id)
  claim result

  proof every_count_is_alike(one, other, user.id)
  first = reply(() => budgets.one(user, one, id))
  second = reply(() => budgets.one(user, other, id))
  proof_only(identical(first, second))
}

pub fn budget_list_keeps_secrets(one: State, other: State, user: User) -> ProofOnly<Bool>
    fails nothing {
  proved require look_alike(one, other, user.id)
  claim result

  proof every_count_is_alike(one, other, user.id)
  first = reply(() => budgets.list(user, one))
  second = reply(() => budgets.list(user, other))
  proof_only(identical(first, second))
}

pub fn new_form_keeps_secrets(one: State, other: State, staff: Staff) -> ProofOnly<Bool>
    fails nothing {
  proved require look_alike(one, other, staff.id)
  claim result

  first = reply(() => treasury.suggested_categories(staff, one))
  second = reply(() => treasury.suggested_categories(staff, other))
  proof_only(identical(first, second))
}

pub fn edit_form_keeps_secrets(
  one: State,
  other: State,
  staff: Staff,
  now: backend.Now,
  id: Text,
) -> ProofOnly<Bool> fails nothing {
  proved require look_alike(one, other, staff.id)
  claim result

  proof every_count_is_alike(one, other, staff.id)
  first = reply(() => treasury.to_edit(staff, one, now, id))
  second = reply(() => treasury.to_edit(staff, other, now, id))
  proof_only(identical(first, second))
}

pub fn turnout_keeps_secrets(
  one: State,
  other: State,
  staff: Staff,
  everyone: [Member],
  id: Text,
) -> ProofOnly<Bool> fails nothing {
  proved require look_alike(one, other, staff.id)
  claim result

  first = reply(() => turnout.voters(staff, one, everyone, id))
  second = reply(() => turnout.voters(staff, other, everyone, id))
  proof_only(identical(first, second))
}

// ## Mutations
// `viewer` is anyone, whether or not they're the caller. The two States still look alike to them
// afterward, so a mutation can't leave a secret for a query to find.

pub fn hand_in_keeps_secrets(
  edit one: State,
  edit other: State,
  edit tx: Tx,
  edit same_tx: Tx,
  viewer: Str,
  user: User,
  id: Text,
  revision: Seen<Int>,
  amounts: List<Dollars>,
) -> ProofOnly<Bool> fails nothing {
  proved require look_alike(one, other, viewer) and identical(tx, same_tx)
  claim result

  proof every_count_is_alike(one, other, viewer)
  first = reply(() => divisions.hand_in(user, edit one, edit tx, id, revision, amounts))
  second = reply(() => divisions.hand_in(user, edit other, edit same_tx, id, revision, amounts))
  proof_only(identical(first, second) and look_alike(one, other, viewer))
}

// Others can tell that a member has handed in a division, but not which of any two it was. One
// that's outside the limits is refused, so both have to be on the same side of those.
pub fn hand_in_seals_its_amounts(
  edit one: State,
  edit other: State,
  edit tx: Tx,
  edit same_tx: Tx,
  viewer: Str,
  user: User,
  id: Text,
  revision: Seen<Int>,
  either: (List<Dollars>, List<Dollars>),
) -> ProofOnly<Bool> fails nothing {
  proved require look_alike(one, other, viewer) and identical(tx, same_tx) and viewer != user.id
  proved require either.0.size == either.1.size and either.0.sum() == either.1.sum()
  proved require if one.budgets.row(id) is some(found) {
    found.proposal.allows(either.0) == found.proposal.allows(either.1)
  }

  claim result

  _ = reply(() => divisions.hand_in(user, edit one, edit tx, id, revision, either.0))
  _ = reply(() => divisions.hand_in(user, edit other, edit same_tx, id, revision, either.1))
  proof_only(look_alike(one, other, viewer))
}

pub fn withdraw_keeps_secrets(
  edit one: State,
  edit other: State,
  edit tx: Tx,
  edit same_tx: Tx,
  viewer: Str,
  user: User,
  id: Text,
  receipt: Seen<Text>,
) -> ProofOnly<Bool> fails nothing {
  proved require look_alike(one, other, viewer) and identical(tx, same_tx)
  claim result

  proof every_count_is_alike(one, other, viewer)
  first = reply(() => divisions.withdraw(user, edit one, edit tx, id, receipt))
  second = reply(() => divisions.withdraw(user, edit other, edit same_tx, id, receipt))
  proof_only(identical(first, second) and look_alike(one, other, viewer))
}

pub fn open_keeps_secrets(
  edit one: State,
  edit other: State,
  edit tx: Tx,
  edit same_tx: Tx,
  viewer: Str,
  staff: Staff,
  proposal: Proposal,
) -> ProofOnly<Bool> fails nothing {
  proved require look_alike(one, other, viewer) and identical(tx, same_tx)
  claim result

  first = reply(() => treasury.open(staff, edit one, edit tx, proposal))
  second = reply(() => treasury.open(staff, edit other, edit same_tx, proposal))
  prove identical(first, second)
  proof_only(identical(first, second) and look_alike(one, other, viewer))
}

pub fn change_keeps_secrets(
  edit one: State,
  edit other: State,
  edit tx: Tx,
  edit same_tx: Tx,
  viewer: Str,
  staff: Staff,
  id: Text,
  edited: Edit<Proposal>,
) -> ProofOnly<Bool> fails nothing {
  proved require look_alike(one, other, viewer) and identical(tx, same_tx)
  claim result

  // Who is set aside depends only on which revision each division is for.
  prove every key: (Text, Text) {
    one.divisions.row(key)?.revision == other.divisions.row(key)?.revision
  }

  proof every_count_is_alike(one, other, viewer)
  prove every later: Budget { one.wait_end(id, later) == other.wait_end(id, later) }
  first = reply(() => treasury.change(staff, edit one, edit tx, id, edited))
  second = reply(() => treasury.change(staff, edit other, edit same_tx, id, edited))
  prove identical(first, second)
  prove identical(one.budgets, other.budgets)
  proof_only(identical(first, second) and look_alike(one, other, viewer))
}

pub fn remind_keeps_secrets(
  edit one: State,
  edit other: State,
  edit tx: Tx,
  edit same_tx: Tx,
  viewer: Str,
  staff: Staff,
  id: Text,
) -> ProofOnly<Bool> fails nothing {
  proved require look_alike(one, other, viewer) and identical(tx, same_tx)
  claim result

  // Who is reminded depends only on which revision each division is for.
  prove every key: (Text, Text) {
    one.divisions.row(key)?.revision == other.divisions.row(key)?.revision
  }

  proof every_count_is_alike(one, other, viewer)
  first = reply(() => treasury.remind(staff, edit one, edit tx, id))
  second = reply(() => treasury.remind(staff, edit other, edit same_tx, id))
  prove identical(first, second)
  prove identical(one.budgets, other.budgets)
  proof_only(identical(first, second) and look_alike(one, other, viewer))
}

pub fn delete_keeps_secrets(
  edit one: State,
  edit other: State,
  edit tx: Tx,
  edit same_tx: Tx,
  viewer: Str,
  staff: Staff,
  seen: Seen<Standing>,
) -> ProofOnly<Bool> fails nothing {
  proved require look_alike(one, other, viewer) and identical(tx, same_tx)
  claim result

  proof every_count_is_alike(one, other, viewer)
  first = reply(() => closing.delete(staff, edit one, edit tx, seen))
  second = reply(() => closing.delete(staff, edit other, edit same_tx, seen))
  proof_only(identical(first, second) and look_alike(one, other, viewer))
}

// The close is meant to publish each range and middle, so this only compares its replies. Its own
// claim says that it saves nothing else.
pub fn close_keeps_secrets(
  edit one: State,
  edit other: State,
  edit tx: Tx,
  edit same_tx: Tx,
  viewer: Str,
  staff: Staff,
  seen: Seen<Standing>,
) -> ProofOnly<Bool> fails nothing {
  proved require look_alike(one, other, viewer) and identical(tx, same_tx)
  claim result

  proof every_count_is_alike(one, other, viewer)
  first = reply(() => closing.close(staff, edit one, edit tx, seen))
  second = reply(() => closing.close(staff, edit other, edit same_tx, seen))
  proof_only(identical(first, second))
}

// ## Lemmas

proof fn every_count_is_alike(one: State, other: State, viewer: Str) {
  require look_alike(one, other, viewer)
  claim every id: Text {
    every budget: Budget {
      one.divisions_for(id, budget).size == other.divisions_for(id, budget).size
    }
  } by {
    one_count_is_alike(one, other, viewer, id, budget)
  }
}

proof fn one_count_is_alike(one: State, other: State, viewer: Str, id: Str, budget: Budget) {
  require look_alike(one, other, viewer)
  claim one.divisions_for(id, budget).size == other.divisions_for(id, budget).size

  first = one.rows_under(id).map(row => row.0)
  second = other.rows_under(id).map(row => row.0)
  same_members_sorted(first, second, (a, b) => a < b)
  prove every i in 0..first.size {
    one.rows_under(id)[i].1.revision == other.rows_under(id)[i].1.revision
  }
}
