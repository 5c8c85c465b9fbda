// Proves that no reply about a budget depends on anyone else's amounts. Each proof makes the same
// call on two States that differ only in those, and compares the replies, refusals included.
// Nothing calls this code. Add a proof for each new export that reads budgets or divisions.
import calls { Edit, Seen }
import server/backend { Staff, Tx, User }
import server/members { Member }
import ../share/proposal { Dollars, Proposal }
import ./budget { Division }
import ./budgets
import ./closing { Standing }
import ./divisions
import ./state { State }
import ./treasury
import ./turnout

// Whether the two differ at most in the amounts of divisions that aren't the viewer's. That covers
// any number of them, in any budget, whether they count or have been set aside.
spec fn look_alike(one: State, other: State, viewer: Str) -> Bool {
  identical(one.names, other.names)
    and identical(one.budgets, other.budgets)
    and every key: (Text, Text) {
      match (one.divisions.row(key), other.divisions.row(key)) {
        (some(first), some(second)) => identical(first, Division {
          ..second,
          amounts: first.amounts,
        })
          and first.amounts.owner == second.amounts.owner
          and if first.amounts.owner == viewer { identical(first, second) }
        (none, none) => true
        else => false
      }
    }
}

type Reply<T, E> = answered(T) | refused(E)

fn reply<T, E>(call: fn() -> T fails E) -> Reply<T, E> {
  :answered(call() catch refusal { return :refused(refusal) })
}

// ## Queries

pub fn one_budget_keeps_secrets(one: State, other: State, user: User, id: Text) -> ProofOnly<Bool>
    fails nothing {
  proved require look_alike(one, other, user.id)
  claim result

  proof counts_alike(one, other, user.id)
  first = reply(() => budgets.one(user, one, id))
  second = reply(() => budgets.one(user, other, id))
  proof_only(identical(first, second))
}

pub fn budget_list_keeps_secrets(one: State, other: State, user: User) -> ProofOnly<Bool>
    fails nothing {
  proved require look_alike(one, other, user.id)
  claim result

  proof counts_alike(one, other, user.id)
  first = reply(() => budgets.list(user, one))
  second = reply(() => budgets.list(user, other))
  proof_only(identical(first, second))
}

pub fn suggestion_keeps_secrets(one: State, other: State, staff: Staff) -> ProofOnly<Bool>
    fails nothing {
  proved require look_alike(one, other, staff.id)
  claim result

  first = reply(() => treasury.suggested_categories(staff, one))
  second = reply(() => treasury.suggested_categories(staff, other))
  proof_only(identical(first, second))
}

pub fn edit_form_keeps_secrets(
  one: State,
  other: State,
  staff: Staff,
  now: backend.Now,
  id: Text,
) -> ProofOnly<Bool> fails nothing {
  proved require look_alike(one, other, staff.id)
  claim result

  first = reply(() => treasury.to_edit(staff, one, now, id))
  second = reply(() => treasury.to_edit(staff, other, now, id))
  proof_only(identical(first, second))
}

pub fn turnout_keeps_secrets(
  one: State,
  other: State,
  staff: Staff,
  everyone: [Member],
  id: Text,
) -> ProofOnly<Bool> fails nothing {
  proved require look_alike(one, other, staff.id)
  claim result

  first = reply(() => turnout.voters(staff, one, everyone, id))
  second = reply(() => turnout.voters(staff, other, everyone, id))
  proof_only(identical(first, second))
}

// ## Mutations
// The two States also look alike afterward, so a mutation can't leave a secret for a query to find.

pub fn hand_in_keeps_secrets(
  edit one: State,
  edit other: State,
  edit tx: Tx,
  edit same_tx: Tx,
  user: User,
  id: Text,
  revision: Seen<Int>,
  amounts: List<Dollars>,
) -> ProofOnly<Bool> fails nothing {
  proved require look_alike(one, other, user.id) and identical(tx, same_tx)
  claim result

  first = reply(() => divisions.hand_in(user, edit one, edit tx, id, revision, amounts))
  second = reply(() => divisions.hand_in(user, edit other, edit same_tx, id, revision, amounts))
  proof_only(identical(first, second) and look_alike(one, other, user.id))
}

pub fn withdraw_keeps_secrets(
  edit one: State,
  edit other: State,
  edit tx: Tx,
  edit same_tx: Tx,
  user: User,
  id: Text,
) -> ProofOnly<Bool> fails nothing {
  proved require look_alike(one, other, user.id) and identical(tx, same_tx)
  claim result

  first = reply(() => divisions.withdraw(user, edit one, edit tx, id))
  second = reply(() => divisions.withdraw(user, edit other, edit same_tx, id))
  proof_only(identical(first, second) and look_alike(one, other, user.id))
}

pub fn open_keeps_secrets(
  edit one: State,
  edit other: State,
  edit tx: Tx,
  edit same_tx: Tx,
  staff: Staff,
  proposal: Proposal,
) -> ProofOnly<Bool> fails nothing {
  proved require look_alike(one, other, staff.id) and identical(tx, same_tx)
  claim result

  first = reply(() => treasury.open(staff, edit one, edit tx, proposal))
  second = reply(() => treasury.open(staff, edit other, edit same_tx, proposal))
  prove identical(first, second)
  proof_only(identical(first, second) and look_alike(one, other, staff.id))
}

pub fn change_keeps_secrets(
  edit one: State,
  edit other: State,
  edit tx: Tx,
  edit same_tx: Tx,
  staff: Staff,
  id: Text,
  edited: Edit<Proposal>,
) -> ProofOnly<Bool> fails nothing {
  proved require look_alike(one, other, staff.id) and identical(tx, same_tx)
  claim result

  first = reply(() => treasury.change(staff, edit one, edit tx, id, edited))
  second = reply(() => treasury.change(staff, edit other, edit same_tx, id, edited))
  proof_only(identical(first, second) and look_alike(one, other, staff.id))
}

pub fn remind_keeps_secrets(
  edit one: State,
  edit other: State,
  edit tx: Tx,
  edit same_tx: Tx,
  staff: Staff,
  id: Text,
) -> ProofOnly<Bool> fails nothing {
  proved require look_alike(one, other, staff.id) and identical(tx, same_tx)
  claim result

  first = reply(() => treasury.remind(staff, edit one, edit tx, id))
  second = reply(() => treasury.remind(staff, edit other, edit same_tx, id))
  prove identical(one.budgets, other.budgets)
  proof_only(identical(first, second) and look_alike(one, other, staff.id))
}

pub fn delete_keeps_secrets(
  edit one: State,
  edit other: State,
  edit tx: Tx,
  edit same_tx: Tx,
  staff: Staff,
  seen: Seen<Standing>,
) -> ProofOnly<Bool> fails nothing {
  proved require look_alike(one, other, staff.id) and identical(tx, same_tx)
  claim result

  proof counts_alike(one, other, staff.id)
  first = reply(() => closing.delete(staff, edit one, edit tx, seen))
  second = reply(() => closing.delete(staff, edit other, edit same_tx, seen))
  proof_only(identical(first, second) and look_alike(one, other, staff.id))
}

// The close is meant to publish each range and middle, so this only compares its replies.
pub fn close_keeps_secrets(
  edit one: State,
  edit other: State,
  edit tx: Tx,
  edit same_tx: Tx,
  staff: Staff,
  seen: Seen<Standing>,
) -> ProofOnly<Bool> fails nothing {
  proved require look_alike(one, other, staff.id) and identical(tx, same_tx)
  claim result

  proof counts_alike(one, other, staff.id)
  first = reply(() => closing.close(staff, edit one, edit tx, seen))
  second = reply(() => closing.close(staff, edit other, edit same_tx, seen))
  proof_only(identical(first, second))
}

// ## Lemmas

proof fn counts_alike(one: State, other: State, viewer: Str) {
  require look_alike(one, other, viewer)
  claim every id: Text {
    every revision: Int {
      one.divisions_for(id, revision).size == other.divisions_for(id, revision).size
    }
  } by {
    count_alike(one, other, viewer, id, revision)
  }
}

proof fn count_alike(one: State, other: State, viewer: Str, id: Str, revision: Int) {
  require look_alike(one, other, viewer)
  claim one.divisions_for(id, revision).size == other.divisions_for(id, revision).size

  first = one.rows_under(id).map(row => row.0)
  second = other.rows_under(id).map(row => row.0)
  same_members_sorted(first, second, (a, b) => a < b)
  prove every i in 0..first.size {
    one.rows_under(id)[i].1.revision == other.rows_under(id)[i].1.revision
  }
}
