// These tests break each rule in `State.rules` on purpose. The mutations never do, so nothing else
// would notice if a rule were weakened or removed.
import server/private_rows { Private }
import ../share/limits { Limits, no_limits }
import ../share/proposal { Category, Dollars, LimitEntry, Proposal, max_pot }
import ./budget { Outcome, Revision }

const noon = Moment.epoch() + 12h

fn open_budget(closes_at: Moment? = none) -> Budget {
  categories: List<Category> = [
    Category { id: 1, name: "Trips" },
    Category { id: 2, name: "Parties" },
  ]
  Budget { proposal: Proposal { title: "2027", pot: 100, categories, closes_at }, revision: 2 }
}

// By default, this has the result of the three divisions in `usual_state`.
fn closed(
  open: Budget,
  tally: Tally = Tally(100, no_limits(2), [[60, 40], [60, 40], [60, 40]]),
  division_count: Int = 3,
) -> Budget {
  Budget { ..open, outcome: Outcome { closed_at: noon, division_count, tally } }
}

fn division_by(owner: Str, amounts: List<Dollars> = [60, 40], revision: Int = 2) -> Division {
  Division { revision, pot: 100, category_ids: [1, 2], amounts: Private(owner, amounts) }
}

fn delete(edit db: State, id: Str) {
  db.budgets.remove(id)
  _ = db.divisions.remove_range(:under(id))
}

// The budgets are "open", "closed" and "overdue", whose deadline is noon. Ann and two others have
// divided each.
fn usual_state() -> State {
  var before = State {}
  before.budgets.insert("open", open_budget())
  before.budgets.insert("closed", closed(open_budget()))
  before.budgets.insert("overdue", open_budget(noon))
  for id in before.budgets.all().keys() {
    for name in ["ann", "yan", "zoe"] { before.divisions.insert((id, name), division_by(name)) }
  }

  before
}

// Returns whether the rules let `user_id` make this edit at noon.
fn is_allowed(user_id: Str, role: Role, make_edit: fn(edit State)) -> Bool {
  is_allowed_from(usual_state(), user_id, role, make_edit)
}

fn is_allowed_from(before: State, user_id: Str, role: Role, make_edit: fn(edit State)) -> Bool {
  var after = copy before, tx = saved_state.fake_tx(user_id, noon, role.rank())
  make_edit(edit after)
  saved_state.run_rules(before, after, edit tx)
  tx.broken_rule is none
}

test "only a treasurer can set someone else's name" {
  expect is_allowed("ann", :waiting, db => db.names.put("ann", "Ann"))
  expect not is_allowed("bo", :member, db => db.names.put("ann", "Ann"))
  expect is_allowed("bo", :treasurer, db => db.names.put("ann", "Ann"))
}

test "a newcomer's count of renames only rises, to at most five" {
  var before = usual_state()
  before.waiting_renames.put("mal", 4)
  count = each(3, 5, 6)
  expect is_allowed_from(before, "mal", :waiting, db => db.waiting_renames.put("mal", count))
    == (count == 5)
  expect not is_allowed_from(before, "mal", :waiting, db => db.waiting_renames.remove("mal"))
}

test "only a treasurer opens, changes, closes or deletes a budget" {
  role = each(Role.member, Role.treasurer)
  may = role is :treasurer
  expect may == is_allowed("bo", role, db => db.budgets.put("new", open_budget()))
  expect may == is_allowed("bo", role, db => db.budgets.put("open", open_budget(noon + 1h)))
  expect may == is_allowed("bo", role, db => db.budgets.put("open", closed(open_budget())))
  expect may == is_allowed("bo", role, db => delete(edit db, "open"))
}

test "a deleted budget's divisions go with it" {
  expect not is_allowed("bo", :admin, db => db.budgets.remove("open"))
}

test "a deadline lets the server close a budget, but not change what it asked" {
  expect is_allowed("", :waiting, db => db.budgets.put("overdue", closed(open_budget(noon))))
  expect not is_allowed("", :waiting, db => db.budgets.put("overdue", open_budget()))

  reminded = Budget { ..open_budget(noon), reminded_at: noon }
  expect not is_allowed("", :waiting, db => db.budgets.put("overdue", reminded))
  expect not is_allowed("", :waiting, db => db.budgets.put("overdue", closed(reminded)))
}

test "a closed budget is never changed, reopened or deleted" {
  expect not is_allowed("bo", :admin, db => db.budgets.put("closed", closed(open_budget(noon))))
  expect not is_allowed("bo", :admin, db => db.budgets.put("closed", open_budget()))
  expect not is_allowed("bo", :admin, db => delete(edit db, "closed"))
}

test "a budget's pot can be divided within its limits" {
  excess = each(0, 1)
  var budget = open_budget()
  budget.proposal.limits = match each(0..3) {
    0 => [LimitEntry { category_id: 1, least: 30 + excess, most: 30 }]
    1 => [
      LimitEntry { category_id: 1, least: 60 },
      LimitEntry { category_id: 2, least: 40 + excess },
    ]
    else => [
      LimitEntry { category_id: 1, most: 60 },
      LimitEntry { category_id: 2, most: 40 - excess },
    ]
  }

  expect is_allowed("bo", :treasurer, db => db.budgets.put("new", budget)) == (excess == 0)
}

// The rule on a close's result refuses these too, so this asks the one rule by itself.
test "a plan has a share for each category, and none is negative" {
  plans: List<List<Int>> = [[100, 0], [101, -1], [100], [60, 40, 0]]
  for i, plan in plans {
    before = State {}
    var after = copy before
    after.budgets.put("new", closed(open_budget(), Tally { ..Tally(100, no_limits(2), []), plan }))
    expect change_rules.plans_fit_their_budgets(before, after) == (i == 0)
  }
}

test "no budget closes with fewer than three divisions that count" {
  count = each(0..=3)
  var before = usual_state()
  for name in ["ann", "yan", "zoe"][count..] {
    before.divisions.put(("overdue", name), division_by(name, revision: 1))
  }

  counted: List<List<Dollars>> = [[60, 40], [60, 40], [60, 40]]
  ended =
    closed(open_budget(noon), Tally(100, no_limits(2), counted[..count]), division_count: count)
  role = each(Role.waiting, Role.admin)
  expect is_allowed_from(before, "", role, db => db.budgets.put("overdue", ended)) == (count == 3)
}

test "a budget only lapses at its deadline, with fewer than three divisions" {
  (id, is_short) = (each("open", "overdue"), each(false, true))
  var before = usual_state()
  if is_short { before.divisions.remove((id, "ann")) }
  is_accepted = is_allowed_from(before, "", each(Role.waiting, Role.admin), db => {
    _ = db.budgets.update(id, it => { it.is_lapsed = true })
  })

  expect is_accepted == (id == "overdue" and is_short)
}

test "a change to the pot, the categories or their limits needs a later revision" {
  var changed = open_budget()
  match each(0..6) {
    0 => changed.proposal.pot = 101
    1 => changed.proposal.categories[0].name = "Cruises"
    2 => changed.proposal.categories.swap(0, 1)
    3 => changed.proposal.limits.push(LimitEntry { category_id: 1, least: 1 })
    4 => changed.proposal.limits.push(LimitEntry { category_id: 2, most: max_pot })
    else => changed.proposal.categories.push(Category { id: 3, name: "Boats" })
  }

  changed.revision = each(1, 2, 3)
  if changed.revision != 2 { changed.wait_started_at = noon }
  expect is_allowed("bo", :treasurer, db => db.budgets.put("open", changed))
    == (changed.revision == 3)
}

// The budget "open" at revision 3, which has kept the revision that its divisions were written for.
fn keeping() -> Budget {
  Budget { ..open_budget(), revision: 3, kept: [Revision { number: 2, limits: no_limits(2) }] }
}

test "a revision is only kept if it counted, and nothing that it allowed is ruled out" {
  var changed = keeping()
  flaw = each(0..=6)
  match flaw {
    0 => changed.proposal.limits = [LimitEntry { category_id: 1, most: 100 }]
    1 => changed.proposal.limits = [LimitEntry { category_id: 1, most: 99 }]
    2 => (changed.proposal.pot, changed.wait_started_at) = (101, noon)
    3 => (changed.proposal.categories[0].name, changed.wait_started_at) = ("Cruises", noon)
    4 => changed.kept.push(Revision { number: 1, limits: no_limits(2) })
    5 => changed.kept[0].limits[0] = Limits { most: 60 }
    else => (changed.revision, changed.kept[0].number) = (2, 1)
  }

  expect is_allowed("bo", :treasurer, db => db.budgets.put("open", changed)) == (flaw == 0)
  expect not is_allowed("bo", :treasurer, db => db.budgets.put("new", keeping()))
}

test "a revision that sets nothing aside doesn't move the wait's start" {
  changed = Budget { ..keeping(), wait_started_at: each(none, some(noon)) }
  expect is_allowed("bo", :treasurer, db => db.budgets.put("open", changed))
    == (changed.wait_started_at is none)
}

test "a revision that sets a division aside is dated as it's made, and nothing else moves that date" {
  var changed = open_budget()
  changed.revision = each(2, 3)
  changed.wait_started_at = each(none, some(noon - 1ms), some(noon))
  is_right = changed.wait_started_at == if changed.revision == 3 { some(noon) } else { none }
  expect is_allowed("bo", :treasurer, db => db.budgets.put("open", changed)) == is_right
}

test "no budget closes within 48 hours of the wait's start while a division is set aside" {
  (age, is_set_aside) = (each(0s, 48h - 1ms, 48h), each(false, true))
  waiting = Budget { ..open_budget(noon), wait_started_at: noon - age }
  var before = usual_state()
  before.budgets.put("overdue", waiting)
  if is_set_aside {
    before.divisions.put(("overdue", "eve"), division_by("eve", revision: 1))
  }

  role = each(Role.waiting, Role.admin)  // A deadline has the lowest rank.
  expect is_allowed_from(before, "", role, db => db.budgets.put("overdue", closed(waiting)))
    == (age == 48h or not is_set_aside)
}

test "only a member hands in a division, and only their own" {
  expect is_allowed("bo", :member, db => db.divisions.put(("open", "bo"), division_by("bo")))
  expect not is_allowed("bo", :waiting, db => db.divisions.put(("open", "bo"), division_by("bo")))
  expect not is_allowed("bo", :admin, db => db.divisions.put(("open", "cy"), division_by("cy")))
  expect is_allowed("ann", :member, db => db.divisions.remove(("open", "ann")))
  expect not is_allowed("bo", :admin, db => db.divisions.remove(("open", "ann")))
}

test "no division changes after the close or the deadline" {
  id = each("closed", "overdue")
  expect not is_allowed("bo", :member, db => db.divisions.put((id, "bo"), division_by("bo")))
  expect not is_allowed("ann", :member, db => db.divisions.remove((id, "ann")))
}

test "a division is saved for its budget's current revision, pot and categories" {
  var stale = division_by("bo")
  match each(0..4) {
    0 => stale.revision = 1
    1 => stale.revision = 3
    2 => stale.pot = 90
    else => stale.category_ids = [2, 1]
  }

  expect not is_allowed("bo", :member, db => db.divisions.put(("open", "bo"), stale))
}

test "a division covers every category and totals the pot" {
  wrong: List<List<Dollars>> = [[60, 39], [60, 41], [100], [60, 40, 0]]
  for amounts in wrong {
    division = division_by("bo", amounts)
    expect not is_allowed("bo", :member, db => db.divisions.put(("open", "bo"), division))
  }
}

test "a division keeps each category within its limits" {
  var before = usual_state(), budget = open_budget()
  budget.proposal.limits = [LimitEntry { category_id: 1, least: 50, most: 60 }]
  before.budgets.put("open", budget)
  trips = each(49, 50, 60, 61)
  division = division_by("bo", [trips, 100 - trips])
  expect is_allowed_from(before, "bo", :member, db => db.divisions.put(("open", "bo"), division))
    == (50 <= trips <= 60)
}

test "a budget closes with the result of its members' divisions, and no other" {
  right = Tally(100, no_limits(2), [[60, 40]])
  expect is_allowed("bo", :admin, db => db.budgets.put("open", closed(open_budget(), right)))

  var wider = copy right
  wider.spreads[0].highest = 61
  wrong = [
    closed(open_budget(), Tally(100, no_limits(2), []), division_count: 0),
    closed(open_budget(), Tally { ..right, plan: [61, 39] }),
    closed(open_budget(), wider),
    closed(open_budget(), right, division_count: 4),
  ]
  for budget in wrong {
    expect not is_allowed("bo", :admin, db => db.budgets.put("open", budget))
  }
}

test "a close can't also change what was asked, and no budget starts out closed" {
  var changed = open_budget()
  if each(false, true) {
    (changed.revision, changed.wait_started_at) = (3, noon)
  } else {
    changed.proposal.title = "2028"
  }

  expect not is_allowed("bo", :admin, db => db.budgets.put("open", closed(changed)))

  unasked = closed(open_budget(), Tally(100, no_limits(2), []), division_count: 0)
  expect not is_allowed("bo", :admin, db => db.budgets.put("new", unasked))
}
