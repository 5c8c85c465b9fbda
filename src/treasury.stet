// What a treasurer does to a budget.
import calls { Edit }
import unicode
import server/backend { Now, Staff, Tx, User }
import ../share/limits
import ../share/money { dollars }
import ../share/proposal { Categories, Category, LimitEntry, Proposal }
import ./access
import ./amendment { Amendment }
import ./announcements { announce }
import ./budget { Budget }
import ./roles { Role }
import ./state { State }

pub data SuggestedCategories { categories: Categories, limits: List<LimitEntry> = [] }

// A new budget starts from the last one's categories and limits, since a club's seldom change much.
export query suggested_categories(treasurer: Staff, db: State) -> SuggestedCategories {
  all = access.budgets(db, User.of_staff(treasurer))
  if all.first() is some((_, newest)) {
    categories = newest.proposal.categories
    entries = categories.map(category => newest.proposal.entry_for(category))
    return SuggestedCategories {
      categories,
      limits: entries.filter(it => it.least is not none or it.most is not none),
    }
  }

  SuggestedCategories {
    categories: [
      Category { id: 1, name: "Trips" },
      Category { id: 2, name: "Equipment" },
      Category { id: 3, name: "Parties" },
    ],
  }
}

export query to_edit(treasurer: Staff, db: State, now: Now, id: Text) -> Proposal {
  access.budget_to_edit_or_delete(db, treasurer, id, now).proposal
}

// Returns the new budget's id.
export mutation open(_: Staff, edit db: State, edit tx: Tx, proposal: Proposal) -> Text {
  claim if succeeds {
    db.budgets.row(result)?.proposal == proposal
      and db.budgets.differs_only_at((old db).budgets, result)
  }

  check_proposal(proposal, tx.now)
  id = tx.new_id()
  db.budgets.insert(id, Budget { proposal })
  announce(db, edit tx, id, :opened)
  id
}

// Returns the proposal as it was saved, for the form.
export mutation change(
  treasurer: Staff,
  edit db: State,
  edit tx: Tx,
  id: Text,
  edited: Edit<Proposal>,
) -> Proposal {
  // What's saved is what the treasurer wrote, and no other budget changes.
  claim if succeeds {
    Edit<Proposal>.over returned result and db.budgets.differs_only_at((old db).budgets, id)
  }

  // Any other edit, such as a new title or deadline, leaves everyone's division counting.
  claim if succeeds {
    (old db).budgets.row(id) is some(earlier)
      and db.budgets.row(id) is some(later)
      and later.proposal == result
      and later.is_open(old tx.now)
      and (later.revision == earlier.revision) == result.asks_the_same(earlier.proposal)
  }

  // Nobody's division is touched, and each revision that can be kept is.
  claim identical(db.divisions, (old db).divisions)
  claim if succeeds {
    (old db).budgets.row(id) is some(earlier)
      and db.budgets.row(id) is some(later)
      and if result.has_same_pot_and_categories(earlier.proposal) {
        (if limits.rules_nothing_out(
          result.pot,
          earlier.proposal.all_limits(),
          result.all_limits(),
        ) {
          later.accepts(earlier.revision)
        })
          and every kept in earlier.kept {
            if limits.rules_nothing_out(result.pot, kept.limits, result.all_limits()) {
              later.accepts(kept.number)
            }
          }
      }
  }

  saved = access.budget_to_edit_or_delete(db, treasurer, id, tx.now)
  proposal = edited.over(saved.proposal)
  check_proposal(proposal, tx.now)
  amendment = Amendment(db, id, saved, proposal, tx.now)
  amendment.check_deadline(db, id, tx.now)
  db.budgets.put(id, amendment.budget)
  amendment.tell_members(db, edit tx, id)
  proposal
}

// Mails the members who have no division in, apart from invitees, and returns how many they are.
export mutation remind(treasurer: Staff, edit db: State, edit tx: Tx, id: Text) -> Int {
  claim if succeeds {
    (old db).budgets.row(id) is some(found)
      and result == (old tx).members.list().items.count(member => {
        member.id != (old tx).user_id
          and member.role >= Role.member.rank()
          and not member.disabled
          and not member.invited
          and if (old db).divisions.row((id, member.id)) is some(theirs) {
            not found.counts(theirs)
          }
      })
  }

  // `reminded_at` is when someone was last reminded, and nothing else about a budget changes.
  claim if succeeds {
    (old db).budgets.row(id) is some(earlier)
      and db.budgets.row(id) is some(later)
      and later.reminded_at == (if result > 0 { some(old tx.now) } else { earlier.reminded_at })
      and identical(later, Budget { ..earlier, reminded_at: later.reminded_at })
      and db.budgets.differs_only_at((old db).budgets, id)
  }

  saved = access.budget_to_run(db, treasurer, id, tx.now)
  if saved.reminded_at is some(last) and tx.now < last + 1h {
    fail calls.invalid("A reminder has already gone out in the last hour.")
  }

  count = announce(db, edit tx, id, :reminder)
  if count > 0 { db.budgets.put(id, Budget { ..saved, reminded_at: tx.now }) }
  count
}

fn check_proposal(proposal: Proposal, now: Moment) {
  claim if succeeds { limits.is_divisible(proposal.pot, proposal.all_limits()) }

  if proposal.is_overdue(now) {
    fail calls.invalid("That time has already passed.", field: "closes_at")
  }

  for i, category in proposal.categories {
    earlier = proposal.categories[..i]
    if earlier.any(it => it.id == category.id or is_same_name(it.name, category.name)) {
      fail calls.invalid("That category is already listed.", field: "categories[{i}].name")
    }
  }

  check_limits(proposal)
}

fn check_limits(proposal: Proposal) {
  claim succeeds
    == (limits.is_divisible(proposal.pot, proposal.all_limits())
      and every i, entry in proposal.limits {
        every earlier in proposal.limits[..i] { earlier.category_id != entry.category_id }
      })

  for i, entry in proposal.limits {
    if proposal.limits[..i].any(it => it.category_id == entry.category_id) {
      fail calls.invalid("A category's limits are given twice.")
    }
  }

  (all, pot) = (proposal.all_limits(), dollars(proposal.pot))
  for i, own in all {
    if own.most is some(most) and own.least > most {
      category = proposal.categories[i]
      at = proposal.limits.find_where(it => it.category_id == category.id)
        else panic("a most comes from an entry")
      fail calls.invalid(
        "The least for {category.name}, {dollars(own.least)}, is above its most, {dollars(most)}.",
        field: "limits[{at}].least",
      )
    }
  }

  leasts = all.sum(it => Int(it.least))
  if leasts > proposal.pot {
    fail calls.invalid("The leasts total {dollars(leasts)}, which is more than the pot of {pot}.")
  }

  if limits.total_of_mosts(all) is some(mosts) and mosts < proposal.pot {
    fail calls.invalid(
      "Every category has a most, and those total {dollars(mosts)}, which is less than the pot of {pot}."
    )
  }
}

fn is_same_name(one: Str, other: Str) -> Bool { unicode.name_key(one) == unicode.name_key(other) }
