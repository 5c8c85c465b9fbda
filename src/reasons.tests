// What a member is told when an edit has cost them their say.
import test_tabs { BrowserTab, css }
import server/scenarios { wait }
import ../share/proposal { Category, Dollars, Proposal }
import ./budgets
import ./club {
  add_two_divisions, at_least, at_most, close_budget, enter, handing_in, member, open_limited,
  revise,
}
import ./main { play }

with scenarios, test_tabs

const refusal = "The pot, the categories or their limits have changed, so check your amounts and hand them in again."
const not_counted = "The pot, the categories or their limits changed after you handed in your division, so it wasn't counted."

test "after a lower most or a new name, the refusal and the result don't blame an earlier pot" {
  play(() => {
    ((tess, id), ann) = (open_limited([at_least(0, 500), at_most(1, 200)]), member("ann"))
    tab = ann.open_tab("/budgets/{id}")
    enter(tab, ["600", "100", "300"])
    tab.click("Hand in")
    is_of_limit = each(true, false)
    revise(tess, id, it => if is_of_limit {
      it.limits = [at_least(0, 500), at_most(1, 150)]
    } else {
      it.categories[2].name = "Socials"
    })

    wait(5s)
    tab.click("Hand in")
    expect tab.texts(css("form [role=alert]")) == [refusal]
    tab.close()

    tess.send(handing_in(id, [600, 100, 300], revision: 2))
    add_two_divisions(id, [600, 100, 300], revision: 2)
    wait(49h)
    close_budget(tess, id)
    expect ann.open_tab("/budgets/{id}").is_visible(not_counted)
  })
}

// Every way to set a division aside.
type Change = new_pot | added | removed | renamed | reordered | higher_least | lower_most

fn Change.make(self, edit asked: Proposal) {
  match self {
    :new_pot => asked.pot = 1200
    :added => asked.categories.push(Category { id: 14, name: "Coaching" })
    :removed => _ = asked.categories.pop()
    :renamed => asked.categories[2].name = "Socials"
    :reordered => asked.categories.swap(0, 2)
    :higher_least => asked.limits = [at_least(0, 1)]
    :lower_most => asked.limits = [at_most(1, 999)]
  }
}

fn says_pot_changed(tab: BrowserTab) -> Bool {
  ["earlier pot", "new pot", "pot is now", "pot changed", "pot has changed"].any(
    words => tab.screen().contains(words)
  )
}

test "whatever the edit, a member gets the same reasons, and only hears of a new pot if there is one" {
  set_time_limit(5m)
  play(() => {
    ((tess, id), ann) = (open_limited([]), member("ann"))
    change = Change.all[each(0..Change.all.size)]
    ann.send(handing_in(id, [600, 400, 0]))
    revise(tess, id, it => change.make(edit it))
    expect ann.send(handing_in(id, [600, 400, 0])) fails e and e.message == refusal
    for address in ["/", "/budgets/{id}"] {
      tab = ann.open_tab(address)
      expect change is :new_pot or not says_pot_changed(tab)
      tab.close()
    }

    asked = tess.send(Server.budgets.one(id)).proposal
    all_to_trips =
      asked.categories.map(it => Dollars(if it.name == "Trips" { asked.pot } else { 0 }))
    tess.send(handing_in(id, all_to_trips, revision: 2))
    add_two_divisions(id, all_to_trips, revision: 2)
    wait(49h)
    close_budget(tess, id)
    result = ann.open_tab("/budgets/{id}")
    expect result.is_visible(not_counted) and not says_pot_changed(result)
  })
}
