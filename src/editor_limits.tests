// A member's editor, for a budget that has limits.
import test_tabs { BrowserTab, css }
import server/scenarios { becomes_true }
import ../share/proposal { Category }
import ./budgets
import ./club {
  at_least, at_most, between, close_budget, divided_alike, enter, entered, handing_in, open_limited,
  open_season, revise,
}
import ./main { play }

with scenarios, test_tabs

// Trips has a least of $500, and Equipment a most of $200.
fn empty_editor() -> BrowserTab {
  (tess, id) = open_limited([at_least(0, 500), at_most(1, 200)])
  tess.open_tab("/budgets/{id}")
}

fn marks(tab: BrowserTab) -> List<Text> { tab.texts(css(".amount [role=alert]")) }

test "an empty editor shows the limits, and starts each category at its least" {
  play(() => {
    tab = empty_editor()
    expect tab.texts(css(".limits")) == ["At least $500", "At most $200"]
    expect entered(tab) == ["500", "", ""] and tab.is_visible("$500 left to place")
    expect marks(tab).is_empty()
  })
}

test "giving a category the rest stops at its limits" {
  play(() => {
    tab = empty_editor()
    tab.click("Give Equipment the rest")
    expect entered(tab) == ["500", "200", ""] and tab.is_visible("$300 left to place")
    expect not tab.is_visible("Give Equipment the rest")
    enter(tab, ["700", "200", each("400", "900")])
    tab.click("Give Trips the rest")
    expect tab.value("Trips in dollars") == "500"
  })
}

test "a figure outside its limits is marked and stops Hand in, and the shortcuts keep to them" {
  play(() => {
    tab = empty_editor()
    tab.click("Split equally")
    expect entered(tab) == ["500", "200", "300"] and not tab.is_disabled("Hand in")
    enter(tab, ["500", "201", "299"])
    expect marks(tab) == ["Equipment can get at most $200."] and tab.is_disabled("Hand in")
    expect tab.texts(css("output")) == ["Outside a limit"]
    enter(tab, ["100", "100", "300"])
    expect marks(tab) == ["Trips has to get at least $500."]
    expect tab.attribute("Trips in dollars", "aria-invalid") == "true"
    tab.click("Scale to fit the pot")
    expect entered(tab) == ["500", "125", "375"] and marks(tab).is_empty()
    tab.click("Hand in")
    expect tab.is_visible("Handed in")
  })
}

test "a fixed cost is filled in over a set-aside figure or a typed one, and can't be changed" {
  play(() => {
    (tess, id) = open_season()
    tess.send(handing_in(id, [500, 300, 200]))
    tab = tess.open_tab("/budgets/{id}")
    if each(false, true) { tab.type("Equipment in dollars", "12.50") }
    revise(tess, id, it => { it.limits = [between(1, 250, 250)] })
    expect becomes_true(30s, () => tab.is_visible("Fixed at $250"))
    expect entered(tab) == ["500", "250", "200"] and tab.is_disabled("Equipment in dollars")
    expect tab.is_visible("Trips slider") and not tab.is_visible("Equipment slider")
    expect not tab.is_visible("Give Equipment the rest")
  })
}

test "a category that's new to a set-aside division starts at its least" {
  play(() => {
    (tess, id) = open_season()
    tess.send(handing_in(id, [500, 300, 200]))
    revise(tess, id, it => {
      it.categories.push(Category { id: 14, name: "Coaching" })
      it.limits = [at_least(3, 50)]
    })

    expect tess.open_tab("/budgets/{id}").value("Coaching in dollars") == "50"
  })
}

test "a division that a new limit set aside is marked, and can be scaled to fit" {
  play(() => {
    (tess, id) = open_season()
    voters = divided_alike(id, 3)
    revise(tess, id, it => { it.limits = [at_most(0, 400)] })
    for voter in voters {
      tab = voter.open_tab("/budgets/{id}")
      expect entered(tab) == ["500", "300", "200"] and tab.is_disabled("Hand in")
      expect marks(tab) == ["Trips can get at most $400."]
      tab.click("Scale to fit the pot")
      expect entered(tab) == ["400", "360", "240"]
      tab.click("Hand in")
    }

    close_budget(tess, id)
    expect tess.send(Server.budgets.one(id)).outcome?.tally.plan == [400, 360, 240]
  })
}

test "on a phone, no row shows beneath the balance" {
  play(() => {
    names: [Str] = ["Trips", "Equipment", "Parties", "Hall rent", "Junior coaching", "Insurance"]
    (tess, id) =
      open_limited([between(1, 100_000_000, 900_000_000)], names: names, pot: 1_000_000_000)
    tab = tess.open_tab("/")
    tab.resize(each(320, 390), 700)
    tab.visit("/budgets/{id}")
    (balance, rows) = (tab.bounding_box(css(".balance")), tab.bounding_box(css(".amounts")))
    expect rows.y + rows.height > 700.0
    expect balance.y + balance.height >= tab.bounding_box(css("nav")).y
    expect balance.x < rows.x and balance.x + balance.width > rows.x + rows.width
    expect not tab.overflows_horizontally(css("html"))
  })
}
