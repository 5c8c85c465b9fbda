import test_tabs { BrowserTab, css }
import server/scenarios { anonymous, becomes_true, wait }
import ../share/proposal { Category }
import ./account { signed_in }
import ./club {
  add_two_divisions, close_budget, divided, handing_in, member, open_season, revise, season,
  treasurer,
}
import ./main { play }
import ./treasury

test "a new club has no budgets, and a visitor can't ask for them" with scenarios, test_tabs {
  play(() => {
    expect signed_in("admin").open_tab("/").is_visible("No budgets yet")
    expect anonymous().send(Server.budgets.list()) fails e and e.kind is :signed_out
  })
}

fn style_in_trips(tab: BrowserTab, part: Str) -> Text? {
  tab.attribute(css("[aria-label=Trips] {part}"), "style")
}

test "at the close, a member's screen turns into a chart of the plan, their division and the range"
    with scenarios, test_tabs {
  play(() => {
    (tess, id) = open_season()
    ann = divided(id, [[800, 100, 100], [200, 300, 500], [500, 450, 50], [401, 300, 299]])[0]
    tab = ann.open_tab("/budgets/{id}")
    close_budget(tess, id)
    expect becomes_true(30s, () => tab.is_visible("The club's plan"))

    // The middles are 450.50, 300 and 199.50. Scaled from 950, that's 474.21, 315.79 and 210.
    expect tab.texts(css(".stats dd")) == ["$1,000", "4", "Mar 1, 2027"]
    expect tab.texts(css(".plan .figure")) == ["$474", "$316", "$210"]
    expect tab.texts(css(".own .figure")) == ["$800", "$100", "$100"]
    expect tab.texts(css(".range .figure")) == ["$200 – $800", "$100 – $450", "$50 – $500"]
    expect tab.texts(css(".middle-amount .figure")) == ["$450.50", "$300", "$199.50"]
    expect tab.texts(css(".gap"))
      == ["$326 less than yours", "$216 more than yours", "$110 more than yours"]
    expect tab.is_visible("It spends 67% of the pot just as you would have.")
    expect tab.is_visible("47% of the pot") and not tab.is_visible("Hand in")
    expect tab.count(css("[aria-label='The plan: Trips $474, Equipment $316, Parties $210']")) == 1

    // The axis runs to $800.
    expect tab.texts(css(".axis span")) == ["$0", "$400", "$800"]
    expect style_in_trips(tab, ".plan .bar") == "width: 59.25%;"
    expect style_in_trips(tab, ".own .bar") == "width: 100%;"
    expect style_in_trips(tab, ".range .bar") == "inset-inline-start: 25%; width: 75%;"
    expect style_in_trips(tab, ".middle") == "inset-inline-start: 56.3125%;"
  })
}

test "an equal split is explained, even to someone with no division" with scenarios, test_tabs {
  play(() => {
    (tess, id) = open_season()
    _ = divided(id, [[0, 0, 1000], [0, 1000, 0], [1000, 0, 0]])
    close_budget(tess, id)
    tab = tess.open_tab("/budgets/{id}")
    expect tab.is_visible("Every category's middle amount was $0, so the pot is split equally.")
    expect tab.texts(css(".plan .figure")) == ["$334", "$333", "$333"]
    expect tab.texts(css("tbody td"))[..5] == ["Trips", "$0", "$333.33…", "+$1", "$334"]
    expect tab.is_visible("You didn't hand in a division.") and tab.count(css(".own")) == 0
  })
}

test "a division that was set aside isn't charted" with scenarios, test_tabs {
  play(() => {
    (tess, id) = open_season()
    ann = divided(id, [[500, 300, 200]])[0]
    revise(tess, id, it => { it.pot = 60 })
    tess.send(handing_in(id, [10, 20, 30], revision: 2))
    add_two_divisions(id, [10, 20, 30], revision: 2)
    wait(48h)
    close_budget(tess, id)
    tab = ann.open_tab("/budgets/{id}")
    expect tab.is_visible(
      "The pot, the categories or their limits changed after you handed in your division, so it wasn't counted."
    )
    expect tab.texts(css(".plan .figure")) == ["$10", "$20", "$30"] and tab.count(css(".own")) == 0
  })
}

test "a member can check the arithmetic, and download the plan" with scenarios, test_tabs {
  play(() => {
    (tess, id) = open_season()
    ann = divided(id, [[800, 100, 100], [200, 300, 500], [500, 450, 50], [401, 300, 299]])[0]
    close_budget(tess, id)
    tab = ann.open_tab("/budgets/{id}")
    expect tab.has_text(css(".summary"), "come to $950, so they're scaled up to $1,000.")
    expect tab.has_text(css(".summary"), "leaves $1 spare")
    cells = tab.texts(css("tbody td"))
    expect cells[..5] == ["Trips", "$450.50", "$474.21…", "–", "$474"]
    expect cells[5..10] == ["Equipment", "$300", "$315.78…", "+$1", "$316"]
    expect cells[10..] == ["Parties", "$199.50", "$210.00", "–", "$210"]

    tab.click("Download CSV")
    expect tab.downloads()[0].text().lines()[1..] == [
      "Trips,474,200,450.50,800,,", "Equipment,316,100,300.00,450,,", "Parties,210,50,199.50,500,,",
    ]
  })
}

test "the first screen shows where a member stands with each budget" with scenarios, test_tabs {
  play(() => {
    ((tess, closed), ann) = (open_season(), member("ann"))
    ann.send(handing_in(closed, [500, 300, 200]))
    tess.send(handing_in(closed, [500, 300, 200]))
    add_two_divisions(closed, [700, 300, 0])
    close_budget(tess, closed)
    (changed, answered) =
      (tess.send(Server.treasury.open(season())), tess.send(Server.treasury.open(season(30))))
    ann.send(handing_in(changed, [500, 300, 200]))
    revise(tess, changed, it => { it.pot = 2000 })
    ann.send(handing_in(answered, [10, 10, 10]))
    _ = tess.send(Server.treasury.open(season(40, Clock.now() + 73h)))

    tab = ann.open_tab("/")
    expect tab.texts(css(".pot")) == ["$40", "$30", "$2,000"]
    expect tab.texts(css(".status"))
      == ["Yours isn't in yet", "Your division is in", "The budget changed, so yours was set aside"]
    expect tab.texts(css(".facts")) == [
      "0 divisions in · closes in 3 days",
      "1 division in",
      "0 divisions in",
      "$1,000 · 4 divisions · Mar 1, 2027",
    ]
    expect tab.texts(css(".legend li")) == ["Trips $600", "Equipment $300", "Parties $100"]
    expect not tab.is_visible("New budget")
  })
}

test "middles that come to more than the pot are scaled down" with scenarios, test_tabs {
  play(() => {
    (tess, id) = open_season()
    ann = divided(id, [[600, 400, 0], [600, 0, 400], [0, 500, 500]])[0]
    close_budget(tess, id)
    tab = ann.open_tab("/budgets/{id}")
    expect tab.has_text(css(".summary"), "come to $1,400, so they're scaled down to $1,000.")
    expect tab.has_text(css(".summary"), "leaves $2 spare")
    expect tab.texts(css(".plan .figure")) == ["$428", "$286", "$286"]
  })
}

test "the chart has room for a share that's above every answer" with scenarios, test_tabs {
  play(() => {
    var asked = season()
    asked.categories.push(Category { id: 14, name: "Coaching" })
    tess = treasurer()
    id = tess.send(Server.treasury.open(asked))
    ann = divided(id, [[500, 500, 0, 0], [500, 0, 500, 0], [500, 0, 0, 500]])[0]
    close_budget(tess, id)
    tab = ann.open_tab("/budgets/{id}")
    expect tab.texts(css(".plan .figure")) == ["$1,000", "$0", "$0", "$0"]
    expect tab.texts(css(".axis span")) == ["$0", "$500", "$1,000"]
  })
}

test "the example's divisions can be read without a mouse" with scenarios, test_tabs {
  play(() => {
    tab = member("ann").open_tab("/method")
    expect tab.has_text(css("main"), "Trips $200, Equipment $250, Parties $550")
  })
}

const figure_characters = ascii_set("0123456789,.")

// `screen` has each picture's label, which says what its tooltips do.
test "every amount that a picture gives is also written out" with scenarios, test_tabs {
  play(() => {
    (tess, id) = open_season()
    ann = divided(id, [[800, 110, 90], [200, 300, 500], [500, 450, 50], [401, 300, 299]])[0]
    close_budget(tess, id)
    address: Text = each("/", "/budgets/{id}", "/method")
    tab = ann.open_tab(address)
    for rest in tab.screen().split('$').list()[1..] {
      amount = rest[..rest.skip(0, figure_characters)]
      expect tab.has_text(css("main"), "${amount.strip_suffix(",") else amount}")
    }
  })
}
