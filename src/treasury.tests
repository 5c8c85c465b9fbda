import test_tabs { css }
import server/scenarios
import ./account { joined }
import ./club { member, open_season, revise, season, treasurer }
import ./main { play }
import ./budgets

with scenarios

test "a member sees a budget but can't open or change one, and a newcomer can't see it" {
  play(() => {
    ((_, id), ann, stranger) = (open_season(), member("ann"), joined("mal"))
    expect ann.send(Server.treasury.open(season())) fails e and e.kind is :forbidden
    expect ann.send(Server.treasury.change(id, Edit.of(season(), season(5)))) fails e
      and e.kind is :forbidden
    expect ann.send(Server.budgets.one(id)).proposal == season()
    expect stranger.send(Server.budgets.one(id)) fails e and e.kind is :forbidden
  })
}

test "a new title, note or deadline makes no new revision, and a new pot or category name does" {
  play(() => {
    (tess, id) = open_season()
    revise(tess, id, it => {
      (it.title, it.note, it.closes_at) = ("Spring", "Be bold", Clock.now() + 24h)
      it.categories[0].note = "Two weekends"
    })

    expect tess.send(Server.budgets.one(id)).revision == 1
    revise(tess, id, it => { it.pot = 1200 })
    revise(tess, id, it => { it.categories[0].name = "Cruises" })
    expect tess.send(Server.budgets.one(id)).revision == 3
  })
}

test "a treasurer whose form is out of date doesn't undo another's change" {
  play(() => {
    (tess, id) = open_season()
    revise(tess, id, it => { it.pot = 1200 })
    late = Server.treasury.change(id, Edit.of(season(), season(900)))
    expect treasurer("tom").send(late) fails e and e.code == "changed_elsewhere"
  })
}

// ## Through the page

test "a treasurer opens a budget with categories of their own, and then changes it" with test_tabs {
  play(() => {
    tess = treasurer()
    tab = tess.open_tab("/")
    tab.click("New budget")
    tab.type("Title", "Spring")
    tab.type("Pot in dollars", "2500")
    tab.click("Remove category 2")
    tab.click("Add a category")
    tab.type("Name of category 3", "Coaching")
    tab.click("Open the budget")
    tab.click("Edit budget")
    tab.type("Pot in dollars", "2600")
    tab.click("Save changes")

    saved = copy tess.send(Server.budgets.list())[0].proposal
    expect saved.title == "Spring" and saved.pot == 2600
    expect saved.categories.map(it => it.name) == ["Trips", "Parties", "Coaching"]
  })
}

test "each mistake in a new budget is explained" with test_tabs {
  play(() => {
    tess = treasurer()
    tab = tess.open_tab("/budgets/new")
    tab.type("Title", "Spring")
    tab.type("Pot in dollars", "0")
    tab.click("Open the budget")
    expect tab.is_visible("Enter whole dollars, from 1 to 1,000,000,000.")

    tab.type("Pot in dollars", "100")
    tab.type("Name of category 3", " TRIPS")
    tab.click("Open the budget")
    expect tab.is_visible("That category is already listed.")

    tab.type("Name of category 3", "Parties")
    tab.type("Deadline (optional)", "2027-02-01T12:00")
    tab.click("Open the budget")
    expect tab.is_visible("That time has already passed.")
    expect tess.send(Server.budgets.list()).is_empty()
  })
}

test "a treasurer who reorders the categories is told what that does" with test_tabs {
  play(() => {
    (tess, id) = open_season()
    tab = tess.open_tab("/budgets/{id}/edit")
    tab.type("Title", "Spring")
    expect not tab.has_text(css("form"), "will be set aside")
    tab.click("Move Trips")
    tab.press("ArrowDown")
    tab.press("enter")
    expect tab.has_text(css("form"), "will be set aside")
    tab.click("Save changes")
    expect tess.send(Server.budgets.one(id)).proposal.categories.map(it => it.id) == [12, 11, 13]

    tab.visit("/budgets/new")
    expect tab.value("Name of category 1") == "Equipment"
  })
}

test "a half-written budget outlasts a reload or Back, until it's saved or canceled"
    with test_tabs {
  play(() => {
    (tess, id) = open_season()
    (address, save): (Text, Text) =
      each(("/budgets/new", "Open the budget"), ("/budgets/{id}/edit", "Save changes"))
    tab = tess.open_tab(address)
    untouched = tab.value("Title")
    tab.type("Title", "Spring")
    tab.type("Pot in dollars", "2500")
    tab.click("Remove category 2")
    tab.click("Add a category")
    tab.type("Name of category 3", "Coaching")
    if each(false, true) {
      tab.reload()
    } else {
      tab.click("People")
      tab.back()
    }

    expect tab.value("Title") == "Spring" and tab.value("Name of category 3") == "Coaching"
    if each(false, true) {
      tab.click("Cancel")
      tab.visit(address)
      expect tab.value("Title") == untouched
    } else {
      tab.click(save)
      saved = copy tess.send(Server.budgets.list())[0].proposal
      expect saved.pot == 2500
      expect saved.categories.map(it => it.name) == ["Trips", "Parties", "Coaching"]
      tab.visit("/budgets/new")
      expect tab.value("Title") == ""
    }

    expect not tab.has_text(css("body"), "Spring")
  })
}
