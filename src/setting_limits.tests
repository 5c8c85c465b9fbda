// A treasurer gives categories a least, a most or a fixed cost.
import test_tabs { css }
import server/scenarios { checkpoint, stored_rows, wait }
import ../share/proposal { LimitEntry }
import ./budgets
import ./club {
  add_two_divisions, at_least, at_most, between, close_budget, divided_alike, handing_in, limited,
  mail_counts, member, open_limited, open_season, revise, treasurer,
}
import ./main { play }
import ./treasury

with scenarios

test "a budget that can't be divided is refused with the figures, and nothing is saved or mailed" {
  play(() => {
    (tess, _, since) = (treasurer(), member("ann"), checkpoint())
    refusals: List<(List<LimitEntry>, Text)> = [
      ([between(1, 301, 300)], "The least for Equipment, $301, is above its most, $300."),
      (
        [at_least(0, 600), at_least(1, 401)],
        "The leasts total $1,001, which is more than the pot of $1,000.",
      ),
      (
        [at_most(0, 300), at_most(1, 300), at_most(2, 399)],
        "Every category has a most, and those total $999, which is less than the pot of $1,000.",
      ),
      ([at_least(0, 1), at_most(0, 2)], "A category's limits are given twice."),
    ]
    for (entries, reason) in refusals {
      expect tess.send(Server.treasury.open(limited(entries))) fails e and e.message == reason
    }

    wait(1m)
    expect stored_rows("budgets").is_empty()
    expect since.outgoing_calls("MAIL ann@example.com").is_empty()
  })
}

test "a budget is accepted if there's even one way to divide it" {
  play(() => {
    tess = treasurer()
    accepted: List<List<LimitEntry>> = [
      [at_least(0, 600), at_least(1, 400)],
      [at_most(0, 300), at_most(1, 300), at_most(2, 400)],
      [at_most(0, 0), at_most(1, 300)],
      [at_most(2, 5000)],
    ]
    for entries in accepted {
      id = tess.send(Server.treasury.open(limited(entries)))
      expect tess.send(Server.budgets.one(id)).proposal.limits == entries
    }
  })
}

test "a pot can't be cut below the leasts, and the divisions still count" {
  play(() => {
    tess = treasurer()
    id = tess.send(Server.treasury.open(limited([at_least(0, 600), at_least(1, 400)])))
    add_two_divisions(id, [600, 400, 0])
    expect revise(tess, id, it => { it.pot = 999 }) fails e
      and e.message == "The leasts total $1,000, which is more than the pot of $999."
    shown = tess.send(Server.budgets.one(id))
    expect shown.proposal.pot == 1000 and shown.division_count == 2
  })
}

test "adding, changing or removing a limit makes a new revision, but a least of 0 doesn't" {
  play(() => {
    (tess, id) = open_season()
    edits: List<(List<LimitEntry>, Int)> = [
      ([at_least(0, 0)], 1),
      ([at_least(0, 1)], 2),
      ([at_least(0, 1), at_most(1, 1_000_000_000)], 3),
      ([between(1, 0, 1_000_000_000), at_least(0, 1)], 3),
      ([at_least(0, 1), at_most(1, 999)], 4),
      ([at_least(0, 1)], 5),
      ([], 6),
    ]
    for (entries, revision) in edits {
      revise(tess, id, it => { it.limits = entries })
      expect tess.send(Server.budgets.one(id)).revision == revision
    }
  })
}

test "a new limit sets every division aside, mails their members and starts the wait" {
  play(() => {
    ((tess, id), ann) = (open_season(), member("ann"))
    ann.send(handing_in(id, [500, 300, 200]))
    add_two_divisions(id)
    wait(1m)
    since = checkpoint()
    revise(tess, id, it => { it.limits = [at_most(0, 400)] })
    shown = ann.send(Server.budgets.one(id))
    expect shown.division_count == 0 and shown.wait_end is some(end) and end > Clock.now() + 47h
    expect ann.send(handing_in(id, [400, 400, 200])) fails e and e.code == "changed_elsewhere"

    wait(30s)
    expect mail_counts(["ann", "yan", "zoe"], "no longer counts", since) == [1, 1, 1]
  })
}

test "limits for a category that isn't listed are accepted, and change nothing" {
  play(() => {
    (tess, id) = open_season()
    _ = divided_alike(id, 3)
    since = checkpoint()
    revise(tess, id, it => { it.limits = [LimitEntry { category_id: 99, least: 5000 }] })
    wait(30s)
    expect since.outgoing_calls("MAIL").is_empty()
    close_budget(tess, id)
    expect tess.send(Server.budgets.one(id)).outcome?.tally.plan == [500, 300, 200]
  })
}

// ## Through the page

test "a treasurer sets limits in the form, and is told what's wrong with them" with test_tabs {
  play(() => {
    tess = treasurer()
    tab = tess.open_tab("/budgets/new")
    tab.type("Title", "Spring")
    tab.type("Pot in dollars", "1000")
    expect not tab.is_visible("Least for category 2")
    tab.click("Set limits for category 2")
    tab.type("Least for category 2", "301")
    tab.type("Most for category 2", "1000000001")
    tab.click("Open the budget")
    expect tab.is_visible("Enter whole dollars, from 0 to 1,000,000,000.")

    tab.type("Most for category 2", "300")
    tab.click("Open the budget")
    expect tab.is_visible("The least for Equipment, $301, is above its most, $300.")
    expect tab.is_focused("Least for category 2")

    tab.type("Most for category 2", "301")
    expect tab.is_visible("A fixed cost")
    tab.type("Pot in dollars", "299")
    tab.click("Open the budget")
    expect tab.is_visible("The leasts total $301, which is more than the pot of $299.")

    tab.type("Pot in dollars", "1000")
    tab.click("Set limits for category 3")
    tab.type("Most for category 3", "50")
    tab.reload()
    tab.click("Open the budget")
    expect tess.send(Server.budgets.list())[0].proposal.all_limits().map(it => (it.least, it.most))
      == [(0, none), (301, some(301)), (0, some(50))]
  })
}

test "a treasurer is warned of a change of limits only if it rules out a division" with test_tabs {
  play(() => {
    (tess, id) = open_limited([at_most(0, 400)])
    tab = tess.open_tab("/budgets/{id}/edit")
    tab.click("Set limits for category 2")
    expect not tab.has_text(css("form"), "will be set aside")
    choice = each(0..6)
    match choice {
      0 => tab.type("Least for category 2", "1")
      1 => tab.type("Most for category 1", "399")
      2 => tab.type("Most for category 2", "1000")
      3 => tab.type("Most for category 1", "401")
      4 => tab.type("Most for category 1", "")
      else => tab.click("Remove limits for category 1")
    }

    expect tab.has_text(css("form"), "will be set aside") == (choice < 2)
    tab.click("Save changes")
    expect tess.send(Server.budgets.one(id)).revision == 2
  })
}

test "limits follow their category when it's moved, and go when it's removed" with test_tabs {
  play(() => {
    (tess, id) = open_limited([at_most(0, 400), at_least(2, 100)])
    tab = tess.open_tab("/budgets/{id}/edit")
    tab.click("Move Trips")
    tab.press("ArrowDown")
    tab.press("enter")
    expect tab.value("Most for category 2") == "400"
    tab.click("Remove category 3")
    tab.click("Save changes")
    saved = tess.send(Server.budgets.one(id)).proposal
    expect saved.limits == [at_most(0, 400)]
    expect saved.all_limits().map(it => it.most) == [none, some(400)]
  })
}

test "a limit that another treasurer saves meanwhile is kept, unless this one overrules it"
    with test_tabs {
  play(() => {
    (tess, id) = open_season()
    tab = tess.open_tab("/budgets/{id}/edit")
    tab.click("Set limits for category 1")
    tab.type("Least for category 1", "100")
    position = each(0, 1)
    revise(treasurer("tom"), id, it => { it.limits = [at_most(position, 400)] })
    wait(5s)
    tab.click("Save changes")
    expect tab.is_visible("Keep mine") == (position == 0)
    if position == 0 { tab.click("Keep mine") }
    tab.click("Save changes")
    expect tess.send(Server.budgets.one(id)).proposal.limits
      == if position == 0 { [at_least(0, 100)] } else { [at_most(1, 400), at_least(0, 100)] }
  })
}

test "a new budget's form starts with the newest budget's limits" with test_tabs {
  play(() => {
    tess = open_limited([at_most(0, 400), LimitEntry { category_id: 12 }]).0
    tab = tess.open_tab("/budgets/new")
    expect tab.value("Most for category 1") == "400" and tab.value("Least for category 1") == ""
    expect not tab.is_visible("Most for category 2")
    tab.type("Title", "Spring")
    tab.type("Pot in dollars", "2000")
    tab.click("Open the budget")
    newest = copy tess.send(Server.budgets.list())[0].proposal
    expect newest.title == "Spring" and newest.limits == [at_most(0, 400)]
  })
}
