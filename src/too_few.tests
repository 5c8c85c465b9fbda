// A budget that has fewer than three divisions.
import tasks
import test_tabs { css }
import server/scenarios { TestClient, kill, start, stored_rows, wait }
import ./budgets
import ./club {
  close_budget, closing_of, delete_budget, divided, handing_in, member, open_season, revise,
  withdrawing,
}
import ./main { play }
import ./treasury

with scenarios

// Ann and Bo hand in, with an hour to go. Returns Tess, Ann and the budget's id.
fn two_are_in() -> (TestClient, TestClient, Text) {
  (tess, id) = open_season(Clock.now() + 1h)
  ann = divided(id, [[500, 300, 200], [200, 300, 500]])[0]
  (tess, ann, id)
}

test "a close needs three divisions" {
  play(() => {
    (tess, ann, id) = two_are_in()
    expect close_budget(tess, id) fails e and e.message.contains("needs at least three divisions")
    member("cy").send(handing_in(id, [400, 400, 200]))
    close_budget(tess, id)
    tally = ann.send(Server.budgets.one(id)).outcome?.tally else panic("it's still open")
    expect tally.spreads.map(it => it.twice_middle) == [800, 600, 400]
    expect tally.plan == [445, 333, 222]
  })
}

test "a deadline makes no result from two divisions" {
  play(() => {
    (_, ann, id) = two_are_in()
    wait(61m)
    expect ann.send(Server.budgets.one(id)).outcome is none
  })
}

test "nobody can hand in, withdraw, remind or close once a budget has lapsed" {
  play(() => {
    (tess, ann, id) = two_are_in()
    is_down = each(false, true)
    if is_down { kill() }
    wait(61m)
    if is_down { start([]) }
    expect tess.send(handing_in(id, [400, 400, 200])) fails e and e.message.contains("lapsed")
    expect ann.send(withdrawing(ann, id)) fails e and e.message.contains("lapsed")
    expect tess.send(Server.treasury.remind(id)) fails e and e.message.contains("lapsed")
    expect close_budget(tess, id) fails e and e.message.contains("lapsed")

    wait(5s)
    shown = ann.send(Server.budgets.one(id))
    expect shown.is_lapsed and shown.outcome is none
    expect shown.division_count == 2 and shown.mine?.amounts == [500, 300, 200]
  })
}

test "a future deadline, or none, opens a lapsed budget again with its divisions in" {
  play(() => {
    (tess, ann, id) = two_are_in()
    wait(61m)
    expect revise(tess, id, it => { it.title = "Spring" }) fails e and e.field == "closes_at"
    expect ann.send(Server.budgets.one(id)).is_lapsed

    deadline = each(some(Clock.now() + 24h), none)
    revise(tess, id, it => { it.closes_at = deadline })
    member("cy").send(handing_in(id, [400, 400, 200]))
    wait(24h + 5s)
    if deadline is none { close_budget(tess, id) }
    expect ann.send(Server.budgets.one(id)).outcome?.tally.plan == [445, 333, 222]
  })
}

test "a budget with no division lapses with no equal split, and can be deleted" {
  play(() => {
    (tess, id) = open_season(Clock.now() + 1h)
    wait(61m)
    shown = tess.send(Server.budgets.one(id))
    expect shown.is_lapsed and shown.outcome is none
    delete_budget(tess, id)
    expect stored_rows("budgets").is_empty()
  })
}

test "of a close and the withdrawal of a third division that race, just one is accepted" {
  play(() => {
    (tess, ann, id) = two_are_in()
    tess.send(handing_in(id, [400, 400, 200]))
    racers = [(copy ann, withdrawing(ann, id)), (copy tess, closing_of(tess, id))]
    first = each(0, 1)
    replies = simulate(only: [], () => tasks.map_index(2, i => {
      (caller, call) = racers[(first + i) % 2]
      caller.post_call(call)
    }))

    shown = ann.send(Server.budgets.one(id))
    expect replies.count(it => it.status() == 200) == 1
    expect shown.outcome?.division_count == if shown.mine is none { none } else { some(3) }
  })
}

// ## Through the page

test "a budget's screen says that it needs three divisions, until it has them" with test_tabs {
  play(() => {
    (tess, ann, id) = two_are_in()
    (desk, tab) = (tess.open_tab("/budgets/{id}"), ann.open_tab("/budgets/{id}"))
    notice = "A budget needs at least three divisions that count before it can close."
    expect tab.is_visible(notice) and desk.is_disabled("Close and show the result")
    member("cy").send(handing_in(id, [400, 400, 200]))
    wait(5s)
    expect not tab.is_visible(notice) and not desk.is_disabled("Close and show the result")
  })
}

test "the list and the screen say why a budget lapsed, and a treasurer opens it again"
    with test_tabs {
  play(() => {
    (tess, ann, id) = two_are_in()
    wait(61m)
    reason = "This budget lapsed, because fewer than three divisions counted at its deadline."
    tab = ann.open_tab("/")
    expect tab.is_visible(reason) and tab.texts(css(".facts")) == ["2 divisions in"]
    tab.click("See the budget")
    expect tab.is_visible(reason) and tab.texts(css(".stats dd")) == ["$1,000", "2", "Mar 1, 2027"]
    expect tab.texts(css("main h2")) == ["No plan was made"] and tab.count(css("main button")) == 0

    desk = tess.open_tab("/budgets/{id}")
    expect desk.texts(css("main button")) == ["Delete budget"]
    desk.click("Edit budget")
    desk.type("Deadline (optional)", "2027-03-02T10:00")
    desk.click("Save changes")
    wait(5s)
    expect tab.is_visible("Handed in") and not tab.is_visible(reason)
  })
}
