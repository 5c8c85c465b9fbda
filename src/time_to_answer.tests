// The wait that follows an edit which sets divisions aside.
import tasks
import test_tabs { css }
import server/scenarios { TestClient, checkpoint, kill, start, wait }
import ./budgets
import ./club {
  close_budget, divided_alike, handing_in, member, moment, open_in_zone, open_season, revise,
  wait_until, withdrawing,
}
import ./main { play }
import ./people { id_of }
import ./turnout

with scenarios

// Scenes start on Monday the 1st.
fn ten_on(day: Int) -> Moment { moment("2027-03-0{day}T10:00:00Z") }

// Four members hand in, Tess renames Trips on Monday at 10:00, and all but Di hand in again.
// Returns Tess, Di and the budget's id.
fn waiting_for_di() -> (TestClient, TestClient, Text) {
  (tess, id) = open_season()
  voters = divided_alike(id, 4)
  wait_until(ten_on(1))
  revise(tess, id, it => { it.categories[0].name = "Travel" })
  for voter in voters[..3] { voter.send(handing_in(id, [500, 300, 200], revision: 2)) }
  (tess, copy voters[3], id)
}

test "a close waits 48 hours for a division that's set aside, even across a restart" {
  play(() => {
    (tess, di, id) = waiting_for_di()
    kill()
    start([])
    wait_until(ten_on(3) - 1m)
    expect close_budget(tess, id) fails e
      and e.message.contains("can't close until 2027-03-03T10:00:00")
    wait_until(ten_on(3) + 1s)
    close_budget(tess, id)
    outcome = di.send(Server.budgets.one(id)).outcome
    expect outcome?.division_count == 3 and outcome?.tally.plan == [500, 300, 200]
  })
}

test "the wait ends as soon as no division is left set aside" {
  play(() => {
    (tess, di, id) = waiting_for_di()
    wait(1h)
    di.send(each(handing_in(id, [500, 300, 200], revision: 2), withdrawing(di, id)))
    wait(1m)
    close_budget(tess, id)
  })
}

test "a disabled member's division keeps the wait going, though the turnout doesn't list them" {
  play(() => {
    ((tess, id), ann) = (open_season(), member("ann"))
    ann.send(handing_in(id, [0, 0, 1000]))
    revise(tess, id, it => { it.categories[0].name = "Travel" })
    edited_at = Clock.now()
    tess.send(Server.people.set_disabled(id_of(tess, "ann"), true))
    for name in ["bo", "cy", "di"] {
      member(name).send(handing_in(id, [500, 300, 200], revision: 2))
    }

    expect tess.send(Server.turnout.list(id)).map(it => it.name)
      == ["Admin", "tess", "bo", "cy", "di"]

    wait_until(edited_at + 47h)
    expect close_budget(tess, id) fails e and e.message.contains("can't close until")
    wait_until(edited_at + 48h)
    close_budget(tess, id)
    outcome = tess.send(Server.budgets.one(id)).outcome
    expect outcome?.division_count == 3 and outcome?.tally.plan == [500, 300, 200]
  })
}

test "a change before any division is in starts no wait" {
  play(() => {
    (tess, id) = open_season(Clock.now() + 1h)
    revise(tess, id, it => { it.pot = 1200 })
    wait(1m)
    for name in ["ann", "bo", "cy"] {
      member(name).send(handing_in(id, [600, 400, 200], revision: 2))
    }

    close_budget(tess, id)
  })
}

test "a second change starts the wait again, and a new title or note doesn't" {
  play(() => {
    (tess, _, id) = waiting_for_di()
    wait_until(ten_on(2))
    since = checkpoint()
    revise(tess, id, it => { (it.title, it.categories[0].note) = ("Spring", "By train") })
    wait(30s)
    expect since.outgoing_calls("MAIL").is_empty()
    expect close_budget(tess, id) fails e and e.message.contains("until 2027-03-03T10:00")
    revise(tess, id, it => { it.pot = 1200 })
    expect close_budget(tess, id) fails e and e.message.contains("until 2027-03-04T10:00")
  })
}

test "an edit that would leave the deadline inside the wait is refused, and changes nothing" {
  play(() => {
    ((tess, id), ann) = (open_season(ten_on(2)), member("ann"))
    ann.send(handing_in(id, [500, 300, 200]))
    wait_until(ten_on(1) - 31s)
    (before, since) = (ann.send(Server.budgets.one(id)), checkpoint())
    expect revise(tess, id, it => { it.pot = 1200 }) fails e
      and e.message.contains("try a deadline of 2027-03-03T11:00:00")
    wait(30s)
    expect ann.send(Server.budgets.one(id)) == before and since.outgoing_calls("MAIL").is_empty()

    revise(tess, id, it => { it.title = "Spring" })
    revise(tess, id, it => { (it.pot, it.closes_at) = (1200, ten_on(3)) })
    expect revise(tess, id, it => { it.closes_at = ten_on(2) }) fails e
      and e.message.contains("can't close until 2027-03-03T09:59:59")
  })
}

test "a deadline may be exactly at the wait's end, and closes the budget then" {
  play(() => {
    (tess, di, id) = waiting_for_di()
    end = di.send(Server.budgets.one(id)).wait_end else panic("there's no wait")
    expect revise(tess, id, it => { it.closes_at = end - 1ms }) fails e and e.field == "closes_at"
    revise(tess, id, it => { it.closes_at = end })
    wait_until(end + 5s)
    expect di.send(Server.budgets.one(id)).outcome?.closed_at == end
  })
}

test "a first division that races with a late change of pot is never left without time" {
  play(() => {
    ((tess, id), ann) = (open_season(Clock.now() + 1h), member("ann"))
    first = each(0, 1)
    simulate(only: [], () => {
      _ = tasks.map_index(2, i => {
        if i == first {
          revise(tess, id, it => { it.pot = 1200 }) catch e { expect e.field == "closes_at" }
        } else {
          _ = ann.post_call(handing_in(id, [500, 300, 200]))
        }
      })
    })

    shown = ann.send(Server.budgets.one(id))
    expect (shown.proposal.pot == 1200) == (shown.mine is none)
  })
}

// ## Through the page

test "a member sees when the budget can close, in their own time, until the wait is over"
    with test_tabs {
  play(() => {
    (_, di, id) = waiting_for_di()
    tab = open_in_zone("Asia/Tokyo", "ann", "/budgets/{id}")
    expect tab.has_text(css("main"), "can't close until Wednesday, March 3, 2027 at 7:00:01")
    if each(false, true) {
      di.send(withdrawing(di, id))
      wait(5s)
      expect not tab.has_text(css("main"), "can't close")
    } else {
      tab.close()
      wait_until(ten_on(3) - 2m)
      later = di.open_tab("/budgets/{id}")
      expect later.has_text(css("main"), "can't close")
      wait(2m + 2s)
      expect not later.has_text(css("main"), "can't close")
    }
  })
}

test "a close that's too soon and has too few is told both, and each member is asked to hand in again"
    with test_tabs {
  play(() => {
    (tess, id) = open_season()
    voters = divided_alike(id, 3)
    revise(tess, id, it => { it.categories[0].name = "Travel" })
    tess.send(handing_in(id, [500, 300, 200], revision: 2))
    end = tess.send(Server.budgets.one(id)).wait_end else panic("there's no wait")
    expect close_budget(tess, id) fails e
      and e.message
        == "This budget can't close until {end}, so that members whose divisions are set aside have time to hand in again. A budget needs at least three divisions that count before it can close."

    for voter in voters {
      expect voter.open_tab("/budgets/{id}").texts(css("form .alert")) == [
        "The budget has changed since you handed in your division. Your division won't count until you hand it in again.",
      ]
    }
  })
}

test "a member can withdraw a division that's set aside, which ends the wait" with test_tabs {
  play(() => {
    (tess, di, id) = waiting_for_di()
    tab = di.open_tab("/budgets/{id}")
    tab.click("Withdraw my division")
    expect tab.value("Travel in dollars") == "500" and tab.count(css(".alert")) == 0
    close_budget(tess, id)
  })
}

test "a treasurer's refusals say when the budget can close, in their own time" with test_tabs {
  play(() => {
    tab = open_in_zone("Asia/Tokyo", "tess", "/budgets/{waiting_for_di().2}")
    refusal = "This budget can't close until Wednesday, March 3, 2027 at 7:00:01"
    if each(false, true) {
      tab.click("Close and show the result")
      tab.click("Close it")
    } else {
      tab.click("Edit budget")
      tab.type("Deadline (optional)", "2027-03-03T18:59")
      tab.click("Save changes")
    }

    expect tab.has_text(css("body"), refusal)
  })
}
