import tasks
import test_tabs { css }
import server/scenarios { TestClient, kill, start, stored_rows, wait }
import ../share/tally { Spread }
import ./budgets
import ./club {
  add_two_divisions, close_budget, closing_of, delete_budget, divided, divided_alike, handing_in,
  member, members, open_season, revise, standing, three_are_in, withdrawing,
}
import ./main { play }
import ./people
import ./treasury

with scenarios

fn outcome_of(reader: TestClient, id: Str) -> Outcome {
  reader.send(Server.budgets.one(id)).outcome else panic("it's still open")
}

test "a close counts the latest divisions of this budget, and no others" {
  play(() => {
    ((tess, id), ann, bo, cy) = (open_season(), member("ann"), member("bo"), member("cy"))
    other = tess.send(Server.treasury.open(club.season()))
    revise(tess, other, it => { it.pot = 900 })
    cy.send(handing_in(other, [0, 0, 900], revision: 2))
    cy.send(handing_in(id, [0, 1000, 0]))
    revise(tess, id, it => { it.categories[2].name = "Dinners" })
    ann.send(handing_in(id, [1000, 0, 0], revision: 2))
    ann.send(handing_in(id, [600, 300, 100], revision: 2))
    bo.send(handing_in(id, [200, 300, 500], revision: 2))
    tess.send(handing_in(id, [500, 450, 50], revision: 2))
    wait(48h)
    close_budget(tess, id)

    outcome = outcome_of(cy, id)
    expect outcome.division_count == 3 and outcome.tally.plan == [556, 333, 111]
    expect outcome.tally.spreads[1] == Spread { lowest: 300, twice_middle: 600, highest: 450 }
    expect cy.send(Server.budgets.one(other)).outcome is none
  })
}

test "nothing changes a budget once it has closed" {
  play(() => {
    (tess, id) = three_are_in()
    seen = standing(tess, id)
    tess.send(Server.closing.close(seen))
    expect tess.send(handing_in(id, [0, 0, 1000])) fails e and e.message.contains("has closed")
    expect tess.send(withdrawing(tess, id)) fails e and e.message.contains("has closed")
    expect tess.send(Server.closing.close(seen)) fails e and e.message.contains("has closed")
    expect tess.send(Server.closing.delete(seen)) fails e and e.message.contains("has closed")
    expect revise(tess, id, it => { it.pot = 5 }) fails e and e.message.contains("has closed")
  })
}

test "a member can't close or delete a budget, and nor can a treasurer whose screen is behind" {
  play(() => {
    ((tess, id), ann) = (open_season(), member("ann"))
    behind = standing(tess, id)
    expect tess.send(Server.closing.close(behind)) fails e
      and e.message.contains("needs at least three")
    ann.send(handing_in(id, [500, 300, 200]))
    expect tess.send(Server.closing.close(behind)) fails e and e.code == "changed_elsewhere"
    expect tess.send(Server.closing.delete(behind)) fails e and e.code == "changed_elsewhere"
    expect close_budget(ann, id) fails e and e.kind is :forbidden
    expect delete_budget(ann, id) fails e and e.kind is :forbidden

    expect stored_rows("divisions").size == 1
    delete_budget(tess, id)
    expect stored_rows("divisions").is_empty()
    expect ann.send(handing_in(id, [500, 300, 200])) fails e and e.kind is :not_found
  })
}

test "a treasurer can't set everyone's division aside and close at once" {
  play(() => {
    (tess, id) = open_season()
    _ = divided_alike(id, 4)
    revise(tess, id, it => { it.categories[0].name = "Trips " })
    tess.send(handing_in(id, [0, 0, 1000], revision: 2))
    expect close_budget(tess, id) fails e and e.message.contains("can't close until")
    expect tess.send(Server.budgets.one(id)).outcome is none
  })
}

test "a deadline closes a budget, even if the server was down at the time" {
  play(() => {
    deadline = Clock.now() + 1h
    (tess, id) = open_season(deadline)
    add_two_divisions(id)
    wait(59m)
    tess.send(handing_in(id, [500, 300, 200]))
    is_down = each(false, true)
    if is_down { kill() }
    wait(5m)
    if is_down { start([]) }
    expect tess.send(handing_in(id, [0, 0, 1000])) fails e and e.message.contains("has closed")
    wait(5s)
    outcome = outcome_of(tess, id)
    expect outcome.tally.plan == [500, 300, 200] and outcome.closed_at.ms() == deadline.ms()
  })
}

test "a deadline that's put back holds, and splits the pot equally if every middle is zero" {
  play(() => {
    (tess, id) = open_season(Clock.now() + 1h)
    _ = divided(id, [[1000, 0, 0], [0, 1000, 0], [0, 0, 1000]])
    revise(tess, id, it => { it.closes_at = Clock.now() + 3h })
    wait(2h)
    expect tess.send(Server.budgets.one(id)).outcome is none
    wait(61m)
    expect outcome_of(tess, id).tally.plan == [334, 333, 333]
  })
}

test "odd deadlines hold: one that's between milliseconds, one that's shared, and one in 9999" {
  play(() => {
    soon = Moment.checked_from_micros((Clock.now() + 1h).ms() * 1000 + 500)
    (tess, distant) = open_season(Moment.from_seconds(253_402_300_799))
    ids = List.filled_by(2, _ => tess.send(Server.treasury.open(club.season(closes_at: soon))))
    for voter in [copy tess, member("ann"), member("bo")] {
      for id in ids { voter.send(handing_in(id, [500, 300, 200])) }
    }

    wait(1h + 2s)
    for id in ids { expect outcome_of(tess, id).tally.plan == [500, 300, 200] }

    kill()
    start([])
    tess.send(handing_in(distant, [500, 300, 200]))
    expect tess.send(Server.budgets.one(distant)).outcome is none
  })
}

test "a division still counts once its member has been disabled" {
  play(() => {
    ((tess, id), (ann, ann_id)) = (open_season(), people.invited("ann"))
    ann.send(handing_in(id, [500, 300, 200]))
    tess.send(handing_in(id, [500, 300, 200]))
    add_two_divisions(id, [700, 300, 0])
    tess.send(Server.people.set_disabled(ann_id, true))
    close_budget(tess, id)
    expect outcome_of(tess, id).tally.plan == [600, 300, 100]
  })
}

test "a close that meets a crash or a failing disk is saved whole, or not at all" {
  play(() => {
    (tess, id) = three_are_in()

    // Mail to these two would add more faults than a run has time to try.
    for name in ["yan", "zoe"] {
      tess.send(Server.people.set_disabled(people.id_of(tess, name), true))
    }

    call = closing_of(tess, id)
    reply = simulate(() => tess.post_call(call))
    shown = tess.send(Server.budgets.one(id))
    expect shown.mine?.amounts == [500, 300, 200]
    if shown.outcome is some(outcome) {
      expect outcome.tally.plan == [500, 300, 200] and outcome.division_count == 3
    } else {
      expect reply.end is not :status(200)
    }
  })
}

test "of the divisions that race with the deadline, just those that were accepted are counted" {
  play(() => {
    deadline = Clock.now() + 1m
    (tess, id) = open_season(deadline)
    voters = members(3)
    add_two_divisions(id)
    wait(deadline - Clock.now() - 1s)
    replies = simulate(only: [], () => tasks.map_index(3, i => {
      wait(1s * i)
      voters[i].post_call(handing_in(id, [500, 300, 200]))
    }))

    wait(5s)
    expect replies.all(it => it.status() == 200 or it.contains("has closed"))
    expect replies[0].status() == 200 and replies[2].status() != 200
    expect outcome_of(tess, id).division_count == 2 + replies.count(it => it.status() == 200)
  })
}

test "a division that races with the close is either counted or refused" {
  play(() => {
    ((tess, id), ann) = (open_season(), member("ann"))
    ann.send(handing_in(id, [500, 300, 200]))

    // Ann's division decides between these two.
    tess.send(handing_in(id, [500, 300, 200]))
    member("bo").send(handing_in(id, [0, 0, 1000]))
    racers = [(copy ann, handing_in(id, [0, 0, 1000])), (copy tess, closing_of(tess, id))]
    first = each(0, 1)
    replies = simulate(only: [], () => tasks.map_index(2, i => {
      (caller, call) = racers[(first + i) % 2]
      caller.post_call(call)
    }))

    is_accepted = replies[first].status() == 200
    expect outcome_of(ann, id).tally.plan
      == if is_accepted { [0, 0, 1000] } else { [500, 300, 200] }
  })
}

// ## Through the page

test "a treasurer is warned before closing with few divisions" with test_tabs {
  play(() => {
    (tess, id) = open_season()
    _ = divided_alike(id, 3)
    tab = tess.open_tab("/budgets/{id}")
    tab.click("Close and show the result")
    expect tab.has_text(css("dialog"), "the result will show every amount that was given")
    tab.click("Cancel")
    expect tess.send(Server.budgets.one(id)).outcome is none
    tab.click("Close and show the result")
    tab.click("Close it")
    expect tab.is_visible("The club's plan")
  })
}

test "with four divisions, a treasurer is only told how many, and that a close is final"
    with test_tabs {
  play(() => {
    (tess, id) = open_season()
    _ = divided_alike(id, 4)
    tab = tess.open_tab("/budgets/{id}")
    tab.click("Close and show the result")
    expect tab.texts(css("dialog p"))
      == ["The plan will be made from 4 divisions, and the budget can't be reopened."]
  })
}

test "a treasurer deletes a budget that they opened by mistake" with test_tabs {
  play(() => {
    (tess, id) = open_season()
    tab = tess.open_tab("/budgets/{id}")
    expect tab.is_disabled("Close and show the result")
    tab.click("Delete budget")
    tab.click("Delete it")
    expect tab.address() == "/" and tab.is_visible("No budgets yet")
  })
}
