import tasks
import test_tabs { css }
import server/scenarios { TestClient, anonymous, becomes_true, kill, start, wait }
import ./account { joined }
import ./budgets
import ./club {
  at_least, at_most, between, enter, entered, handing_in, member, members, open_limited,
  open_season, revise, withdrawing,
}
import ./main { play }

with scenarios

fn saved_amounts(owner: TestClient, id: Str) -> List<Dollars> {
  owner.send(Server.budgets.one(id)).mine?.amounts else []
}

test "a member's latest division is their only one, and they can withdraw it" {
  play(() => {
    ((tess, id), ann) = (open_season(), member("ann"))
    tess.send(handing_in(id, [1, 2, 997]))
    ann.send(handing_in(id, [500, 300, 200]))
    ann.send(handing_in(id, [0, 0, 1000]))
    kill()
    start([])
    expect saved_amounts(ann, id) == [0, 0, 1000]
    expect ann.send(Server.budgets.one(id)).division_count == 2

    ann.send(withdrawing(ann, id))
    expect saved_amounts(ann, id).is_empty() and saved_amounts(tess, id) == [1, 2, 997]
  })
}

test "a division that isn't complete is refused, with the reason" {
  play(() => {
    (tess, id) = open_season()
    expect tess.send(handing_in(id, [500, 300, 199])) fails e
      and e.message == "Your division comes to $999, but the pot is $1,000."
    expect tess.send(handing_in(id, [500, 300, 201])) fails e and e.message.contains("$1,001")
    expect tess.send(handing_in(id, [500, 500])) fails e
      and e.message == "Give each of the 3 categories an amount, even if it's $0."
    expect saved_amounts(tess, id).is_empty()
  })
}

test "a division that's outside a limit is refused, and the one that was in stays" {
  play(() => {
    (tess, id) = open_limited([at_least(0, 500), at_most(1, 200)])
    tess.send(handing_in(id, [900, 0, 100]))
    expect tess.send(handing_in(id, [499, 200, 301])) fails e
      and e.message == "Trips has to get at least $500."
    expect tess.send(handing_in(id, [500, 201, 299])) fails e
      and e.message == "Equipment can get at most $200."
    expect saved_amounts(tess, id) == [900, 0, 100]
    tess.send(handing_in(id, [500, 200, 300]))
    expect saved_amounts(tess, id) == [500, 200, 300]

    revise(tess, id, it => { it.limits = [between(2, 300, 300)] })
    expect tess.send(handing_in(id, [500, 199, 301], revision: 2)) fails e
      and e.message == "Parties has to get exactly $300."
  })
}

test "a visitor or a newcomer can't hand in a division" {
  play(() => {
    call = handing_in(open_season().1, [500, 300, 200])
    expect anonymous().send(call) fails e and e.kind is :signed_out
    expect joined("mal").send(call) fails e and e.message == "A treasurer has to let you in first."
  })
}

test "a division for an earlier pot is refused, even once the pot is back at that figure" {
  play(() => {
    ((tess, id), ann) = (open_season(), member("ann"))
    late = handing_in(id, [500, 300, 200])
    revise(tess, id, it => { it.pot = 1200 })
    expect ann.send(late) fails e and e.message.contains("have changed, so check your amounts")
    revise(tess, id, it => { it.pot = 1000 })
    expect ann.send(late) fails e and e.message.contains("have changed, so check your amounts")
    ann.send(handing_in(id, [500, 300, 200], revision: 3))
  })
}

test "divisions that race with a change of pot or limits are refused or set aside, and never counted" {
  play(() => {
    (tess, id) = open_season()
    is_of_pot = each(true, false)
    voters = members(3)
    simulate(only: [], () => {
      _ = tasks.map_index(4, i => {
        if i == 1 {
          revise(tess, id, it => if is_of_pot {
            it.pot = 1200
          } else {
            it.limits = [at_most(0, 400)]
          })
        } else {
          _ = voters[max(0, i - 1)].post_call(handing_in(id, [500, 300, 200]))
        }
      })
    })

    expect tess.send(Server.budgets.one(id)).division_count == 0
  })
}

test "a division that was accepted survives a crash or a failing disk" {
  play(() => {
    (tess, id) = open_season()
    reply = simulate(() => tess.post_call(handing_in(id, [500, 300, 200])))
    is_accepted = reply.end is :status(200)
    saved = saved_amounts(tess, id)
    expect saved == [500, 300, 200] or (not is_accepted and saved.is_empty())
  })
}

// ## Through the page

test "the editor shows what's left, and only hands in a whole pot" with test_tabs {
  play(() => {
    (id, ann) = (open_season().1, member("ann"))
    tab = ann.open_tab("/budgets/{id}")
    expect tab.is_visible("$1,000 left to place") and not tab.is_visible("Edit budget")
    enter(tab, ["900", "125"])
    expect tab.is_visible("$25 over the pot") and tab.is_disabled("Hand in")
    tab.type("Trips slider", "600")
    expect tab.is_visible("$275 left to place") and tab.is_disabled("Hand in")
    expect tab.attribute(css(".pot-bar .series-1"), "style") == "width: 60%;"
    tab.click("Give Parties the rest")
    expect tab.texts(css(".percent")) == ["60%", "13%", "28%"]
    expect tab.attribute(css(".pot-bar .series-3"), "style") == "width: 27.5%;"

    tab.click("Hand in")
    expect tab.is_visible("Handed in") and saved_amounts(ann, id) == [600, 125, 275]
    expect tab.texts(css(".stats dt + dd")) == ["$1,000", "1", "No deadline"]
    enter(tab, ["875", "125", "0.50"])
    expect tab.is_visible("Enter whole dollars, such as 250.") and tab.is_disabled("Hand in")
    tab.click("Split equally")
    expect entered(tab) == ["334", "333", "333"] and tab.is_visible("Changes not handed in")
    tab.click("Withdraw my division")
    expect saved_amounts(ann, id).is_empty()
  })
}

test "a member whose division is set aside is told, and can scale it to the new pot"
    with test_tabs {
  play(() => {
    ((tess, id), ann) = (open_season(), member("ann"))
    ann.send(handing_in(id, [500, 300, 200]))
    revise(tess, id, it => {
      it.pot = 1200
      it.categories.swap(0, 2)
    })

    tab = ann.open_tab("/budgets/{id}")
    expect tab.has_text(css("form .alert"), "You divided $1,000, and the pot is now $1,200.")
    expect entered(tab) == ["500", "300", "200"]
    tab.click("Scale to fit the pot")
    tab.click("Hand in")
    expect saved_amounts(ann, id) == [240, 360, 600] and tab.is_visible("Handed in")
  })
}

test "a category that's renamed under a member's hands stops their first press" with test_tabs {
  play(() => {
    ((tess, id), ann) = (open_season(), member("ann"))
    tab = ann.open_tab("/budgets/{id}")
    enter(tab, ["500", "300", "200"])
    revise(tess, id, it => { it.categories[0].name = "Cruises" })
    expect becomes_true(30s, () => tab.is_visible("Cruises"))
    tab.click("Hand in")
    expect saved_amounts(ann, id).is_empty()
      and tab.has_text(css("body"), "have changed, so check your amounts")
    tab.click("Hand in")
    expect saved_amounts(ann, id) == [500, 300, 200]
  })
}

test "a draft is refused if its categories changed while its member was away" with test_tabs {
  play(() => {
    ((tess, id), ann) = (open_season(), member("ann"))
    tab = ann.open_tab("/budgets/{id}")
    enter(tab, ["500", "300", "200"])
    tab.click("How it works")
    revise(tess, id, it => { it.categories[0].name = "Cruises" })
    tab.visit("/budgets/{id}")
    tab.click("Hand in")
    expect saved_amounts(ann, id).is_empty()
    expect tab.has_text(css("body"), "have changed, so check your amounts")
    tab.click("Hand in")
    expect saved_amounts(ann, id) == [500, 300, 200]
  })
}

test "a division is handed in once, whatever the network does" with test_tabs {
  play(() => {
    (id, ann) = (open_season().1, member("ann"))
    tab = ann.open_tab("/budgets/{id}")
    enter(tab, ["500", "300", "200"])
    tab.set_network(each(:lost_request(1), :lost_reply(1), :repeat(5s)))
    tab.click("Hand in")
    wait(45s)
    expect tab.is_visible("Handed in") and ann.send(Server.budgets.one(id)).division_count == 1
  })
}

test "a half-written division outlasts a reload, and can be discarded" with test_tabs {
  play(() => {
    (id, ann) = (open_season().1, member("ann"))
    ann.send(handing_in(id, [500, 300, 200]))
    tab = ann.open_tab("/budgets/{id}")
    enter(tab, ["900"])
    tab.reload()
    expect entered(tab) == ["900", "300", "200"] and tab.is_visible("Changes not handed in")
    tab.click("Discard them")
    expect entered(tab) == ["500", "300", "200"] and tab.is_visible("Handed in")
  })
}

test "a member who withdraws their division still has its figures" with test_tabs {
  play(() => {
    (id, ann) = (open_season().1, member("ann"))
    ann.send(handing_in(id, [500, 300, 200]))
    tab = ann.open_tab("/budgets/{id}")
    tab.click("Withdraw my division")
    expect saved_amounts(ann, id).is_empty() and entered(tab) == ["500", "300", "200"]
  })
}

test "a draft isn't mixed with a division from another device" with test_tabs {
  play(() => {
    (id, ann) = (open_season().1, member("ann"))
    ann.send(handing_in(id, [500, 300, 200]))
    tab = ann.open_tab("/budgets/{id}")
    enter(tab, ["600", "200"])
    ann.send(handing_in(id, [1, 2, 997]))
    wait(5s)
    expect entered(tab) == ["600", "200", "200"]
  })
}

test "a figure that can't be read isn't shown as handed in" with test_tabs {
  play(() => {
    (id, ann) = (open_season().1, member("ann"))
    ann.send(handing_in(id, [1000, 0, 0]))
    tab = ann.open_tab("/budgets/{id}")
    tab.type("Parties in dollars", "12.50")
    expect tab.texts(css(".badge")) == ["Changes not handed in"]
  })
}

test "a withdrawal that arrives late leaves a newer division in" with test_tabs {
  play(() => {
    (id, ann) = (open_season().1, member("ann"))
    ann.send(handing_in(id, [500, 300, 200]))
    tab = ann.open_tab("/budgets/{id}")
    tab.set_network(:late_request(5s))
    tab.click("Withdraw my division")
    newer: List<Dollars> = each([1000, 0, 0], [500, 300, 200])
    ann.send(handing_in(id, newer))
    wait(40s)
    expect saved_amounts(ann, id) == newer and tab.is_visible("Handed in")
  })
}

test "one press withdraws a division that has come from another device" with test_tabs {
  play(() => {
    (id, ann) = (open_season().1, member("ann"))
    ann.send(handing_in(id, [500, 300, 200]))
    tab = ann.open_tab("/budgets/{id}")
    ann.send(handing_in(id, [1000, 0, 0]))
    wait(5s)
    tab.click("Withdraw my division")
    expect saved_amounts(ann, id).is_empty() and entered(tab) == ["1000", "0", "0"]
  })
}
