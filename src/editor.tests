// A member's editor. It's also tested in editor_limits, editor_model, sliders and withdrawing.
import test_tabs { css }
import server/scenarios { becomes_true, wait }
import ./budgets
import ./club { enter, entered, handing_in, member, open_season, revise, saved_amounts }
import ./main { play }

with scenarios, test_tabs

test "the editor shows what's left, and only hands in a whole pot" {
  play(() => {
    (id, ann) = (open_season().1, member("ann"))
    tab = ann.open_tab("/budgets/{id}")
    expect tab.is_visible("$1,000 left to place") and not tab.is_visible("Edit budget")
    enter(tab, ["900", "125"])
    expect tab.is_visible("$25 over the pot") and tab.is_disabled("Hand in")
    tab.type("Trips slider", "600")
    expect tab.is_visible("$275 left to place") and tab.is_disabled("Hand in")
    expect tab.attribute(css(".pot-bar .series-1"), "style") == "width: 60%;"
    tab.click("Give Parties the rest")
    expect tab.texts(css(".percent")) == ["60%", "13%", "28%"]
    expect tab.attribute(css(".pot-bar .series-3"), "style") == "width: 27.5%;"

    tab.click("Hand in")
    expect tab.is_visible("Handed in") and saved_amounts(ann, id) == [600, 125, 275]
    expect tab.texts(css(".stats dt + dd")) == ["$1,000", "1", "No deadline"]
    enter(tab, ["875", "125", "0.50"])
    expect tab.is_visible("Enter whole dollars, such as 250.") and tab.is_disabled("Hand in")
    tab.click("Split equally")
    expect entered(tab) == ["334", "333", "333"] and tab.is_visible("Changes not handed in")
    tab.click("Withdraw my division")
    expect saved_amounts(ann, id).is_empty()
  })
}

test "a member whose division is set aside is told, and can scale it to the new pot" {
  play(() => {
    ((tess, id), ann) = (open_season(), member("ann"))
    ann.send(handing_in(id, [500, 300, 200]))
    revise(tess, id, it => {
      it.pot = 1200
      it.categories.swap(0, 2)
    })

    tab = ann.open_tab("/budgets/{id}")
    expect tab.has_text(css("form .alert"), "You divided $1,000, and the pot is now $1,200.")
    expect entered(tab) == ["500", "300", "200"]
    tab.click("Scale to fit the pot")
    tab.click("Hand in")
    expect saved_amounts(ann, id) == [240, 360, 600] and tab.is_visible("Handed in")
  })
}

test "a category that's renamed under a member's hands stops their first press" {
  play(() => {
    ((tess, id), ann) = (open_season(), member("ann"))
    tab = ann.open_tab("/budgets/{id}")
    enter(tab, ["500", "300", "200"])
    revise(tess, id, it => { it.categories[0].name = "Cruises" })
    expect becomes_true(30s, () => tab.is_visible("Cruises"))
    tab.click("Hand in")
    expect saved_amounts(ann, id).is_empty()
      and tab.has_text(css("body"), "have changed, so check your amounts")
    tab.click("Hand in")
    expect saved_amounts(ann, id) == [500, 300, 200]
  })
}

test "a draft is refused if its categories changed while its member was away" {
  play(() => {
    ((tess, id), ann) = (open_season(), member("ann"))
    tab = ann.open_tab("/budgets/{id}")
    enter(tab, ["500", "300", "200"])
    tab.click("How it works")
    revise(tess, id, it => { it.categories[0].name = "Cruises" })
    tab.visit("/budgets/{id}")
    tab.click("Hand in")
    expect saved_amounts(ann, id).is_empty()
    expect tab.has_text(css("body"), "have changed, so check your amounts")
    tab.click("Hand in")
    expect saved_amounts(ann, id) == [500, 300, 200]
  })
}

test "a division is handed in once, whatever the network does" {
  play(() => {
    (id, ann) = (open_season().1, member("ann"))
    tab = ann.open_tab("/budgets/{id}")
    enter(tab, ["500", "300", "200"])
    tab.set_network(each(:lost_request(1), :lost_reply(1), :repeat(5s)))
    tab.click("Hand in")
    wait(45s)
    expect tab.is_visible("Handed in") and ann.send(Server.budgets.one(id)).division_count == 1
  })
}

test "a half-written division outlasts a reload, and can be discarded" {
  play(() => {
    (id, ann) = (open_season().1, member("ann"))
    ann.send(handing_in(id, [500, 300, 200]))
    tab = ann.open_tab("/budgets/{id}")
    enter(tab, ["900"])
    tab.reload()
    expect entered(tab) == ["900", "300", "200"] and tab.is_visible("Changes not handed in")
    tab.click("Discard them")
    expect entered(tab) == ["500", "300", "200"] and tab.is_visible("Handed in")
  })
}

test "a draft isn't mixed with a division from another device" {
  play(() => {
    (id, ann) = (open_season().1, member("ann"))
    ann.send(handing_in(id, [500, 300, 200]))
    tab = ann.open_tab("/budgets/{id}")
    enter(tab, ["600", "200"])
    ann.send(handing_in(id, [1, 2, 997]))
    wait(5s)
    expect entered(tab) == ["600", "200", "200"]
  })
}

test "a figure that can't be read isn't shown as handed in" {
  play(() => {
    (id, ann) = (open_season().1, member("ann"))
    ann.send(handing_in(id, [1000, 0, 0]))
    tab = ann.open_tab("/budgets/{id}")
    tab.type("Parties in dollars", "12.50")
    expect tab.texts(css(".badge")) == ["Changes not handed in"]
  })
}
