// Which divisions go on counting when a treasurer changes a budget's limits.
import tasks
import test_tabs { css }
import server/scenarios { Checkpoint, TestClient, checkpoint, kill, start, wait }
import ../share/proposal { Dollars, LimitEntry }
import ./budgets { ShownBudget }
import ./closing
import ./club {
  at_least, at_most, between, close_budget, divided, enter, handing_in, mail_to_each, members,
  open_limited, revise, standing,
}
import ./main { play }

with scenarios

// Trips has a least of $500, and Equipment a most of $200.
const usual: List<LimitEntry> = [at_least(0, 500), at_most(1, 200)]
const higher_most: List<LimitEntry> = [at_least(0, 500), at_most(1, 250)]
const higher_least: List<LimitEntry> = [at_least(0, 800), at_most(1, 200)]

const given: List<List<Dollars>> = [[500, 200, 300], [600, 100, 300], [700, 200, 100]]

data Club { tess: TestClient, id: Text, voters: List<TestClient> }

// A budget with the usual limits, which the first `count` of three members have divided.
fn Club.new(count: Int = 3) -> Club {
  voters = members(3)
  (tess, id) = open_limited(usual)
  for i in 0..count { voters[i].send(handing_in(id, given[i])) }
  wait(30s)  // for the opening's mail
  Club { tess, id, voters }
}

fn Club.set_limits(self, entries: List<LimitEntry>) {
  revise(@tess, @id, it => { it.limits = entries })
}

fn Club.shown(self) -> ShownBudget { @tess.send(Server.budgets.one(@id)) }

fn Club.own_divisions(self) -> List<budgets.OwnDivision?> {
  @voters.map(voter => voter.send(Server.budgets.one(@id)).mine)
}

fn Club.counting(self) -> List<Bool> { @own_divisions().map(mine => mine?.is_counted == true) }

test "after a higher most, the divisions are as they were, and a close is accepted at once" {
  play(() => {
    scene = Club()
    before = scene.own_divisions()
    scene.set_limits(higher_most)
    kill()
    start([])
    expect scene.own_divisions() == before and scene.shown().division_count == 3
    close_budget(scene.tess, scene.id)
    tally = scene.shown().outcome?.tally else panic("it has closed")
    expect tally.spreads.map(it => it.twice_middle) == [1200, 400, 600]
    expect tally.plan == [545, 182, 273]
  })
}

test "limits that rule out no division leave all three counting, with no wait" {
  play(() => {
    scene = Club()
    edits: List<List<LimitEntry>> = [
      [at_least(0, 400), at_most(1, 200)],
      [at_least(0, 500)],
      usual + [at_most(2, 5000)],
      usual + [at_most(2, 500)],  // Trips' least already left no more than this.
    ]
    scene.set_limits(edits[each(0..4)])
    expect scene.counting() == [true, true, true] and scene.shown().wait_end is none
  })
}

test "a kept division can be replaced by one that only the new limits allow" {
  play(() => {
    scene = Club()
    scene.set_limits([at_least(0, 400), at_most(1, 200)])
    scene.voters[0].send(handing_in(scene.id, [400, 200, 400], revision: each(1, 2)))
    expect scene.own_divisions()[0]?.amounts == [400, 200, 400]
    expect scene.shown().division_count == 3

    // It's outside the limits of revision 1, so it mustn't be kept with that revision's.
    scene.set_limits(usual)
    expect scene.counting() == [false, true, true]
  })
}

test "the plan follows the limits as they are at the close" {
  play(() => {
    (tess, id) = open_limited([between(0, 399, 399)], names: ["A", "B", "C", "D"])
    _ = divided(id, [[399, 601, 0, 0], [399, 0, 601, 0], [399, 0, 0, 601]])
    before = standing(tess, id)
    revise(tess, id, it => { it.limits = [between(0, 399, 700)] })
    expect tess.send(Server.closing.close(before)) fails e and e.code == "changed_elsewhere"
    close_budget(tess, id)
    expect tess.send(Server.budgets.one(id)).outcome?.tally.plan == [700, 100, 100, 100]
  })
}

// None of the three is within the first of these, one is within the second, and all are within the
// others.
test "limits that rule out any division set all three aside, whatever their amounts" {
  play(() => {
    scene = Club()
    edits: List<List<LimitEntry>> = [
      higher_least,
      [at_least(0, 500), at_most(1, 150)],
      usual + [at_most(2, 499)],
      [at_least(0, 400), between(1, 1, 250)],
    ]
    scene.set_limits(edits[each(0..4)])
    expect scene.counting() == [false, false, false]
    for i, mine in scene.own_divisions() { expect mine?.amounts == given[i] }
    expect scene.shown().wait_end is some(end) and end > Clock.now() + 48h - 1m
  })
}

test "going back keeps what counts, and leaves the rest set aside and the wait as it was" {
  play(() => {
    scene = Club()
    scene.set_limits(higher_least)
    end = scene.shown().wait_end else panic("there's no wait")
    scene.voters[0].send(handing_in(scene.id, [800, 100, 100], revision: 2))
    wait(10h)
    scene.set_limits(usual)
    expect scene.counting() == [true, false, false] and scene.shown().wait_end == end
  })
}

test "a most that was raised too far can be put right, without losing the earlier divisions" {
  play(() => {
    scene = Club(2)
    scene.set_limits([at_least(0, 500), at_most(1, 2500)])
    is_cy_in = each(false, true)
    if is_cy_in {
      scene.voters[2].send(handing_in(scene.id, given[2], revision: 2))
    }

    scene.set_limits(higher_most)
    expect scene.counting() == [true, true, false]
    expect (scene.shown().wait_end is not none) == is_cy_in
  })
}

test "a tighter limit doesn't lengthen the wait if every division was already set aside" {
  play(() => {
    scene = Club()
    scene.set_limits(higher_least)
    end = scene.shown().wait_end else panic("there's no wait")
    wait(10h)
    scene.set_limits([at_least(0, 900)])
    expect scene.shown().wait_end == end
  })
}

test "a higher most with a new pot or a new name sets every division aside, even a kept one" {
  play(() => {
    scene = Club()
    if each(false, true) { scene.set_limits([at_least(0, 500), at_most(1, 210)]) }
    is_of_pot = each(false, true)
    revise(scene.tess, scene.id, it => {
      it.limits = higher_most
      if is_of_pot { it.pot = 1100 } else { it.categories[2].name = "Socials" }
    })

    expect scene.counting() == [false, false, false] and scene.shown().wait_end is not none
  })
}

test "a lapsed budget opens again for an hour with a higher most, and its divisions count" {
  play(() => {
    scene = Club(2)
    revise(scene.tess, scene.id, it => { it.closes_at = Clock.now() + 1h })
    wait(2h)
    expect scene.shown().is_lapsed
    deadline = Clock.now() + 1h
    revise(scene.tess, scene.id, it => { (it.limits, it.closes_at) = (higher_most, deadline) })
    expect scene.counting() == [true, true, false]
    scene.voters[2].send(handing_in(scene.id, given[2], revision: 2))
    wait(61m)
    outcome = scene.shown().outcome
    expect outcome?.closed_at == deadline and outcome?.tally.plan == [545, 182, 273]
  })
}

test "divisions that race with a higher most all count" {
  play(() => {
    scene = Club(0)
    simulate(only: [], () => {
      _ = tasks.map_index(4, i => {
        if i == 1 {
          scene.set_limits(higher_most)
        } else {
          scene.voters[max(0, i - 1)].send(handing_in(scene.id, given[max(0, i - 1)]))
        }
      })
    })

    expect scene.counting() == [true, true, true] and scene.shown().wait_end is none
  })
}

// ## Mail

// What Ann, Bo, Cy and Tess have each been mailed since the checkpoint.
fn gists(since: Checkpoint) -> List<Text> {
  mail_to_each(["ann", "bo", "cy", "tess"], since)
    .map(mails => mails.map(it => gist(it)).join(", "))
}

fn gist(body: Str) -> Text {
  if body.contains("still counts") { return "kept" }
  if body.contains("no longer counts") { return "set aside" }
  if body.contains("is open") { "open" } else { body }
}

test "each member whose division is kept gets one mail, unless they made the edit" {
  play(() => {
    scene = Club()
    if each(false, true) { scene.tess.send(handing_in(scene.id, given[0])) }
    since = checkpoint()
    scene.set_limits(higher_most)
    expect gists(since) == ["kept", "kept", "kept", ""] and since.outgoing_calls("MAIL").size == 3
    expect scenarios.last_as_reply(since.outgoing_calls("MAIL")).body.lines() == [
      "The limits for 2027 season have changed, and your division still counts.",
      "You needn't do anything, but you may change it until the close.",
      "",
      "https://app.example/budgets/{scene.id}",
    ]
  })
}

test "members whose divisions are set aside are told just that, and nothing when the limit goes back" {
  play(() => {
    (scene, tightening) = (Club(), checkpoint())
    scene.set_limits(higher_least)
    expect gists(tightening) == ["set aside", "set aside", "set aside", ""]
    scene.voters[0].send(handing_in(scene.id, [800, 100, 100], revision: 2))
    wait(10h)
    going_back = checkpoint()
    scene.set_limits(usual)
    expect gists(going_back) == ["kept", "", "", ""]
  })
}

test "an edit that keeps some divisions and sets others aside tells each member which" {
  play(() => {
    scene = Club(1)
    scene.set_limits([])
    scene.voters[1].send(handing_in(scene.id, given[1], revision: 2))
    wait(30s)
    since = checkpoint()
    scene.set_limits(usual)
    expect gists(since) == ["kept", "set aside", "", ""]
  })
}

test "a new pot or a least of $0 doesn't bring the mail for kept divisions" {
  play(() => {
    (scene, since) = (Club(1), checkpoint())
    scene.set_limits(usual + [at_least(2, 0)])
    revise(scene.tess, scene.id, it => { (it.pot, it.limits) = (1100, higher_most) })
    expect gists(since) == ["set aside", "", "", ""]
  })
}

test "when a higher most opens a lapsed budget again, each member gets one mail" {
  play(() => {
    scene = Club(2)
    revise(scene.tess, scene.id, it => { it.closes_at = Clock.now() + 1h })
    wait(2h)
    since = checkpoint()
    revise(scene.tess, scene.id, it => { (it.limits, it.closes_at) = (higher_most, none) })
    expect gists(since) == ["kept", "kept", "open", ""]
  })
}

// ## Through the page

test "a higher most gets no warning, and each member's editor still says Handed in" with test_tabs {
  play(() => {
    scene = Club()
    form = scene.tess.open_tab("/budgets/{scene.id}/edit")
    form.type("Most for category 2", "250")
    expect form.count(css(".alert")) == 0
    form.click("Save changes")
    for voter in scene.voters {
      tab = voter.open_tab("/budgets/{scene.id}")
      expect tab.is_visible("At most $250") and tab.is_visible("Handed in")
      expect tab.count(css(".alert")) == 0
    }
  })
}

test "figures that were typed before a limit was loosened are handed in at the first press"
    with test_tabs {
  play(() => {
    scene = Club()
    tab = scene.voters[0].open_tab("/budgets/{scene.id}")
    enter(tab, ["550", "150", "300"])
    scene.set_limits([at_least(0, 400), at_most(1, 200)])
    wait(each(0s, 30s))
    if each(false, true) { tab.reload() }
    tab.click("Hand in")
    expect tab.is_visible("Handed in") and scene.own_divisions()[0]?.amounts == [550, 150, 300]
  })
}

test "the form's warning of a higher least names limits, and so does the wait's notice"
    with test_tabs {
  play(() => {
    scene = Club()
    tab = scene.tess.open_tab("/budgets/{scene.id}/edit")
    tab.type("Least for category 1", "800")
    expect tab.texts(css(".alert")) == [
      "This tightens the limits, so any division that was handed in under looser ones will be set aside, whatever its amounts, until its member hands in a new one. They get up to 48 hours for that before the budget can close.",
    ]
    tab.click("Save changes")
    expect tab.has_text(css("main"), "The pot, the categories or their limits have changed, so")
  })
}

test "a higher most with a new pot is warned of" with test_tabs {
  play(() => {
    scene = Club()
    tab = scene.tess.open_tab("/budgets/{scene.id}/edit")
    tab.type("Most for category 2", "250")
    tab.type("Pot in dollars", "1100")
    expect tab.has_text(css(".alert"), "This changes the pot or its categories, so any division")
  })
}
