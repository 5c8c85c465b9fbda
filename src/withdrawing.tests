// What a withdrawal removes, and what its member's editor keeps, even on a bad connection.
import test_tabs { BrowserTab }
import server/scenarios { TestClient, wait }
import ../share/proposal { Category, Dollars }
import ./account { sign_in_by_form }
import ./budgets
import ./club {
  enter, entered, handing_in, member, open_season, revise, saved_amounts, withdrawing,
}
import ./main { play }

with scenarios, test_tabs

data Desk { tess: TestClient, ann: TestClient, tab: BrowserTab, id: Text }

// Ann has 500, 300, 200 in, and has typed nothing since.
fn handed_in() -> Desk {
  ((tess, id), ann) = (open_season(), member("ann"))
  ann.send(handing_in(id, [500, 300, 200]))
  Desk { tess, ann, tab: ann.open_tab("/budgets/{id}"), id }
}

fn Desk.saved(self) -> List<Dollars>? { @ann.send(Server.budgets.one(@id)).mine?.amounts }

fn Desk.hand_in_elsewhere(self) {
  @ann.send(handing_in(@id, [1000, 0, 0], @ann.send(Server.budgets.one(@id)).revision))
  wait(5s)
}

test "a member who withdraws their division still has its figures" {
  play(() => {
    desk = handed_in()
    desk.tab.click("Withdraw my division")
    expect desk.saved() is none and entered(desk.tab) == ["500", "300", "200"]
  })
}

test "withdrawn figures go at a sign-out, for the next member and for their own" {
  play(() => {
    ((_, id), ann, _) = (open_season(), member("ann"), member("bo"))
    tab = ann.open_tab("/budgets/{id}")
    enter(tab, ["500", "300", "200"])
    tab.click("Hand in")
    tab.click("Withdraw my division")
    expect saved_amounts(ann, id).is_empty() and entered(tab) == ["500", "300", "200"]
    for name in ["bo", "ann"] {
      tab.click("Sign out")
      sign_in_by_form(tab, name, "a-password")
      tab.click("Divide the pot")
      expect entered(tab) == ["", "", ""]
    }
  })
}

test "one press withdraws a division that has come from another device" {
  play(() => {
    desk = handed_in()
    desk.hand_in_elsewhere()
    desk.tab.click("Withdraw my division")
    expect desk.saved() is none and entered(desk.tab) == ["1000", "0", "0"]
  })
}

test "a withdrawal that arrives late leaves a newer division in" {
  play(() => {
    desk = handed_in()
    desk.tab.set_network(:late_request(5s))
    desk.tab.click("Withdraw my division")
    newer: List<Dollars> = each([1000, 0, 0], [500, 300, 200])
    desk.ann.send(handing_in(desk.id, newer))
    wait(40s)
    expect desk.saved() == newer and desk.tab.is_visible("Handed in")
  })
}

test "a withdrawal with no reply leaves the figures, and one press hands them in again" {
  play(() => {
    desk = handed_in()
    reloads = each(true, false)
    desk.tab.set_network(if reloads { :late_reply(3s) } else { :lost_reply(50) }, only: "withdraw")
    desk.tab.click("Withdraw my division")
    wait(if reloads { 1s } else { 2m })
    if reloads { desk.tab.reload() }
    expect desk.saved() is none and entered(desk.tab) == ["500", "300", "200"]
    desk.tab.set_network(:ok)
    desk.tab.click("Hand in")
    expect desk.saved() == [500, 300, 200] and desk.tab.is_visible("Handed in")
  })
}

test "a withdrawal that never arrives leaves the division shown as handed in" {
  play(() => {
    desk = handed_in()
    desk.tab.set_network(:lost_request(50), only: "withdraw")
    desk.tab.click("Withdraw my division")
    wait(each(1s, 2m))
    desk.tab.reload()
    expect desk.saved() == [500, 300, 200]
    expect entered(desk.tab) == ["500", "300", "200"] and desk.tab.is_visible("Handed in")
  })
}

test "a withdrawal that arrives after a newer division leaves that shown as handed in" {
  play(() => {
    desk = handed_in()
    desk.tab.set_network(:late_request(5s))
    desk.tab.click("Withdraw my division")
    if each(false, true) { desk.tab.reload() }
    desk.ann.send(handing_in(desk.id, [1000, 0, 0]))
    wait(40s)
    expect desk.saved() == [1000, 0, 0]
    expect entered(desk.tab) == ["1000", "0", "0"] and desk.tab.is_visible("Handed in")
  })
}

// ## Every way that it can go

type Before = nothing | types | is_set_aside
type Meanwhile = waits | reloads | leaves | discards
type Afterward = nothing | newer_division | newer_withdrawal | renaming

table Connection  | arrives: Bool {
  good            | true
  slow_request    | true
  slow_reply      | true
  repeating       | true
  losing_replies  | true
  losing_requests | false
}

fn Desk.use(self, connection: Connection) {
  match connection {
    :good => {}
    :slow_request => @tab.set_network(:late_request(3s))
    :slow_reply => @tab.set_network(:late_reply(3s))
    :repeating => @tab.set_network(:repeat(3s))
    :losing_replies => @tab.set_network(:lost_reply(50), only: "withdraw")
    :losing_requests => @tab.set_network(:lost_request(50), only: "withdraw")
  }
}

fn Desk.rename(self) {
  revise(@tess, @id, it => { it.categories[0].name = "Travel" })
  revise(@tess, @id, it => { it.categories[0].name = "Trips" })
}

// If it arrives, the figures are a draft from then on. If it doesn't, it's as if it was never made.
test "all that matters to the editor is whether a withdrawal reached the server" (
  before: Before,
  connection: Connection,
  meanwhile: Meanwhile,
  afterward: Afterward,
) {
  set_time_limit(5m)
  play(() => {
    desk = handed_in()
    var has_typed = before is :types
    if has_typed { enter(desk.tab, ["600", "200"]) }
    if before is :is_set_aside {
      desk.rename()
      desk.tab.reload()
    }

    desk.use(connection)
    desk.tab.click("Withdraw my division")
    wait(1s)
    if meanwhile is :reloads { desk.tab.reload() }
    if meanwhile is :leaves { desk.tab.click("How it works") }
    if meanwhile is :discards and desk.tab.is_visible("Discard them") {
      desk.tab.click("Discard them")
      has_typed = false
    }

    wait(if connection is :losing_replies | :losing_requests { 1m } else { 5s })
    desk.tab.set_network(:ok)  // Stet sends no later save until it has heard about this one.
    if meanwhile is :leaves { desk.tab.back() }
    figures: List<Text> = if has_typed { ["600", "200", "200"] } else { ["500", "300", "200"] }
    has_draft = has_typed or connection.arrives
    expect (desk.saved() is none) == connection.arrives and entered(desk.tab) == figures
    expect desk.tab.is_visible("Handed in") == (not has_draft and before is not :is_set_aside)

    match afterward {
      :nothing => if has_draft {
        desk.tab.click("Hand in")
        expect desk.tab.is_visible("Handed in") and entered(desk.tab) == figures
      }
      :newer_division => {
        desk.hand_in_elsewhere()
        expect entered(desk.tab) == if has_draft { figures } else { ["1000", "0", "0"] }
      }
      :newer_withdrawal => {
        desk.hand_in_elsewhere()
        desk.ann.send(withdrawing(desk.ann, desk.id))
        desk.tab.reload()
        expect entered(desk.tab) == if has_draft { figures } else { ["", "", ""] }
      }
      :renaming => {
        desk.rename()
        desk.tab.reload()
        desk.tab.click("Hand in")
        expect desk.tab.is_visible("Handed in") == not has_draft
      }
    }
  })
}

test "figures from a withdrawal with no reply are refused once if the budget changed meanwhile" {
  play(() => {
    desk = handed_in()
    desk.use(:losing_replies)
    desk.tab.click("Withdraw my division")
    desk.tab.click("How it works")
    desk.rename()
    desk.tab.set_network(:ok)
    desk.tab.visit("/budgets/{desk.id}")
    desk.tab.click("Hand in")
    expect desk.saved() is none
    desk.tab.click("Hand in")
    expect desk.saved() == [500, 300, 200]
  })
}

test "a division that's handed in behind a slow withdrawal is shown as handed in" {
  play(() => {
    desk = handed_in()
    desk.use(each(Connection.slow_request, Connection.slow_reply))
    desk.tab.click("Withdraw my division")
    enter(desk.tab, ["600", "200"])
    desk.tab.click("Hand in")
    wait(1m)
    expect desk.saved() == [600, 200, 200] and desk.tab.is_visible("Handed in")
  })
}

test "a withdrawal with no reply keeps a figure that the tab's draft didn't have" {
  play(() => {
    desk = handed_in()
    enter(desk.tab, ["400"])
    revise(desk.tess, desk.id, it => it.categories.push(Category { id: 14, name: "Coaching" }))
    desk.ann.send(handing_in(desk.id, [700, 100, 100, 100], revision: 2))
    wait(5s)
    desk.use(:slow_reply)
    desk.tab.click("Withdraw my division")
    desk.tab.reload()
    expect desk.saved() is none and entered(desk.tab) == ["400", "300", "200"]
    expect desk.tab.value("Coaching in dollars") == "100"
  })
}
