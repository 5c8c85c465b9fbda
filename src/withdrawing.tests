// What a member's editor keeps when they withdraw on a bad connection.
import test_tabs { BrowserTab }
import server/scenarios { TestClient, wait }
import ../share/proposal { Dollars }
import ./budgets
import ./club { handing_in, member, open_season }
import ./divisions { enter, entered }
import ./main { play }

with scenarios, test_tabs

data Desk { tess: TestClient, ann: TestClient, tab: BrowserTab, id: Text }

// Ann has 500, 300, 200 in, and has typed nothing since.
fn handed_in() -> Desk {
  ((tess, id), ann) = (open_season(), member("ann"))
  ann.send(handing_in(id, [500, 300, 200]))
  Desk { tess, ann, tab: ann.open_tab("/budgets/{id}"), id }
}

fn Desk.saved(self) -> List<Dollars>? { @ann.send(Server.budgets.one(@id)).mine?.amounts }

test "a withdrawal with no reply leaves the figures, and one press hands them in again" {
  play(() => {
    desk = handed_in()
    reloads = each(true, false)
    desk.tab.set_network(if reloads { :late_reply(3s) } else { :lost_reply(50) }, only: "withdraw")
    desk.tab.click("Withdraw my division")
    wait(if reloads { 1s } else { 2m })
    if reloads { desk.tab.reload() }
    expect desk.saved() is none and entered(desk.tab) == ["500", "300", "200"]
    desk.tab.click("Hand in")
    expect desk.saved() == [500, 300, 200] and desk.tab.is_visible("Handed in")
  })
}

test "a withdrawal that never arrives leaves the division shown as handed in" {
  play(() => {
    desk = handed_in()
    desk.tab.set_network(:lost_request(50), only: "withdraw")
    desk.tab.click("Withdraw my division")
    wait(each(1s, 2m))
    desk.tab.reload()
    expect desk.saved() == [500, 300, 200]
    expect entered(desk.tab) == ["500", "300", "200"] and desk.tab.is_visible("Handed in")
  })
}

test "a withdrawal that arrives after a newer division leaves that shown as handed in" {
  play(() => {
    desk = handed_in()
    desk.tab.set_network(:late_request(5s))
    desk.tab.click("Withdraw my division")
    if each(false, true) { desk.tab.reload() }
    desk.ann.send(handing_in(desk.id, [1000, 0, 0]))
    wait(40s)
    expect desk.saved() == [1000, 0, 0]
    expect entered(desk.tab) == ["1000", "0", "0"] and desk.tab.is_visible("Handed in")
  })
}
