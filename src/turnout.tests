import test_tabs { css }
import server/scenarios
import ./account { joined }
import ./club { handing_in, member, open_season, revise }
import ./main { play }
import ./people { invited }

test "a treasurer sees who has yet to hand in, and a member doesn't" with scenarios, test_tabs {
  play(() => {
    ((tess, id), ann, (bo, bo_id), (_, cy_id)) =
      (open_season(), member("ann"), invited("bo"), invited("cy"))
    _ = joined("mal")
    ann.send(handing_in(id, [500, 300, 200]))
    revise(tess, id, it => { it.pot = 60 })
    bo.send(handing_in(id, [10, 20, 30], revision: 2))
    for leaver in [bo_id, cy_id] { tess.send(Server.people.set_disabled(leaver, true)) }

    tab = tess.open_tab("/budgets/{id}")
    expect tab.is_visible("1 of 4 handed in")
    expect tab.texts(css(".voters span"))
      == ["ann", "Set aside", "Admin", "Not yet", "tess", "Not yet", "bo", "In"]
    expect ann.send(Server.turnout.list(id)) fails e and e.kind is :forbidden
  })
}
