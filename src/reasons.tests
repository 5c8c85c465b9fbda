// What a member is told when an edit has cost them their say.
import test_tabs { css }
import server/scenarios { wait }
import ./closing
import ./club {
  add_two_divisions, at_least, at_most, handing_in, member, open_limited, revise, standing,
}
import ./divisions { enter }
import ./main { play }

with scenarios, test_tabs

const refusal = "The pot, the categories or their limits have changed, so check your amounts and hand them in again."
const not_counted = "The pot, the categories or their limits changed after you handed in your division, so it wasn't counted."

test "after a lower most or a new name, the refusal and the result don't blame an earlier pot" {
  play(() => {
    ((tess, id), ann) = (open_limited([at_least(0, 500), at_most(1, 200)]), member("ann"))
    tab = ann.open_tab("/budgets/{id}")
    enter(tab, ["600", "100", "300"])
    tab.click("Hand in")
    is_of_limit = each(true, false)
    revise(tess, id, it => if is_of_limit {
      it.limits = [at_least(0, 500), at_most(1, 150)]
    } else {
      it.categories[2].name = "Socials"
    })

    wait(5s)
    tab.click("Hand in")
    expect tab.texts(css("form [role=alert]")) == [refusal]
    tab.close()

    tess.send(handing_in(id, [600, 100, 300], revision: 2))
    add_two_divisions(id, [600, 100, 300], revision: 2)
    wait(49h)
    tess.send(Server.closing.close(standing(tess, id)))
    expect ann.open_tab("/budgets/{id}").is_visible(not_counted)
  })
}
