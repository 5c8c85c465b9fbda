// A budget that has fewer than three divisions.
import server/scenarios { TestClient, wait }
import ./budgets
import ./closing
import ./club { handing_in, member, open_season, standing }
import ./main { play }

with scenarios

// Ann and Bo hand in, with an hour to go. Returns Tess, Ann and the budget's id.
fn two_are_in() -> (TestClient, TestClient, Text) {
  ((tess, id), ann) = (open_season(Clock.now() + 1h), member("ann"))
  ann.send(handing_in(id, [500, 300, 200]))
  member("bo").send(handing_in(id, [200, 300, 500]))
  (tess, ann, id)
}

test "a close needs three divisions" {
  play(() => {
    (tess, ann, id) = two_are_in()
    expect tess.send(Server.closing.close(standing(tess, id))) fails e
      and e.message.contains("needs at least three divisions")
    member("cy").send(handing_in(id, [400, 400, 200]))
    tess.send(Server.closing.close(standing(tess, id)))
    tally = ann.send(Server.budgets.one(id)).outcome?.tally else panic("it's still open")
    expect tally.spreads.map(it => it.twice_middle) == [800, 600, 400]
    expect tally.plan == [445, 333, 222]
  })
}

test "a deadline makes no result from two divisions" {
  play(() => {
    (_, ann, id) = two_are_in()
    wait(61m)
    expect ann.send(Server.budgets.one(id)).outcome is none
  })
}
