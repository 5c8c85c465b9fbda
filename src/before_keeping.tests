// test/before_keeping is a store from when any change of limits set every division aside. Its
// budget got a least of $500 for Trips and a most of $200 for Equipment. That set the admin's 900,
// 0, 100 aside, and three members have handed in since.
import server/scenarios
import ./budgets
import ./club { close_budget, revise }
import ./earlier_data { play_on_store }

with scenarios

const first_file: [u8] = embed "../test/before_keeping/state.0"
const second_file: [u8] = embed "../test/before_keeping/state.1"
const end_file: [u8] = embed "../test/before_keeping/state.end"

test "an earlier release's divisions count as they did, and one that it set aside stays so, even if the limits go" {
  play_on_store([first_file, second_file, end_file], "Open", (admin, id) => {
    if each(false, true) {
      revise(admin, id, it => { it.limits = [] })
    }

    close_budget(admin, id)
    shown = admin.send(Server.budgets.one(id))
    expect shown.division_count == 3 and shown.mine?.is_counted == false
    expect shown.outcome?.tally.plan == [545, 182, 273]
  })
}
