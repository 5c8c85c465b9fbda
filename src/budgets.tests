import test_tabs
import server/scenarios { anonymous }
import ./account { signed_in }
import ./main { play }

test "a new club has no budgets, and a visitor can't ask for them" with scenarios, test_tabs {
  play(() => {
    expect signed_in("admin").open_tab("/").is_visible("No budgets yet")
    expect anonymous().send(Server.budgets.list()) fails e and e.kind is :signed_out
  })
}
