// test/before_limits has what the program saved before it had limits. In its store, three members
// have divided each of two budgets, and one of those has closed. Its two half-written forms are as
// a browser kept them.
import test_tabs { BrowserTab, css }
import server/scenarios { TestClient }
import ./budgets
import ./club { at_most, close_budget, open_limited, open_season }
import ./earlier_data { play_on_store }
import ./main { play }

with scenarios, test_tabs

const first_file: [u8] = embed "../test/before_limits/state.0"
const second_file: [u8] = embed "../test/before_limits/state.1"
const end_file: [u8] = embed "../test/before_limits/state.end"
const new_form: [u8] = embed "../test/before_limits/new_form.json"
const edit_form: [u8] = embed "../test/before_limits/edit_form.json"

test "a budget that closed before limits shows the same plan and working" {
  play_on_store([first_file, second_file, end_file], "Closed", (admin, id) => {
    tab = admin.open_tab("/budgets/{id}")
    expect tab.texts(css(".plan .figure")) == ["$556", "$333", "$111"]
    expect tab.texts(css(".summary")) == [
      "The middle amounts come to $900, so they're scaled up to $1,000. Dropping the cents leaves $1 spare, which goes to the largest remainder.",
    ]
    cells = tab.texts(css("tbody td"))
    expect cells[..5] == ["Trips", "$500", "$555.55…", "+$1", "$556"]
    expect cells[5..10] == ["Equipment", "$300", "$333.33…", "–", "$333"]
    expect cells[10..] == ["Parties", "$100", "$111.11…", "–", "$111"]
  })
}

test "the divisions of a budget that was open before limits still count after a new title, or a least of 0" {
  play_on_store([first_file, second_file, end_file], "Open", (admin, id) => {
    tab = admin.open_tab("/budgets/{id}/edit")
    tab.type("Title", "Spring")
    if each(false, true) {
      tab.click("Set limits for category 1")
      tab.type("Least for category 1", "0")
    }

    expect not tab.has_text(css("form"), "will be set aside")
    tab.click("Save changes")
    close_budget(admin, id)
    shown = admin.send(Server.budgets.one(id))
    expect shown.proposal.title == "Spring" and shown.outcome?.tally.plan == [556, 333, 111]
  })
}

fn open_with_kept_form(tess: TestClient, address: Str, kept: Str) -> BrowserTab {
  tab = tess.open_tab(address)
  tab.store(:unsent, "stet-draft/1144ac1e-f7f9-4af2-b00c-29be7cd9e3f2", kept, is_heard: false)
  tab.reload()
  tab
}

fn expect_kept_form_was_saved(tess: TestClient) {
  saved = copy tess.send(Server.budgets.list())[0].proposal
  expect saved.title == "Spring" and saved.pot == 2500
  expect saved.categories.map(it => it.name) == ["Trips", "Parties", "Coaching"]
  expect saved.limits.is_empty()
}

test "a new budget that was half written before limits comes back, and can be opened" {
  play(() => {
    tess = open_season().0
    open_with_kept_form(tess, "/budgets/new", new_form.utf8_lossy()).click("Open the budget")
    expect_kept_form_was_saved(tess)
  })
}

test "a new budget that was half written before limits doesn't get a later budget's" {
  play(() => {
    tess = open_limited([at_most(0, 400)]).0
    tab = open_with_kept_form(tess, "/budgets/new", new_form.utf8_lossy())
    tab.click("Continue here")
    tab.click("Open the budget")
    expect_kept_form_was_saved(tess)
  })
}

test "an edit that was half written before limits comes back, and can be saved" {
  play(() => {
    (tess, id) = open_season()
    kept = edit_form.utf8_lossy().replace("BUDGET_ID", id)
    open_with_kept_form(tess, "/budgets/{id}/edit", kept).click("Save changes")
    expect_kept_form_was_saved(tess)
  })
}
