// What earlier releases saved still comes back. Each folder in test/ is named for what its release
// didn't have yet.
import test_tabs { BrowserTab, css }
import server/scenarios { TestClient, anonymous, checkpoint }
import ./account { mailed_code, signed_in }
import ./budgets
import ./club {
  add_two_divisions, at_most, close_budget, delete_budget, entered, handing_in, member, moment,
  open_limited, open_season, revise, saved_amounts,
}
import ./main { play, play_with_files }
import ./reset

with scenarios

// Starts the server on the store that's in this folder. The scene gets the admin, and the id of the
// budget with this title.
fn play_on_store(folder: [(Str, [u8])], title: Str, scene: fn(TestClient, Str)) {
  store = folder.filter(((name, _)) => name.starts_with("state."))
  paths: List<Text> = store.map(((name, _)) => "data/{name}")
  play_with_files(List.filled_by(store.size, i => (paths[i][..], store[i].1)), () => {
    // A scene's quick hashes can't match the real one that's saved.
    since = checkpoint()
    anonymous().send(Server.reset.send_link("admin@example.com"))
    anonymous().send(Server.reset.set_password(mailed_code("admin", since), "a-password"))

    admin = signed_in("admin")
    all = admin.send(Server.budgets.list())
    scene(admin, (all.first_where(it => it.proposal.title == title) else panic("not listed")).id)
  })
}

// ## Before waits and lapses
// The admin closed one budget with only their own division in, and set their division of another
// aside.

const before_waits = embed "../test/before_waits/"

test "a budget that closed with one division keeps its result, and can't be edited or deleted"
    with test_tabs {
  play_on_store(before_waits, "Closed with one", (admin, id) => {
    expect admin.open_tab("/budgets/{id}").texts(css(".plan .figure")) == ["$500", "$300", "$200"]
    expect revise(admin, id, it => { it.pot = 5 }) fails e and e.message.contains("has closed")
    expect delete_budget(admin, id) fails e and e.message.contains("has closed")
  })
}

test "a budget that was already open needs three divisions, and has no wait for an earlier change" {
  play_on_store(before_waits, "Open", (admin, id) => {
    add_two_divisions(id, revision: 2)
    expect close_budget(admin, id) fails e
      and e.message.starts_with("A budget needs at least three")
    member("ann").send(handing_in(id, [500, 300, 200], revision: 2))
    close_budget(admin, id)
    expect admin.send(Server.budgets.one(id)).mine?.is_counted == false
  })
}

// ## Before limits
// Three members have divided each of two budgets, and one of those has closed. The two half-written
// forms are as a browser kept them.

const before_limits = embed "../test/before_limits/"
const new_form: [u8] = embed "../test/before_limits/new_form.json"
const edit_form: [u8] = embed "../test/before_limits/edit_form.json"

test "a budget that closed before limits shows the same plan and working" with test_tabs {
  play_on_store(before_limits, "Closed", (admin, id) => {
    tab = admin.open_tab("/budgets/{id}")
    expect tab.texts(css(".plan .figure")) == ["$556", "$333", "$111"]
    expect tab.texts(css(".summary")) == [
      "The middle amounts come to $900, so they're scaled up to $1,000. Dropping the cents leaves $1 spare, which goes to the largest remainder.",
    ]
    cells = tab.texts(css("tbody td"))
    expect cells[..5] == ["Trips", "$500", "$555.55…", "+$1", "$556"]
    expect cells[5..10] == ["Equipment", "$300", "$333.33…", "–", "$333"]
    expect cells[10..] == ["Parties", "$100", "$111.11…", "–", "$111"]
  })
}

test "the divisions of a budget that was open before limits still count after a new title, or a least of 0"
    with test_tabs {
  play_on_store(before_limits, "Open", (admin, id) => {
    tab = admin.open_tab("/budgets/{id}/edit")
    tab.type("Title", "Spring")
    if each(false, true) {
      tab.click("Set limits for category 1")
      tab.type("Least for category 1", "0")
    }

    expect not tab.has_text(css("form"), "will be set aside")
    tab.click("Save changes")
    close_budget(admin, id)
    shown = admin.send(Server.budgets.one(id))
    expect shown.proposal.title == "Spring" and shown.outcome?.tally.plan == [556, 333, 111]
  })
}

fn open_with_kept_form(tess: TestClient, address: Str, kept: Str) -> BrowserTab {
  tab = tess.open_tab(address)
  tab.store(:unsent, "stet-draft/1144ac1e-f7f9-4af2-b00c-29be7cd9e3f2", kept, is_heard: false)
  tab.reload()
  tab
}

fn expect_kept_form_was_saved(tess: TestClient) {
  saved = copy tess.send(Server.budgets.list())[0].proposal
  expect saved.title == "Spring" and saved.pot == 2500
  expect saved.categories.map(it => it.name) == ["Trips", "Parties", "Coaching"]
  expect saved.limits.is_empty()
}

test "a new budget that was half written before limits comes back, and can be opened"
    with test_tabs {
  play(() => {
    tess = open_season().0
    open_with_kept_form(tess, "/budgets/new", new_form.utf8_lossy()).click("Open the budget")
    expect_kept_form_was_saved(tess)
  })
}

test "a new budget that was half written before limits doesn't get a later budget's"
    with test_tabs {
  play(() => {
    tess = open_limited([at_most(0, 400)]).0
    tab = open_with_kept_form(tess, "/budgets/new", new_form.utf8_lossy())
    tab.click("Continue here")
    tab.click("Open the budget")
    expect_kept_form_was_saved(tess)
  })
}

test "an edit that was half written before limits comes back, and can be saved" with test_tabs {
  play(() => {
    (tess, id) = open_season()
    kept = edit_form.utf8_lossy().replace("BUDGET_ID", id)
    open_with_kept_form(tess, "/budgets/{id}/edit", kept).click("Save changes")
    expect_kept_form_was_saved(tess)
  })
}

// ## Before a change of limits could keep divisions
// The budget got a least of $500 for Trips and a most of $200 for Equipment. That set the admin's
// 900, 0, 100 aside, and three members have handed in since.

const before_keeping = embed "../test/before_keeping/"

test "an earlier release's divisions count as they did, and one that it set aside stays so, even if the limits go" {
  play_on_store(before_keeping, "Open", (admin, id) => {
    if each(false, true) {
      revise(admin, id, it => { it.limits = [] })
    }

    close_budget(admin, id)
    shown = admin.send(Server.budgets.one(id))
    expect shown.division_count == 3 and shown.mine?.is_counted == false
    expect shown.outcome?.tally.plan == [545, 182, 273]
  })
}

test "an earlier release's wait keeps its start" {
  play_on_store(before_keeping, "Open", (admin, id) => {
    end = admin.send(Server.budgets.one(id)).wait_end else panic("there's no wait")
    expect end.round_down(1s) == moment("2027-01-10T13:46:14Z")
  })
}

// ## Figures that a tab kept

fn open_with_kept_figures(owner: TestClient, id: Str, slot: Str, kept: Str) -> BrowserTab {
  tab = owner.open_tab("/budgets/{id}")
  tab.store(:session, "{slot}-{id}", kept, is_heard: false)
  tab.reload()
  tab
}

// The first of these is from before a draft said which revision it was for.
test "an earlier release's draft or withdrawal comes back, and is refused once if it's behind"
    with test_tabs {
  play(() => {
    (tess, id) = open_season()
    revise(tess, id, it => { it.categories[0].name = "Travel" })
    revise(tess, id, it => { it.categories[0].name = "Trips" })
    (slot, kept, is_behind): (Text, Text, Bool) = each(
      ("division", `{"texts":[[11,"500"],[12,"300"],[13,"200"]]}`, false),
      ("division", `{"texts":[[11,"500"],[12,"300"],[13,"200"]],"revision":1}`, true),
      ("withdrawal", `{"receipt":"r","amounts":[[11,500],[12,300],[13,200]],"revision":1}`, true),
      ("withdrawal", `{"receipt":"r","amounts":[[11,500],[12,300],[13,200]],"revision":3}`, false),
    )
    tab = open_with_kept_figures(tess, id, slot, kept)
    expect entered(tab) == ["500", "300", "200"]
    tab.click("Hand in")
    expect saved_amounts(tess, id).is_empty() == is_behind
    if is_behind { tab.click("Hand in") }
    expect saved_amounts(tess, id) == [500, 300, 200]
  })
}
