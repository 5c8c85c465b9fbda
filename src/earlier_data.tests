// test/earlier_data is a store that the program saved before it had waits or lapses. Its admin
// closed one budget with only their own division in, and set their division of another aside.
import test_tabs { css }
import server/scenarios { TestClient, anonymous, checkpoint }
import ./account { mailed_code, signed_in }
import ./budgets
import ./club { add_two_divisions, close_budget, delete_budget, handing_in, member, revise }
import ./main { play_with_files }
import ./reset

with scenarios

const first_file: [u8] = embed "../test/earlier_data/state.0"
const second_file: [u8] = embed "../test/earlier_data/state.1"
const end_file: [u8] = embed "../test/earlier_data/state.end"

fn play_on_earlier_data(title: Str, scene: fn(TestClient, Str)) {
  play_on_store([first_file, second_file, end_file], title, scene)
}

// The scene gets the admin, and the id of the budget with this title.
pub fn play_on_store(contents: [[u8]], title: Str, scene: fn(TestClient, Str)) {
  files: [(Str, [u8])] = [
    ("data/state.0", contents[0]),
    ("data/state.1", contents[1]),
    ("data/state.end", contents[2]),
  ]
  play_with_files(files, () => {
    // A scene's quick hashes can't match the real one that's saved.
    since = checkpoint()
    anonymous().send(Server.reset.send_link("admin@example.com"))
    anonymous().send(Server.reset.set_password(mailed_code("admin", since), "a-password"))

    admin = signed_in("admin")
    all = admin.send(Server.budgets.list())
    scene(admin, (all.first_where(it => it.proposal.title == title) else panic("not listed")).id)
  })
}

test "a budget that closed with one division keeps its result, and can't be edited or deleted"
    with test_tabs {
  play_on_earlier_data("Closed with one", (admin, id) => {
    expect admin.open_tab("/budgets/{id}").texts(css(".plan .figure")) == ["$500", "$300", "$200"]
    expect revise(admin, id, it => { it.pot = 5 }) fails e and e.message.contains("has closed")
    expect delete_budget(admin, id) fails e and e.message.contains("has closed")
  })
}

test "a budget that was already open needs three divisions, and has no wait for an earlier change" {
  play_on_earlier_data("Open", (admin, id) => {
    add_two_divisions(id, revision: 2)
    expect close_budget(admin, id) fails e
      and e.message.starts_with("A budget needs at least three")
    member("ann").send(handing_in(id, [500, 300, 200], revision: 2))
    close_budget(admin, id)
    expect admin.send(Server.budgets.one(id)).mine?.is_counted == false
  })
}
