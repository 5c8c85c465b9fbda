// What someone who's waiting to be let in can make the server keep.
import calls { Edit, Seen }
import tasks
import test_tabs { css }
import server/scenarios { TestClient, kill, served_routes, start, stored_rows, wait }
import ./account { UserName, joined, signed_in }
import ./budgets
import ./club { handing_in, open_season }
import ./divisions
import ./main { play }
import ./people { id_of }
import ./reset

with scenarios

fn name_of(person: TestClient) -> UserName { person.send(Server.account.me()).name }

fn rename(person: TestClient, name: UserName) {
  _ = person.send(Server.account.rename(Edit.of(name_of(person), name)))
}

test "a newcomer may change their name five times, and no more until they're let in" {
  play(() => {
    (mal, admin) = (joined("mal"), signed_in("admin"))
    for i in 1..=5 { rename(mal, "Mal {i}") }
    if each(false, true) {
      kill()
      start([])
    }

    expect rename(mal, "Mal 6") fails e and e.message.contains("five times")
    expect name_of(mal) == "Mal 5"
    admin.send(Server.people.let_in(id_of(admin, "mal")))
    for i in 6..=12 { rename(mal, "Mal {i}") }
    expect name_of(mal) == "Mal 12"
  })
}

test "of two renames that race to be the fifth, just one is accepted" {
  play(() => {
    mal = joined("mal")
    for i in 1..=4 { rename(mal, "Mal {i}") }
    simulate(only: [], () => {
      _ = tasks.map_index(2, i => {
        mal.post_call(Server.account.rename(Edit.of("Mal {4 + i}", "Mal {5 + i}")))
      })
    })

    expect name_of(mal) == "Mal 5"
  })
}

test "a rename that's sent twice counts once, and the page says why the sixth is refused"
    with test_tabs {
  play(() => {
    tab = joined("mal").open_tab("/account")
    is_lost = each(false, true)
    for i in 1..=6 {
      tab.type("Your name", "Mal {i}")
      tab.set_network(if is_lost { :lost_reply(1) } else { :repeat(5s) }, only: "rename")
      tab.click("Change name")
      wait(45s)
      expect tab.has_text(css(".account-link"), "Mal {min(i, 5)}")
      expect tab.count(css(".form-error")) == if i == 6 { 1 } else { 0 }
    }

    expect tab.has_text(css(".form-error"), "can't again until a treasurer lets you in.")
  })
}

test "a newcomer can't reach a division's route by spelling it another way" {
  play(() => {
    (call, mal) = (handing_in("any", [1, 2]), joined("mal"))
    path = each(
      "/_calls/%64ivisions/hand_in",
      "/_calls//divisions/hand_in",
      "//_calls/divisions/hand_in",
      "/_calls/Divisions/hand_in",
      "/_calls/account/../divisions/hand_in",
    )
    row_count = stored_rows().size
    _ = mal.with_header("idempotency-key", "a-key-of-its-own").post(path, call.body)
    expect stored_rows().size == row_count
  })
}

// The arguments that would get Mal furthest on a route.
fn arguments_for(path: Str, mal: TestClient, id: Str, new_name: UserName) -> Text {
  (email, password) = ("mal@example.com", "a-password")
  match path {
    "/_calls/account/rename" => Server.account.rename(Edit.of(name_of(mal), new_name)).body
    "/_calls/account/change_password" => Server.account.change_password(password, password).body
    "/_calls/account/join" => Server.account.join(new_name, email, password, none).body
    "/_calls/account/sign_in" => Server.account.sign_in(email, password).body
    "/_calls/reset/send_link" => Server.reset.send_link(email).body
    "/_calls/reset/set_password" => Server.reset.set_password(new_name, password).body
    "/_calls/budgets/one" => Server.budgets.one(id).body
    "/_calls/divisions/hand_in" => handing_in(id, [500, 300, 200]).body
    "/_calls/divisions/withdraw" => Server.divisions.withdraw(id, Seen.of("")).body
    else => `{}`
  }
}

// A page cancels a call that goes unanswered, and the server remembers that without running it.
type Flood = same_call | new_names | cancellations

// This finds each route by itself. The first calls use up what has a fixed limit, such as the 20
// sessions that an account may have.
test "no route lets a newcomer keep adding to what the server holds" {
  set_time_limit(5m)
  flood = each(Flood.same_call, Flood.new_names, Flood.cancellations)
  play(() => {
    (id, _) = (open_season().1, joined("mal"))
    var growing = List<Text>()
    for route, (method, path) in served_routes() {
      if method == "GET" { continue }
      var mal = signed_in("mal"), row_count = 0
      for i in 0..25 {
        if i == 22 {
          wait(10s)
          row_count = stored_rows().size
        }

        sent = arguments_for(path, mal, id, if flood is :new_names { "Mal {i}" } else { "mal" })
        body = if flood is :cancellations { "\{\"stet-cancel\":{sent}\}" } else { sent }
        reply = mal.with_header("idempotency-key", "a-key-of-its-own-{route}-{i}").post(path, body)
        if reply.status() == 422 and flood is not :cancellations {
          panic("add {path} to arguments_for")
        }

        if reply.status() == 200 and path.ends_with("change_password") {
          mal = mal.with_login(reply)
        }
      }

      wait(10s)
      if stored_rows().size > row_count { growing.push(path) }
    }

    expect growing == []
  })
}
