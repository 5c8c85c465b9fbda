// What someone who's waiting to be let in can make the server keep.
import calls { Edit }
import server/scenarios { TestClient, kill, start }
import ./account { UserName, joined, signed_in }
import ./main { play }
import ./people { id_of }

with scenarios

fn name_of(person: TestClient) -> UserName { person.send(Server.account.me()).name }

fn rename(person: TestClient, name: UserName) {
  _ = person.send(Server.account.rename(Edit.of(name_of(person), name)))
}

test "a newcomer may change their name five times, and no more until they're let in" {
  play(() => {
    (mal, admin) = (joined("mal"), signed_in("admin"))
    for i in 1..=5 { rename(mal, "Mal {i}") }
    if each(false, true) {
      kill()
      start([])
    }

    expect rename(mal, "Mal 6") fails e and e.message.contains("five times")
    expect name_of(mal) == "Mal 5"
    admin.send(Server.people.let_in(id_of(admin, "mal")))
    for i in 6..=12 { rename(mal, "Mal {i}") }
    expect name_of(mal) == "Mal 12"
  })
}
