import test_tabs { css, open_tab }
import server/scenarios { TestClient, anonymous, becomes_true, checkpoint, wait }
import ./account { joined, mailed_code, signed_in }
import ./main { play }
import ./people
import ./reset
import ./roles { Role }

// Returns someone whom the admin has invited, and their account's id.
pub fn invited(name: Str, role: Role = :member) -> (TestClient, Text) {
  (admin, since) = (signed_in("admin"), checkpoint())
  admin.send(Server.people.invite(name, "{name}@example.com", role))
  anonymous().send(Server.reset.set_password(mailed_code(name, since), "a-password"))
  (signed_in(name), id_of(admin, name))
}

pub fn id_of(staff: TestClient, name: Str) -> Text {
  everyone = staff.send(Server.people.list())
  copy (everyone.first_where(it => it.email == "{name}@example.com") else panic("not listed")).id
}

test "an admin invites someone as treasurer, demotes them, and disables them"
    with scenarios, test_tabs {
  play(() => {
    (office, since) = (signed_in("admin").open_tab("/account"), checkpoint())
    office.click("People")
    office.type("Their name", "ann")
    office.type("Their email", "ann@example.com")
    office.type("Their role", "treasurer")
    office.click("Invite")
    anonymous().send(Server.reset.set_password(mailed_code("ann", since), "a-password"))

    ann = signed_in("ann")
    expect ann.send(Server.people.list()).size == 2
    office.click("Change ann@example.com")
    office.click("Make member")
    expect ann.send(Server.people.list()) fails e and e.kind is :forbidden
    office.click("Change ann@example.com")
    office.click("Disable")
    expect ann.send(Server.people.list()) fails e and e.kind is :signed_out
  })
}

test "a treasurer can't give a role, or change their equals or an admin" with scenarios {
  play(() => {
    ((ann, _), _) = (invited("ann", :treasurer), invited("bo", :treasurer))
    inviting = Server.people.invite("cy", "cy@example.com", :treasurer)
    expect ann.send(inviting) fails e and e.kind is :forbidden
    for person in ann.send(Server.people.list()) {
      expect ann.send(Server.people.set_disabled(person.id, true)) fails e and e.kind is :forbidden
    }
  })
}

test "an admin can disable another, even the first, but not themselves" with scenarios {
  play(() => {
    ((ann, ann_id), first) = (invited("ann", :admin), signed_in("admin"))
    ann.send(Server.people.set_disabled(id_of(ann, "admin"), true))
    expect first.send(Server.people.list()) fails e and e.kind is :signed_out
    expect ann.send(Server.people.set_disabled(ann_id, true)) fails e and e.kind is :forbidden
  })
}

test "a newcomer sees nothing of the club until a treasurer lets them in"
    with scenarios, test_tabs {
  play(() => {
    ((tess, _), (ann, _), bo) = (invited("tess", :treasurer), invited("ann"), joined("bo"))
    tab = bo.open_tab("/")
    expect tab.is_visible("You're almost in") and tab.is_visible("Sign out")
    for caller in [copy bo, ann] {
      expect caller.send(Server.people.let_in(id_of(tess, "bo"))) fails e and e.kind is :forbidden
    }

    tess.open_tab("/people").click("Let in bo@example.com")
    expect becomes_true(1m, () => tab.is_visible("No budgets yet"))
  })
}

test "letting in someone who has since been made a treasurer doesn't demote them" with scenarios {
  play(() => {
    (tess, id) = invited("tess", :treasurer)
    signed_in("admin").send(Server.people.let_in(id))
    expect tess.send(Server.account.me()).is_treasurer
  })
}

test "turning away someone who has since been let in doesn't shut them out"
    with scenarios, test_tabs {
  play(() => {
    ((tess, _), admin, bo) = (invited("tess", :treasurer), signed_in("admin"), joined("bo"))
    tab = tess.open_tab("/people")
    tab.set_network(:late_request(5s))
    tab.click("Turn away bo@example.com")
    admin.send(Server.people.let_in(id_of(admin, "bo")))
    wait(20s)
    expect bo.open_tab("/").is_visible("No budgets yet")
    expect tab.has_text(css("body"), "They've been let in since.")
  })
}

test "of two decisions about a newcomer, the one that arrives first stands"
    with scenarios, test_tabs {
  play(() => {
    ((tess, _), admin, _) = (invited("tess", :treasurer), signed_in("admin"), joined("bo"))
    (quick, slow) = (tess.open_tab("/people"), admin.open_tab("/people"))
    first = each("Turn away", "Let in")
    second = each("Turn away", "Let in")
    slow.set_network(:late_request(5s))
    slow.click("{second} bo@example.com")
    quick.click("{first} bo@example.com")
    wait(20s)

    everyone = admin.send(Server.people.list())
    bo = everyone.first_where(it => it.name == "bo") else panic("not listed")
    expect (bo.role, bo.is_disabled)
      == if first == "Let in" { (Role.member, false) } else { (Role.waiting, true) }
  })
}
