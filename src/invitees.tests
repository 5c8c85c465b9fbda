// Someone who has been invited, and hasn't yet accepted.
import test_tabs { css }
import server/scenarios { TestClient, anonymous, checkpoint, set_peer, wait }
import ./account { mailed_code, signed_in }
import ./club {
  add_two_divisions, at_most, close_budget, handing_in, mail_to, member, members, open_season,
  revise, season,
}
import ./main { play }
import ./people { invited }
import ./reset
import ./roles { Role }
import ./treasury
import ./budgets

with scenarios

// Invites Ivy, and returns the code that she's mailed.
fn invite_ivy(role: Role) -> Text {
  since = checkpoint()
  signed_in("admin").send(Server.people.invite("ivy", "ivy@example.com", role))
  mailed_code("ivy", since)
}

fn accept(code: Str) {
  anonymous().send(Server.reset.set_password(code, "a-password"))
}

test "an invitee is in the turnout, but gets no reminder or other mail, even ten days on"
    with test_tabs {
  play(() => {
    (admin, voters) = (signed_in("admin"), members(3))
    _ = invite_ivy(:member)
    since = checkpoint()
    id = admin.send(Server.treasury.open(season()))
    expect mail_to("ivy", since).is_empty()
    for voter in voters + [copy admin] { voter.send(handing_in(id, [500, 300, 200])) }

    (tab, reminding) = (admin.open_tab("/budgets/{id}"), checkpoint())
    expect tab.is_visible("4 of 5 handed in")
    expect tab.texts(css(".voters span"))[..2] == ["ivy", "Invited"]
    tab.click("Remind the others")
    expect tab.is_visible("There's nobody to remind.")
    expect not tab.is_visible("Everyone else has handed in.")
    tab.close()
    wait(30s)
    expect reminding.outgoing_calls("MAIL").is_empty()

    close_budget(admin, id)
    wait(240h)
    _ = signed_in("admin").send(Server.treasury.open(season()))
    expect mail_to("ivy", since).is_empty() and mail_to("ann", since).size == 3
  })
}

test "someone who accepts late is mailed from then on, but not what they missed" with test_tabs {
  play(() => {
    (admin, ann, code) = (signed_in("admin"), member("ann"), invite_ivy(:treasurer))
    since = checkpoint()
    _ = admin.send(Server.treasury.open(season(closes_at: Clock.now() + 1h)))
    wait(61m)
    expect since.outgoing_calls("MAIL").count(mail => mail.body.contains("lapsed")) == 1
    expect mail_to("admin", since).size == 1
    id = admin.send(Server.treasury.open(season()))
    accept(code)
    expect mail_to("ivy", since).is_empty()

    ann.send(handing_in(id, [500, 300, 200]))
    add_two_divisions(id)
    tab = admin.open_tab("/budgets/{id}")
    expect tab.texts(css(".voters span"))[..4] == ["Admin", "Not yet", "ivy", "Not yet"]
    tab.click("Remind the others")
    expect tab.is_visible("A reminder is on its way to 1 member.")
    wait(30s)
    close_budget(admin, id)
    expect mail_to("ivy", since).map(mail => Text(mail.lines()[0])) == [
      "2027 season is still open. How would you divide $1,000?",
      "2027 season has closed. See how the club divided $1,000.",
    ]
  })
}

test "a reminder only says that everyone else has handed in if no invitee is left" with test_tabs {
  play(() => {
    (admin, ann) = (signed_in("admin"), member("ann"))
    id = admin.send(Server.treasury.open(season()))
    ann.send(handing_in(id, [500, 300, 200]))
    tab = admin.open_tab("/budgets/{id}")
    has_invitee = each(false, true)
    if has_invitee { _ = invite_ivy(:member) }
    tab.click("Remind the others")
    expect tab.is_visible("There's nobody to remind.") == has_invitee
    expect tab.is_visible("Everyone else has handed in.") != has_invitee
  })
}

test "a withdrawn invitation leaves the turnout, ends its link and frees its address"
    with test_tabs {
  play(() => {
    ((tess, id), code) = (open_season(), invite_ivy(:member))
    tab = tess.open_tab("/budgets/{id}")
    expect tab.texts(css(".voters span"))
      == ["Admin", "Not yet", "tess", "Not yet", "ivy", "Invited"]
    tab.click("People")
    tab.click("Change ivy@example.com")
    tab.click("Withdraw the invitation")
    tab.back()
    expect tab.texts(css(".voters span")) == ["Admin", "Not yet", "tess", "Not yet"]
    expect accept(code) fails e and e.message == "This link has been used or has expired."

    accept(invite_ivy(:member))
    expect signed_in("ivy").send(Server.budgets.one(id)).mine is none
  })
}

// In this order, these bring every kind of mail.
type Event = opening | reminder | lapse | reopening | looser_limit | new_pot | close

// `voters` hand in just before the edits, so that those have someone to tell.
fn bring_about(event: Event, admin: TestClient, edit id: Text, voters: [TestClient]) {
  match event {
    :opening => id = admin.send(Server.treasury.open(season(closes_at: Clock.now() + 1h)))
    :reminder => _ = admin.send(Server.treasury.remind(id))
    :lapse => wait(1h)
    :reopening => revise(admin, id, it => { it.closes_at = none })
    :looser_limit | :new_pot => {
      for voter in voters { voter.send(handing_in(id, [500, 300, 200])) }
      revise(admin, id, it => if event is :new_pot {
        it.pot = 60
      } else {
        it.limits = [at_most(0, 5000)]
      })
    }
    :close => {
      for voter in voters + [copy admin] { voter.send(handing_in(id, [10, 20, 30], revision: 3)) }
      add_two_divisions(id, [10, 20, 30], revision: 3)
      close_budget(admin, id)
    }
  }

  wait(30s)
}

// Bo has the same role as Ivy, and accepted long ago. The last choice is that she never does.
test "whatever their role, an invitee gets no mail until they accept, and then what others get" {
  set_time_limit(5m)
  play(() => {
    role = each(Role.member, Role.treasurer, Role.admin)
    accepts_before = each(0..=Event.all.size)
    (admin, bo, code) = (signed_in("admin"), invited("bo", role).0, invite_ivy(role))
    var id = "", voters: List<TestClient> = [bo]
    for i, event in Event.all {
      if i == accepts_before {
        accept(code)
        voters.push(signed_in("ivy"))
      }

      since = checkpoint()
      bring_about(event, admin, edit id, voters)
      to_bo = mail_to("bo", since)
      expect to_bo.size == if event is :lapse and role is :member { 0 } else { 1 }
      expect mail_to("ivy", since) == if i < accepts_before { [] } else { to_bo }
    }
  })
}

test "mail that the relay held up doesn't reach someone who has accepted since" {
  play(() => {
    (admin, _, code) = (signed_in("admin"), member("ann"), invite_ivy(:member))
    since = checkpoint()
    set_peer("smtp", :down)
    _ = admin.send(Server.treasury.open(season()))
    wait(30s)
    accept(code)
    set_peer("smtp", :ok)
    wait(20m)
    expect mail_to("ann", since).size == 1 and mail_to("ivy", since).is_empty()
  })
}
