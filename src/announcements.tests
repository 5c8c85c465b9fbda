import test_tabs
import server/scenarios { Checkpoint, checkpoint, last_as_reply, wait }
import ./account { joined }
import ./closing
import ./club {
  add_two_divisions, handing_in, member, open_season, revise, season, standing, treasurer,
}
import ./main { play }
import ./treasury

with scenarios

// The last mail to them since the checkpoint, or "" if there has been none.
fn mail_to(name: Str, since: Checkpoint) -> Text {
  wait(30s)
  sent = since.outgoing_calls("MAIL {name}@example.com")
  if sent.is_empty() { "" } else { last_as_reply(sent).body }
}

test "members hear when a budget opens, when their division is set aside, and when it closes" {
  play(() => {
    (tess, ann, _, _) = (treasurer(), member("ann"), member("bo"), joined("mal"))
    opening = checkpoint()
    id = tess.send(Server.treasury.open(season()))
    expect mail_to("bo", opening).contains("2027 season is open. How would you divide $1,000?")
    expect mail_to("ann", opening).contains("https://app.example/budgets/{id}")

    ann.send(handing_in(id, [500, 300, 200]))
    changing = checkpoint()
    revise(tess, id, it => { it.pot = 60 })
    expect mail_to("ann", changing).contains("no longer counts") and mail_to("bo", changing) == ""

    retitling = checkpoint()
    revise(tess, id, it => { it.title = "Spring" })
    expect mail_to("ann", retitling) == ""

    ann.send(handing_in(id, [10, 20, 30], revision: 2))
    add_two_divisions(id, [10, 20, 30], revision: 2)
    tess.send(Server.closing.close(standing(tess, id)))
    expect mail_to("bo", changing).contains("Spring has closed.") and mail_to("mal", opening) == ""
  })
}

test "members hear when a deadline closes a budget" {
  play(() => {
    ((_, id), ann, since) = (open_season(Clock.now() + 1h), member("ann"), checkpoint())
    ann.send(handing_in(id, [500, 300, 200]))
    add_two_divisions(id)
    wait(1h)
    expect mail_to(each("ann", "tess"), since).contains("2027 season has closed.")
  })
}

test "a reminder goes to those who haven't handed in, at most once an hour" with test_tabs {
  play(() => {
    ((tess, id), ann, _) = (open_season(), member("ann"), member("bo"))
    ann.send(handing_in(id, [500, 300, 200]))
    (tab, since) = (tess.open_tab("/budgets/{id}"), checkpoint())
    tab.click("Remind the others")
    expect tab.is_visible("A reminder is on its way to 2 members.")  // Bo and the admin
    expect mail_to("bo", since).contains("is still open") and mail_to("ann", since) == ""

    expect ann.send(Server.treasury.remind(id)) fails e and e.kind is :forbidden
    expect tess.send(Server.treasury.remind(id)) fails e and e.message.contains("in the last hour")
    tab.close()
    wait(1h)
    expect tess.send(Server.treasury.remind(id)) == 2
  })
}

test "a reminder that went to nobody doesn't hold up the next" {
  play(() => {
    ((tess, id), admin) = (open_season(), account.signed_in("admin"))
    admin.send(handing_in(id, [500, 300, 200]))
    expect tess.send(Server.treasury.remind(id)) == 0
    _ = member("ann")
    expect tess.send(Server.treasury.remind(id)) == 1
  })
}

// The proofs of secrecy and two_worlds both leave mail out.
test "no mail has a member's amounts in it" {
  play(() => {
    ((tess, id), ann, _, since) = (open_season(), member("ann"), member("bo"), checkpoint())
    revise(tess, id, it => { it.pot = 999_999_999 })
    ann.send(handing_in(id, [123_456_789, 876_543_210, 0], revision: 2))
    _ = tess.send(Server.treasury.remind(id))
    reminder = mail_to("bo", since)
    revise(tess, id, it => { it.categories[0].name = "Cruises" })
    set_aside = mail_to("ann", since)
    ann.send(handing_in(id, [123_456_789, 876_543_210, 0], revision: 3))
    add_two_divisions(id, [123_456_789, 876_543_210, 0], revision: 3)
    tess.send(Server.closing.close(standing(tess, id)))
    closed = mail_to("bo", since)

    expect reminder.contains("still open")
      and set_aside.contains("has changed")
      and closed.contains("has closed")
    all = "{reminder}{set_aside}{closed}".replace(",", "")
    expect all.contains("999999999")
      and not all.contains("123456789")
      and not all.contains("876543210")
  })
}
