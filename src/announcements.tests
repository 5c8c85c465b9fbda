import test_tabs
import server/scenarios { checkpoint, kill, start, wait }
import ./account { joined }
import ./club {
  add_two_divisions, at_most, close_budget, divided_alike, handing_in, last_mail_to, mail_counts,
  mail_to_each, member, open_season, revise, season, treasurer, withdrawing,
}
import ./main { play }
import ./treasury

with scenarios

test "members hear when a budget opens, when their division is set aside, and when it closes" {
  play(() => {
    (tess, ann, _, _) = (treasurer(), member("ann"), member("bo"), joined("mal"))
    opening = checkpoint()
    id = tess.send(Server.treasury.open(season()))
    expect last_mail_to("bo", opening).contains("2027 season is open. How would you divide $1,000?")
    expect last_mail_to("ann", opening).contains("https://app.example/budgets/{id}")

    ann.send(handing_in(id, [500, 300, 200]))
    changing = checkpoint()
    revise(tess, id, it => { it.pot = 60 })
    expect last_mail_to("ann", changing).contains("no longer counts")
      and last_mail_to("bo", changing) == ""

    retitling = checkpoint()
    revise(tess, id, it => { it.title = "Spring" })
    expect last_mail_to("ann", retitling) == ""

    ann.send(handing_in(id, [10, 20, 30], revision: 2))
    add_two_divisions(id, [10, 20, 30], revision: 2)
    close_budget(tess, id)
    expect last_mail_to("bo", changing).contains("Spring has closed.")
      and last_mail_to("mal", opening) == ""
  })
}

test "a member whose division is still set aside is mailed again when the wait starts again" {
  play(() => {
    (tess, id) = open_season()
    (bo, _) = (divided_alike(id, 2)[1], member("cy"))
    since = checkpoint()
    revise(tess, id, it => { it.pot = 1200 })
    wait(1m)
    bo.send(withdrawing(bo, id))
    wait(10h)
    revise(tess, id, it => { it.pot = 1300 })

    told: List<Text> = ["$1,200", "$1,300"].map(pot => {
      "2027 season has changed, so your division of it no longer counts.\nThe pot is {pot}.\n\nhttps://app.example/budgets/{id}\n"
    })

    expect mail_to_each(["ann", "bo", "cy"], since) == [told, [told[0]], []]
  })
}

test "members hear when a deadline closes a budget" {
  play(() => {
    ((_, id), ann, since) = (open_season(Clock.now() + 1h), member("ann"), checkpoint())
    ann.send(handing_in(id, [500, 300, 200]))
    add_two_divisions(id)
    wait(1h)
    expect last_mail_to(each("ann", "tess"), since).contains("2027 season has closed.")
  })
}

const everyone: List<Text> = ["admin", "tess", "ann", "bo", "cy"]

test "each treasurer hears once of each lapse, and a reopening is told to those with no division" {
  play(() => {
    (ann, bo, _) = (member("ann"), member("bo"), member("cy"))
    (tess, id) = open_season(Clock.now() + 1h)
    ann.send(handing_in(id, [500, 300, 200]))
    bo.send(handing_in(id, [200, 300, 500]))
    lapsing = checkpoint()
    wait(61m)
    kill()
    start([])
    expect mail_counts(everyone, "2027 season lapsed", lapsing) == [1, 1, 0, 0, 0]
    expect last_mail_to("tess", lapsing).lines() == [
      "2027 season lapsed, because fewer than three divisions counted at its deadline.",
      "Edit it to open it again, or delete it.",
      "",
      "https://app.example/budgets/{id}",
    ]

    reopening = checkpoint()
    revise(tess, id, it => { it.closes_at = Clock.now() + 24h })
    expect mail_counts(everyone, "2027 season", reopening) == [1, 0, 0, 0, 1]
    expect last_mail_to("cy", reopening)
      .contains("2027 season is open. How would you divide $1,000?")
    wait(24h)
    expect mail_counts(everyone, "2027 season lapsed", lapsing) == [2, 2, 0, 0, 0]
  })
}

test "a reopening is told to a member whose division is set aside, before it or by it" {
  play(() => {
    (ann, (tess, id)) = (member("ann"), open_season(Clock.now() + 49h))
    ann.send(handing_in(id, [500, 300, 200]))
    is_before = each(false, true)
    if is_before {
      revise(tess, id, it => { it.pot = 1200 })
    }

    wait(50h)
    since = checkpoint()
    revise(tess, id, it => { (it.pot, it.closes_at) = (1200, none) })
    expect mail_counts(everyone, "is open", since) == [1, 0, 1, 0, 0]
    expect mail_counts(everyone, "no longer counts", since).sum() == if is_before { 0 } else { 1 }
  })
}

test "a reminder goes to those who haven't handed in, at most once an hour" with test_tabs {
  play(() => {
    ((tess, id), ann, _) = (open_season(), member("ann"), member("bo"))
    ann.send(handing_in(id, [500, 300, 200]))
    (tab, since) = (tess.open_tab("/budgets/{id}"), checkpoint())
    tab.click("Remind the others")
    expect tab.is_visible("A reminder is on its way to 2 members.")  // Bo and the admin
    expect last_mail_to("bo", since).contains("is still open") and last_mail_to("ann", since) == ""

    expect ann.send(Server.treasury.remind(id)) fails e and e.kind is :forbidden
    expect tess.send(Server.treasury.remind(id)) fails e and e.message.contains("in the last hour")
    tab.close()
    wait(1h)
    expect tess.send(Server.treasury.remind(id)) == 2
  })
}

test "a reminder that went to nobody doesn't hold up the next" {
  play(() => {
    ((tess, id), admin) = (open_season(), account.signed_in("admin"))
    admin.send(handing_in(id, [500, 300, 200]))
    expect tess.send(Server.treasury.remind(id)) == 0
    _ = member("ann")
    expect tess.send(Server.treasury.remind(id)) == 1
  })
}

// The proofs of secrecy and two_worlds both leave mail out.
test "no mail has a member's amounts in it" {
  play(() => {
    ((tess, id), ann, _, since) = (open_season(), member("ann"), member("bo"), checkpoint())
    revise(tess, id, it => { it.pot = 999_999_999 })
    ann.send(handing_in(id, [123_456_789, 876_543_210, 0], revision: 2))
    _ = tess.send(Server.treasury.remind(id))
    reminder = last_mail_to("bo", since)
    revise(tess, id, it => { it.limits = [at_most(0, 1_000_000_000)] })
    kept = last_mail_to("ann", since)
    revise(tess, id, it => { it.categories[0].name = "Cruises" })
    set_aside = last_mail_to("ann", since)
    ann.send(handing_in(id, [123_456_789, 876_543_210, 0], revision: 4))
    add_two_divisions(id, [123_456_789, 876_543_210, 0], revision: 4)
    close_budget(tess, id)
    closed = last_mail_to("bo", since)

    expect reminder.contains("still open")
      and kept.contains("still counts")
      and set_aside.contains("has changed")
      and closed.contains("has closed")
    all = "{reminder}{kept}{set_aside}{closed}".replace(",", "")
    expect all.contains("999999999")
      and not all.contains("123456789")
      and not all.contains("876543210")
  })
}
