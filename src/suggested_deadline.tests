// The deadline that's suggested when an edit is refused for a wait that it would start itself.
import test_tabs { BrowserTab, css, open_blank_tab }
import time
import server/scenarios { TestClient, checkpoint, wait }
import ./account { sign_in_by_form }
import ./budgets
import ./club { add_two_divisions, handing_in, open_season }
import ./main { play }

with scenarios

fn moment(text: Str) -> Moment { time.parse(text) else panic("that's a time") }

fn wait_until(then: Moment) { wait(then - Clock.now()) }

// Returns Tess and the id of a budget that has three divisions in.
fn divided(closes_at: Moment) -> (TestClient, Text) {
  (tess, id) = open_season(closes_at)
  tess.send(handing_in(id, [500, 300, 200]))
  add_two_divisions(id)
  (tess, id)
}

fn edit_form(id: Str, zone: Str) -> BrowserTab {
  tab = open_blank_tab()
  tab.set_time_zone(zone)
  tab.visit("/budgets/{id}/edit")
  sign_in_by_form(tab, "tess", "a-password")
  tab
}

test "the deadline that a refusal suggests is accepted most of an hour later" with test_tabs {
  play(() => {
    (tess, id) = divided(moment("2027-03-02T09:00:00Z"))
    tab = edit_form(id, "UTC")
    tab.type("Pot in dollars", "1200")
    wait_until(moment("2027-03-01T09:00:30Z"))
    (before, since) = (tess.send(Server.budgets.one(id)), checkpoint())
    tab.click("Save changes")
    expect tab.has_text(
      css("form"),
      "The 48 hours run from when the edit is saved, so try a deadline of Wednesday, March 3, 2027 at 10:01",
    )

    wait_until(moment("2027-03-01T09:59:00Z"))
    expect tess.send(Server.budgets.one(id)) == before and since.outgoing_calls("MAIL").is_empty()
    tab.type("Deadline (optional)", "2027-03-03T10:01")
    tab.click("Save changes")
    saved = tess.send(Server.budgets.one(id))
    expect saved.proposal.pot == 1200 and saved.proposal.closes_at == moment("2027-03-03T10:01:00Z")
    expect saved.wait_end is some(end) and end.round_down(1s) == moment("2027-03-03T09:59:00Z")

    wait_until(moment("2027-03-01T12:00:00Z"))
    tab.click("Edit budget")
    tab.type("Deadline (optional)", "2027-03-03T09:30")
    tab.click("Save changes")
    expect tab.has_text(css("form"), "can't close until Wednesday, March 3, 2027 at 9:59:01")
    expect not tab.has_text(css("form"), "try a deadline")
  })
}
