// The deadline that's suggested when an edit is refused for a wait that it would start itself.
import test_tabs { css }
import time
import server/scenarios { checkpoint, wait }
import ../share/proposal { Proposal }
import ./budgets
import ./club { at_most, handing_in, moment, open_in_zone, revise, three_are_in, wait_until }
import ./main { play }

with scenarios

test "the deadline that a refusal suggests is accepted most of an hour later" with test_tabs {
  set_time_limit(5m)
  play(() => {
    (tess, id) = three_are_in(moment("2027-03-02T09:00:00Z"))
    tab = open_in_zone("UTC", "tess", "/budgets/{id}/edit")
    tab.type("Pot in dollars", "1200")
    wait_until(moment("2027-03-01T09:00:30Z"))
    (before, since) = (tess.send(Server.budgets.one(id)), checkpoint())
    tab.click("Save changes")
    expect tab.has_text(
      css("form"),
      "The 48 hours run from when the edit is saved, so try a deadline of Wednesday, March 3, 2027 at 10:01",
    )

    wait_until(moment("2027-03-01T09:59:00Z"))
    expect tess.send(Server.budgets.one(id)) == before and since.outgoing_calls("MAIL").is_empty()
    tab.type("Deadline (optional)", "2027-03-03T10:01")
    tab.click("Save changes")
    saved = tess.send(Server.budgets.one(id))
    expect saved.proposal.pot == 1200 and saved.proposal.closes_at == moment("2027-03-03T10:01:00Z")
    expect saved.wait_end is some(end) and end.round_down(1s) == moment("2027-03-03T09:59:00Z")

    tab.close()
    wait_until(moment("2027-03-01T12:00:00Z"))
    later = tess.open_tab("/budgets/{id}/edit")
    later.type("Deadline (optional)", "2027-03-03T09:30")
    later.click("Save changes")
    expect later.has_text(css("form"), "can't close until Wednesday, March 3, 2027 at 9:59:01")
    expect not later.has_text(css("form"), "try a deadline")
  })
}

type Change = new_pot | new_name | tighter_limit | only_deadline
type Seconds = Int where 0 <= it < 3600

fn Change.make(self, edit asked: Proposal, deadline: Moment) {
  asked.closes_at = deadline
  match self {
    :new_pot => asked.pot += 200
    :new_name => asked.categories[0].name = "Travel"
    :tighter_limit => asked.limits = [at_most(0, 900)]
    :only_deadline => {}
  }
}

// With `is_waiting`, an earlier edit has set two divisions aside, and Tess has handed hers in
// again.
test "whichever edit is refused for the wait, the time that it names is accepted within the hour" (
  change: Change,
  is_waiting: Bool,
  before_try: Seconds,
  before_retry: Seconds,
) {
  set_time_limit(5m)
  play(() => {
    (tess, id) = three_are_in(Clock.now() + 100h)
    if is_waiting or change is :only_deadline {
      revise(tess, id, it => { it.categories[2].name = "Socials" })
      tess.send(handing_in(id, [500, 300, 200], revision: 2))
    }

    wait(1s * before_try)
    tried_at = Clock.now()
    var named = List<Moment>()
    revise(tess, id, it => change.make(edit it, tried_at + 24h)) catch refusal {
      named = refusal.message.replace(",", "").words().list().filter_map(word => time.parse(word))
    }

    expect named.size == 1
    wait_until(max(Clock.now(), tried_at + 1s * before_retry))
    revise(tess, id, it => change.make(edit it, named[0]))
  })
}

// Each row has a zone, when the edit is tried, and the suggestion as it's shown and as it's typed.
// Sydney's clocks go back from 3:00 to 2:00 on April 4, and New York's skip that hour on March 14.
const local_cases: List<(Text, Text, Text, Text)> = [
  ("Asia/Kathmandu", "2027-03-01T10:00:30Z", "March 3, 2027 at 4:46", "2027-03-03T16:46"),
  ("America/New_York", "2027-03-12T06:00:30Z", "March 14, 2027 at 3:01", "2027-03-14T03:01"),
  ("Australia/Sydney", "2027-04-01T14:00:30Z", "April 4, 2027 at 2:01", "2027-04-04T02:01"),
  ("Australia/Sydney", "2027-04-01T15:00:30Z", "April 4, 2027 at 3:00", "2027-04-04T03:00"),
  ("Australia/Sydney", "2027-04-01T16:00:30Z", "April 4, 2027 at 3:01", "2027-04-04T03:01"),
]

test "the suggestion can be typed in the reader's own time, even when their clocks change"
    with test_tabs {
  set_time_limit(5m)
  play(() => {
    (zone, tried, shown, typed) = local_cases[each(0..local_cases.size)]
    wait_until(moment(tried) - 1m)
    (tess, id) = three_are_in(moment(tried).round_down(1m) + 24h)
    tab = open_in_zone(zone, "tess", "/budgets/{id}/edit")
    tab.type("Pot in dollars", "1200")
    wait_until(moment(tried))
    tab.click("Save changes")
    expect tab.has_text(css("form"), shown)
    wait_until(moment(tried) + 1h - 1s)
    tab.type("Deadline (optional)", typed)
    tab.click("Save changes")
    expect tess.send(Server.budgets.one(id)).proposal.pot == 1200
  })
}
