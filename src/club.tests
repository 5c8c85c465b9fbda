// The helpers that the scenes share. Those for accounts are in account.tests and people.tests.
import calls { Edit, ExportCall, Seen }
import test_tabs { BrowserTab, open_blank_tab }
import time
import server/scenarios { Checkpoint, TestClient, wait }
import ../share/proposal { Category, Dollars, Limit, LimitEntry, Pot, Proposal }
import ./account { sign_in_by_form }
import ./budgets
import ./closing { Standing }
import ./divisions
import ./people { invited }
import ./treasury

// ## People

pub fn treasurer(name: Str = "tess") -> TestClient { invited(name, :treasurer).0 }
pub fn member(name: Str) -> TestClient { invited(name).0 }

// Has the first few of Ann, Bo, Cy and Di join.
pub fn members(count: Size) -> List<TestClient> {
  ["ann", "bo", "cy", "di"][..count].map(name => member(name))
}

// ## Budgets

pub fn season(pot: Pot = 1000, closes_at: Moment? = none) -> Proposal {
  categories: List<Category> = [
    Category { id: 11, name: "Trips" },
    Category { id: 12, name: "Equipment" },
    Category { id: 13, name: "Parties" },
  ]
  Proposal { title: "2027 season", pot, categories, closes_at }
}

// Categories are given by their position, as in `season`, whose ids start at 11.
pub fn at_least(position: Int, least: Limit) -> LimitEntry {
  LimitEntry { category_id: 11 + position, least }
}

pub fn at_most(position: Int, most: Limit) -> LimitEntry {
  LimitEntry { category_id: 11 + position, most }
}

pub fn between(position: Int, least: Limit, most: Limit) -> LimitEntry {
  LimitEntry { category_id: 11 + position, least, most }
}

pub fn limited(limits: List<LimitEntry>) -> Proposal { Proposal { ..season(), limits } }

// Has Tess, a treasurer, open a budget of $1,000. Returns her and its id.
pub fn open_season(closes_at: Moment? = none) -> (TestClient, Text) {
  tess = treasurer()
  id = tess.send(Server.treasury.open(season(closes_at: closes_at)))
  (tess, id)
}

// The same with these limits, and with other categories and another pot if they're given.
pub fn open_limited(
  limits: List<LimitEntry>,
  names: [Str] = ["Trips", "Equipment", "Parties"],
  pot: Pot = 1000,
) -> (TestClient, Text) {
  tess = treasurer()
  categories = List.filled_by(names.size, i => Category { id: 11 + i, name: names[i] })
  id = tess.send(Server.treasury.open(Proposal { ..season(pot), categories, limits }))
  (tess, id)
}

pub fn revise(tess: TestClient, id: Str, make_edit: fn(edit Proposal)) {
  seen = tess.send(Server.budgets.one(id)).proposal
  var changed = copy seen
  make_edit(edit changed)
  _ = tess.send(Server.treasury.change(id, Edit.of(seen, changed)))
}

// ## Divisions

pub fn handing_in(id: Str, amounts: List<Dollars>, revision: Int = 1) -> ExportCall<()> {
  Server.divisions.hand_in(id, Seen.of(revision), amounts)
}

// Has Ann, Bo and so on join, and each hand in one of these. Returns them.
pub fn divided(id: Str, divisions: List<List<Dollars>>) -> List<TestClient> {
  voters = members(divisions.size)
  for i, amounts in divisions { voters[i].send(handing_in(id, amounts)) }
  voters
}

// The same, with each of them giving 500, 300, 200.
pub fn divided_alike(id: Str, count: Size) -> List<TestClient> {
  divided(id, List.filled_by(count, _ => [500, 300, 200]))
}

// Has two new members hand in these amounts, so that one more division makes enough for a close.
pub fn add_two_divisions(id: Str, amounts: List<Dollars> = [500, 300, 200], revision: Int = 1) {
  for name in ["yan", "zoe"] { member(name).send(handing_in(id, amounts, revision)) }
}

// Opens a budget that Tess and two others have divided as 500, 300, 200. Returns her and its id.
pub fn three_are_in(closes_at: Moment? = none) -> (TestClient, Text) {
  (tess, id) = open_season(closes_at)
  tess.send(handing_in(id, [500, 300, 200]))
  add_two_divisions(id)
  (tess, id)
}

// These are empty if they have no division in.
pub fn saved_amounts(owner: TestClient, id: Str) -> List<Dollars> {
  owner.send(Server.budgets.one(id)).mine?.amounts else []
}

// Withdraws whichever division they have in now.
pub fn withdrawing(owner: TestClient, id: Str) -> ExportCall<()> {
  receipt: Text = owner.send(Server.budgets.one(id)).mine?.receipt else ""
  Server.divisions.withdraw(id, Seen.of(receipt))
}

// ## Closing

pub fn standing(reader: TestClient, id: Str) -> Seen<Standing> {
  shown = reader.send(Server.budgets.one(id))
  Seen.of(Standing { id, revision: shown.revision, division_count: shown.division_count })
}

// A close of the budget as they see it now, for a scene that sends it later or reads the reply.
pub fn closing_of(tess: TestClient, id: Str) -> ExportCall<()> {
  Server.closing.close(standing(tess, id))
}

pub fn close_budget(tess: TestClient, id: Str) { tess.send(closing_of(tess, id)) }

pub fn delete_budget(tess: TestClient, id: Str) {
  tess.send(Server.closing.delete(standing(tess, id)))
}

// ## Mail

// Waits for queued mail to go out, and returns the text of each that they've had since the
// checkpoint.
pub fn mail_to_each(names: [Text], since: Checkpoint) -> List<List<Text>> {
  wait(30s)
  names.map(name => since.outgoing_calls("MAIL {name}@example.com").map(mail => mail.body))
}

pub fn mail_to(name: Str, since: Checkpoint) -> List<Text> { mail_to_each([name], since)[0] }

// This is "" if they've had none.
pub fn last_mail_to(name: Str, since: Checkpoint) -> Text { mail_to(name, since).last() else "" }

// How many mails with these words each of them has had.
pub fn mail_counts(names: [Text], words: Str, since: Checkpoint) -> List<Int> {
  mail_to_each(names, since).map(mails => Int(mails.count(mail => mail.contains(words))))
}

// ## Time

pub fn moment(text: Str) -> Moment { time.parse(text) else panic("that's a time") }

pub fn wait_until(then: Moment) { wait(then - Clock.now()) }

// ## The page

// Signs them in at this address, on a device that's in this time zone.
pub fn open_in_zone(zone: Str, name: Str, address: Str) -> BrowserTab {
  tab = open_blank_tab()
  tab.set_time_zone(zone)
  tab.visit(address)
  sign_in_by_form(tab, name, "a-password")
  tab
}

const amount_fields: List<Text> = ["Trips in dollars", "Equipment in dollars", "Parties in dollars"]

pub fn enter(tab: BrowserTab, amounts: [Str]) {
  for i, amount in amounts { tab.type(amount_fields[i], amount) }
}

pub fn entered(tab: BrowserTab) -> List<Text> { amount_fields.map(field => tab.value(field)) }
