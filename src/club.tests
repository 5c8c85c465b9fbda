// The people and the budget that the scenes share.
import calls { Edit, ExportCall, Seen }
import server/scenarios { TestClient }
import ../share/proposal { Category, Dollars, Limit, LimitEntry, Pot, Proposal }
import ./budgets
import ./closing { Standing }
import ./divisions
import ./people { invited }
import ./treasury

pub fn treasurer(name: Str = "tess") -> TestClient { invited(name, :treasurer).0 }
pub fn member(name: Str) -> TestClient { invited(name).0 }

pub fn season(pot: Pot = 1000, closes_at: Moment? = none) -> Proposal {
  categories: List<Category> = [
    Category { id: 11, name: "Trips" },
    Category { id: 12, name: "Equipment" },
    Category { id: 13, name: "Parties" },
  ]
  Proposal { title: "2027 season", pot, categories, closes_at }
}

// Categories are given by their position, as in `season`, whose ids start at 11.
pub fn at_least(position: Int, least: Limit) -> LimitEntry {
  LimitEntry { category_id: 11 + position, least }
}

pub fn at_most(position: Int, most: Limit) -> LimitEntry {
  LimitEntry { category_id: 11 + position, most }
}

pub fn between(position: Int, least: Limit, most: Limit) -> LimitEntry {
  LimitEntry { category_id: 11 + position, least, most }
}

pub fn limited(limits: List<LimitEntry>) -> Proposal { Proposal { ..season(), limits } }

// Has Tess, a treasurer, open a budget of $1,000. Returns her and its id.
pub fn open_season(closes_at: Moment? = none) -> (TestClient, Text) {
  tess = treasurer()
  id = tess.send(Server.treasury.open(season(closes_at: closes_at)))
  (tess, id)
}

// The same with these limits, and with other categories and another pot if they're given.
pub fn open_limited(
  limits: List<LimitEntry>,
  names: [Str] = ["Trips", "Equipment", "Parties"],
  pot: Pot = 1000,
) -> (TestClient, Text) {
  tess = treasurer()
  categories = List.filled_by(names.size, i => Category { id: 11 + i, name: names[i] })
  id = tess.send(Server.treasury.open(Proposal { ..season(pot), categories, limits }))
  (tess, id)
}

pub fn revise(tess: TestClient, id: Str, make_edit: fn(edit Proposal)) {
  seen = tess.send(Server.budgets.one(id)).proposal
  var changed = copy seen
  make_edit(edit changed)
  _ = tess.send(Server.treasury.change(id, Edit.of(seen, changed)))
}

pub fn handing_in(id: Str, amounts: List<Dollars>, revision: Int = 1) -> ExportCall<()> {
  Server.divisions.hand_in(id, Seen.of(revision), amounts)
}

// Has two new members hand in these amounts, so that one more division makes enough for a close.
pub fn add_two_divisions(id: Str, amounts: List<Dollars> = [500, 300, 200], revision: Int = 1) {
  for name in ["yan", "zoe"] { member(name).send(handing_in(id, amounts, revision)) }
}

// Withdraws whichever division they have in now.
pub fn withdrawing(owner: TestClient, id: Str) -> ExportCall<()> {
  receipt: Text = owner.send(Server.budgets.one(id)).mine?.receipt else ""
  Server.divisions.withdraw(id, Seen.of(receipt))
}

pub fn standing(reader: TestClient, id: Str) -> Seen<Standing> {
  shown = reader.send(Server.budgets.one(id))
  Seen.of(Standing { id, revision: shown.revision, division_count: shown.division_count })
}

// A close of the budget as they see it now, for a scene that sends it later or reads the reply.
pub fn closing_of(tess: TestClient, id: Str) -> ExportCall<()> {
  Server.closing.close(standing(tess, id))
}

pub fn close_budget(tess: TestClient, id: Str) { tess.send(closing_of(tess, id)) }

pub fn delete_budget(tess: TestClient, id: Str) {
  tess.send(Server.closing.delete(standing(tess, id)))
}
