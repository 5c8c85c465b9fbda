// The result of a budget that has limits.
import csv
import test_tabs { BrowserTab, css }
import server/scenarios
import ../share/proposal { Dollars, LimitEntry, Pot }
import ./club {
  at_least, at_most, between, close_budget, divided_alike, handing_in, member, open_limited,
}
import ./main { play }

with scenarios, test_tabs

const letters: [Str] = ["A", "B", "C", "D", "E"]

// Closes a budget with these divisions, and opens its result.
fn result_of(
  entries: List<LimitEntry>,
  divisions: List<List<Dollars>>,
  names: [Str] = letters,
) -> BrowserTab {
  (tess, id) =
    open_limited(entries, names: names[..divisions[0].size], pot: Pot(divisions[0].sum()))
  for i, amounts in divisions { member("member{i}").send(handing_in(id, amounts)) }
  close_budget(tess, id)
  tess.open_tab("/budgets/{id}")
}

fn plan(tab: BrowserTab) -> Text { tab.texts(css(".plan .figure")).join(" ") }
fn summary(tab: BrowserTab) -> Text { tab.texts(css(".summary"))[0] }

// One of the working's five columns.
fn column(tab: BrowserTab, position: Int) -> List<Text> {
  tab.texts(css("tbody td")).chunks(5).map(row => row[position])
}

test "fixed costs are paid in full, and the chart, the working and the download show them" {
  play(() => {
    tab = result_of(
      [between(3, 3000, 3000), between(5, 600, 600)],
      [
        [5000, 1000, 1000, 3000, 1400, 600],
        [1000, 6000, 1400, 3000, 0, 600],
        [4000, 4400, 0, 3000, 0, 600],
        [4400, 0, 4000, 3000, 0, 600],
        [0, 4000, 3000, 3000, 1400, 600],
      ],
      names: ["Trips", "Equipment", "Parties", "Hall rent", "Junior coaching", "Insurance"],
    )
    expect plan(tab) == "$3,575 $3,574 $1,251 $3,000 $0 $600"
    expect tab.texts(css(".limits")) == ["Fixed at $3,000", "Fixed at $600"]
    expect tab.attribute(css("[aria-label='Hall rent'] .tick"), "style")
      == "inset-inline-start: 50%;"
    expect summary(tab)
      == "Hall rent and Insurance are held at their limits, which come to $3,600. The others share the remaining $8,400. Their middle amounts come to $9,400, so they're scaled down to $8,400. Dropping the cents leaves $1 spare, which goes to the largest remainder."
    expect column(tab, 0)[2..] == [
      "Parties",
      "Hall rent Held at its fixed cost",
      "Junior coaching",
      "Insurance Held at its fixed cost",
    ]
    expect column(tab, 1) == ["$4,000", "$4,000", "$1,400", "$3,000", "$0", "$600"]
    expect column(tab, 2)
      == ["$3,574.46…", "$3,574.46…", "$1,251.06…", "$3,000.00", "$0.00", "$600.00"]
    expect column(tab, 3) == ["+$1", "–", "–", "–", "–", "–"]

    tab.click("Download CSV")
    rows = tab.downloads()[0].text().lines().map(row => Text(row))
    expect rows[0].ends_with("Highest,Least,Most") and rows[1] == "Trips,3575,0,4000.00,5000,,"
    expect rows[4] == "Hall rent,3000,3000,3000.00,3000,3000,3000"
  })
}

test "holding one category pushes another to its most" {
  play(() => {
    tab = result_of(
      [at_most(0, 300), at_most(1, 320), at_most(2, 5000)],
      [[300, 200, 100, 400, 0], [300, 200, 500, 0, 0], [300, 200, 0, 100, 400]],
    )
    expect plan(tab) == "$300 $320 $190 $190 $0"
    expect column(tab, 0) == ["A Held at its most", "B Held at its most", "C", "D", "E"]
    expect summary(tab)
      .ends_with("Their middle amounts come to $200, so they're scaled up to $380.")

    // A most that's beyond the axis is only written out.
    expect tab.texts(css(".limits")) == ["At most $300", "At most $320", "At most $5,000"]
    expect tab.count(css(".tick")) == 2
    tab.click("Download CSV")
    expect tab.downloads()[0].text().lines()[2].ends_with(",,320")
  })
}

test "holding one category pushes another to its least" {
  play(() => {
    tab = result_of(
      [at_least(0, 200), at_least(1, 165)],
      [[200, 220, 290, 290, 0], [200, 220, 0, 290, 290], [200, 220, 290, 0, 290]],
    )
    expect plan(tab) == "$200 $165 $212 $212 $211"
    expect column(tab, 0) == ["A Held at its least", "B Held at its least", "C", "D", "E"]
    expect column(tab, 2) == ["$200.00", "$165.00", "$211.66…", "$211.66…", "$211.66…"]
  })
}

test "middles of zero share what a fixed cost leaves" {
  play(() => {
    tab = result_of([between(0, 399, 399)], [[399, 601, 0, 0], [399, 0, 601, 0], [399, 0, 0, 601]])
    expect plan(tab) == "$399 $201 $200 $200"
    expect summary(tab).starts_with(
      "A is held at $399. The others all have a middle amount of $0, so they share the remaining $601 equally."
    )
  })
}

test "a range whose ends are equal gives the figure once" {
  play(() => {
    tab = result_of([between(0, 399, 700)], [[399, 601, 0, 0], [399, 0, 601, 0], [399, 0, 0, 601]])
    expect tab.texts(css(".range .figure")) == ["$399", "$0 – $601", "$0 – $601", "$0 – $601"]
  })
}

test "if every middle is zero, the split is only as equal as the limits allow" {
  play(() => {
    tab = result_of([at_most(0, 100)], [[0, 1001, 0, 0], [0, 0, 1001, 0], [0, 0, 0, 1001]])
    expect plan(tab) == "$100 $301 $300 $300"
    expect column(tab, 0) == ["A Held at its most", "B", "C", "D"]
    expect column(tab, 2) == ["$100.00", "$300.33…", "$300.33…", "$300.33…"]
    expect tab.texts(css(".alert")) == [
      "Every category's middle amount was $0, so the pot is split as equally as the limits allow.",
    ]
  })
}

test "the working is true when the limits leave no choice" {
  play(() => {
    (entries, words): (List<LimitEntry>, Text) = each(
      ([at_least(0, 600), at_least(1, 400)], "The middle amounts come to exactly the pot."),
      ([at_most(0, 600), at_most(1, 400)], "The middle amounts come to exactly the pot."),
      ([between(0, 600, 600)], "A is held at $600. B gets the remaining $400."),
      (
        [between(0, 600, 600), between(1, 400, 400)],
        "A and B are held at their limits, which come to $1,000. That's the whole pot.",
      ),
    )
    expect summary(result_of(entries, [[600, 400], [600, 400], [600, 400]])) == words
  })
}

test "awkward names are safe in the download, which is the only place that shows a least of 0" {
  play(() => {
    (tess, id) = open_limited([at_least(0, 0)], names: ["Trips, abroad", "=1+1", "Parties"])
    ann = divided_alike(id, 3)[0]
    close_budget(tess, id)
    tab = ann.open_tab("/budgets/{id}")
    expect tab.texts(css(".gap")) == ["The same as yours", "The same as yours", "The same as yours"]
    expect tab.is_visible("It spends 100% of the pot just as you would have.")
    expect tab.count(css(".limits, .tick, .hold")) == 0 and not tab.has_text(css("main"), "limit")

    tab.click("Download CSV")
    expect csv.rows(tab.downloads()[0].text(), ',')[1..] == [
      ["Trips, abroad", "500", "500", "500.00", "500", "0", ""],
      ["'=1+1", "300", "300", "300.00", "300", "", ""],
      ["Parties", "200", "200", "200.00", "200", "", ""],
    ]
  })
}

test "How it works explains limits" {
  play(() => {
    tab = member("ann").open_tab("/method")
    expect tab.is_visible("Limits and fixed costs")
    expect tab.has_text(css("main"), "is held at that limit")
    expect tab.has_text(css("main"), "If the limits change, your division still counts so long as")
  })
}
