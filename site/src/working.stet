// The arithmetic from the middle amounts to the plan, so that any member can check it.
import csv
import fields
import extra/data_table
import ../../share/money { dollars, half_dollars }
import ../../share/proposal { Category, Pot }
import ../../share/tally { Tally }
import ./pot_bar { Swatch }

// `scaled` is the category's exact share, as it's shown.
data Step {
  position: Int,
  name: Text,
  twice_middle: Int,
  scaled: Text,
  has_spare: Bool,
  planned: Int,
}

Step is fields.Fields

pub view Working(categories: [Category], pot: Pot, tally: Tally) {
  live rows = steps(categories, pot, tally)
  live columns = [
    data_table.column("name", "Category", cell_class: "wrap"),
    data_table.column("twice_middle", "Middle amount"),
    data_table.column("scaled", "Exact share", sortable: false, numeric: true),
    data_table.column("has_spare", "Spare dollar", sortable: false, numeric: true),
    data_table.column("planned", "Plan"),
  ]
  live table = data_table.table(@rows, step => "{step.position}", @columns)

  <p class="muted summary">{summary(@rows, pot)}</p>
  <data_table.Table table={@table} label="How the plan was worked out">
    view cell(step, field) {
      match field {
        "name" => <span><Swatch position={step.position}/>{step.name}</span>
        "twice_middle" => "{half_dollars(step.twice_middle)}"
        "scaled" => "{step.scaled}"
        "has_spare" => if step.has_spare { "+$1" } else { "–" }
        else => <strong>{dollars(step.planned)}</strong>
      }
    }
  </data_table.Table>
}

fn steps(categories: [Category], pot: Pot, tally: Tally) -> List<Step> {
  total = tally.spreads.sum(spread => spread.twice_middle)
  List.filled_by(categories.size, i => {
    (twice_middle, planned) = (tally.spreads[i].twice_middle, tally.plan[i])
    (part, whole) = if total == 0 { (1, Int(categories.size)) } else { (Int(twice_middle), total) }
    Step {
      position: i,
      name: categories[i].name,
      twice_middle,
      scaled: quotient(pot * part, whole),
      has_spare: planned > pot * part / whole,
      planned,
    }
  })
}

// This cuts off at the cent, since rounding $9.999 up would hide that it has a remainder.
fn quotient(amount: Int, divisor: Int) -> Text {
  cents = amount % divisor * 100
  ending = if cents % divisor == 0 { "" } else { "…" }
  "{dollars(amount / divisor)}.{(cents / divisor).zero_pad(2)}{ending}"
}

fn summary(rows: [Step], pot: Pot) -> Text {
  (total, spare) = (rows.sum(step => step.twice_middle), rows.count(step => step.has_spare))
  if total == 0 {
    return "With no middle amount above $0, each category gets an equal share. Any spare dollars go to those that are listed first."
  }

  scaling = if total == 2 * pot {
    "The middle amounts come to exactly the pot."
  } else {
    "The middle amounts come to {half_dollars(total)}, so they're scaled {if total < 2 * pot { "up" } else { "down" }} to {dollars(pot)}."
  }

  match spare {
    0 => scaling
    1 => "{scaling} Dropping the cents leaves $1 spare, which goes to the largest remainder."
    else =>
      "{scaling} Dropping the cents leaves ${spare} spare, and the largest remainders get $1 each."
  }
}

// The plan for a spreadsheet. Excel needs the byte-order mark to read it as UTF-8.
pub fn as_csv(categories: [Category], tally: Tally) -> Text {
  var sheet = csv.Writer.for_people(',', [:words])
  sheet.write_row(["Category", "Plan", "Lowest", "Middle", "Highest"])
  for i, spread in tally.spreads {
    middle = (F64(spread.twice_middle) / 2.0).to_fixed(2)
    sheet.write_row([
      categories[i].name,
      "{tally.plan[i]}",
      "{spread.lowest}",
      middle,
      "{spread.highest}",
    ])
  }

  "\u{feff}{sheet.take_text()}"
}
