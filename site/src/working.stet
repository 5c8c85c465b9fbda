// The arithmetic from the middle amounts to the plan, so that any member can check it.
import csv
import fields
import locale
import extra/data_table
import ../../share/limits { Limits }
import ../../share/money { dollars, half_dollars }
import ../../share/proposal { Category, Pot, Proposal }
import ../../share/scaling { ExactShares }
import ../../share/tally { Tally }
import ./pot_bar { Swatch }

// `scaled` is the category's exact share, as it's shown, and `hold` names any limit that it's held
// at.
data Step {
  position: Int,
  name: Text,
  twice_middle: Int,
  scaled: Text,
  has_spare: Bool,
  planned: Int,
  hold: Text?,
}

Step is fields.Fields

pub view Working(categories: [Category], pot: Pot, all_limits: [Limits], tally: Tally) {
  live exact = ExactShares(pot, tally.spreads.map(spread => spread.twice_middle), all_limits)
  live rows = steps(categories, all_limits, tally, @exact)
  live columns = [
    data_table.column("name", "Category", cell_class: "wrap"),
    data_table.column("twice_middle", "Middle amount"),
    data_table.column("scaled", "Exact share", sortable: false, numeric: true),
    data_table.column("has_spare", "Spare dollar", sortable: false, numeric: true),
    data_table.column("planned", "Plan"),
  ]
  live table = data_table.table(@rows, step => "{step.position}", @columns)

  <p class="muted summary">{summary(@rows, pot, @exact.is_left_over)}</p>
  <data_table.Table table={@table} label="How the plan was worked out">
    view cell(step, field) {
      match field {
        "name" => {
          <span><Swatch position={step.position}/>{step.name}</span>
          if step.hold is some(hold) { <small class="muted hold">{hold}</small> }
        }
        "twice_middle" => "{half_dollars(step.twice_middle)}"
        "scaled" => "{step.scaled}"
        "has_spare" => if step.has_spare { "+$1" } else { "–" }
        else => <strong>{dollars(step.planned)}</strong>
      }
    }
  </data_table.Table>
}

fn steps(
  categories: [Category],
  all_limits: [Limits],
  tally: Tally,
  exact: ExactShares,
) -> List<Step> {
  (numerators, bottom) = (exact.numerators(), exact.factor.bottom)
  List.filled_by(categories.size, i => Step {
    position: i,
    name: categories[i].name,
    twice_middle: tally.spreads[i].twice_middle,
    scaled: quotient(numerators[i], bottom),
    has_spare: tally.plan[i] > numerators[i] / bottom,
    planned: tally.plan[i],
    hold: exact.held_at(i).map(amount => hold_in_words(all_limits[i], amount)),
  })
}

fn hold_in_words(own: Limits, amount: Int) -> Text {
  if own.is_fixed() { return "Held at its fixed cost" }
  if amount == own.least { "Held at its least" } else { "Held at its most" }
}

// This cuts off at the cent, since rounding $9.999 up would hide that it has a remainder.
fn quotient(amount: i128, divisor: Int) -> Text {
  cents = Int(amount % divisor) * 100
  ending = if cents % divisor == 0 { "" } else { "…" }
  "{dollars(Int(amount / divisor))}.{(cents / divisor).zero_pad(2)}{ending}"
}

fn summary(rows: [Step], pot: Pot, is_left_over: Bool) -> Text {
  (total, spare) = (rows.sum(step => step.twice_middle), rows.count(step => step.has_spare))
  has_held = rows.any(step => step.hold is not none)
  if total == 0 and not has_held {
    return "With no middle amount above $0, each category gets an equal share. Any spare dollars go to those that are listed first."
  }

  sharing = if has_held {
    sharing_with_held(rows, pot, is_left_over)
  } else if total == 2 * pot {
    "The middle amounts come to exactly the pot."
  } else {
    "The middle amounts {scaled_to(total, pot)}."
  }

  match spare {
    0 => sharing
    1 => "{sharing} Dropping the cents leaves $1 spare, which goes to the largest remainder."
    else =>
      "{sharing} Dropping the cents leaves ${spare} spare, and the largest remainders get $1 each."
  }
}

fn sharing_with_held(rows: [Step], pot: Pot, is_left_over: Bool) -> Text {
  (held, others) = (rows.filter(it => it.hold is not none), rows.filter(it => it.hold is none))
  spent = held.sum(step => step.planned)
  holding = if held.size == 1 {
    "{held[0].name} is held at {dollars(spent)}."
  } else {
    "{locale.list(held.map(step => step.name))} are held at their limits, which come to {dollars(spent)}."
  }

  rest = pot - spent
  sharing = if rest == 0 {
    "That's the whole pot."
  } else if others.size == 1 {
    "{others[0].name} gets the remaining {dollars(rest)}."
  } else if is_left_over {
    "The others all have a middle amount of $0, so they share the remaining {dollars(rest)} equally."
  } else {
    total = others.sum(step => step.twice_middle)
    "The others share the remaining {dollars(rest)}. Their middle amounts {scaled_to(total, rest)}."
  }

  "{holding} {sharing}"
}

fn scaled_to(twice_total: Int, target: Int) -> Text {
  if twice_total == 2 * target { return "come to exactly that" }
  direction = if twice_total < 2 * target { "up" } else { "down" }
  "come to {half_dollars(twice_total)}, so they're scaled {direction} to {dollars(target)}"
}

// The plan for a spreadsheet. Excel needs the byte-order mark to read it as UTF-8.
pub fn as_csv(asked: Proposal, tally: Tally) -> Text {
  var sheet = csv.Writer.for_people(',', [:words])
  sheet.write_row(["Category", "Plan", "Lowest", "Middle", "Highest", "Least", "Most"])
  for i, spread in tally.spreads {
    middle = (F64(spread.twice_middle) / 2.0).to_fixed(2)
    entry = asked.entry_for(asked.categories[i])
    sheet.write_row([
      asked.categories[i].name,
      "{tally.plan[i]}",
      "{spread.lowest}",
      middle,
      "{spread.highest}",
      entry.least.map(least => "{least}") else "",
      entry.most.map(most => "{most}") else "",
    ])
  }

  "\u{feff}{sheet.take_text()}"
}
