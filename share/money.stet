// Amounts as people read and type them.
import ./proposal { Dollars, Pot }

pub fn dollars(amount: Int) -> Text { "${amount.with_commas()}" }

expect dollars(12500) == "$12,500"

pub fn half_dollars(halves: Int) -> Text {
  if halves % 2 == 0 { dollars(halves / 2) } else { "{dollars(halves / 2)}.50" }
}

expect half_dollars(2001) == "$1,000.50" and half_dollars(50) == "$25"

// The part's share of the pot, to the nearest whole percent.
pub fn percent(part: Int, pot: Pot) -> Text {
  rounded = (200 * part + pot) / (2 * pot)
  if rounded == 0 and part > 0 { return "<1%" }
  if rounded == 100 and part < pot { return ">99%" }
  "{rounded}%"
}

expect percent(1, 3) == "33%" and percent(2, 3) == "67%"
expect percent(1, 1000) == "<1%" and percent(0, 1000) == "0%"
expect percent(999, 1000) == ">99%" and percent(1000, 1000) == "100%"

// Reads whole dollars, with or without a $ and commas. A blank is $0.
pub fn read_dollars(typed: Str) -> Dollars? {
  text = typed.trim().strip_prefix("$") else typed.trim()
  if text.is_empty() { return 0 }
  amount = try Dollars.of(try text.replace(",", "").to_int())

  // A comma anywhere else may be meant as a decimal point.
  if text.has(',') and text != amount.with_commas() { none } else { amount }
}

expect read_dollars(" $1,200 ") == 1200 and read_dollars("") == 0
expect read_dollars(each("12.50", "12,50", "-5", "ten", "1000000001")) is none
