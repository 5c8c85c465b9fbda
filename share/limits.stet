// The least and the most that a category may get.
import ./money { dollars }
import ./proposal { Dollars, Pot, max_categories }
import ./scaling
import ./factor

pub data Limits { least: Dollars = 0, most: Dollars? = none }

pub fn no_limits(category_count: Size) -> List<Limits> { List.filled(category_count, Limits {}) }

pub fn Limits.is_fixed(self) -> Bool { @most == @least }

pub fn Limits.allows(self, amount: Int) -> Bool {
  claim result == (amount >= @least and if @most is some(most) { amount <= most })

  @least <= amount <= (@most else amount)
}

// The nearest amount that's allowed.
pub fn Limits.nearest_to(self, amount: Int) -> Int { max(@least, min(amount, @most else amount)) }

// A label for the limits, unless there are none.
pub fn Limits.in_words(self) -> Text? {
  if @is_fixed() { return "Fixed at {dollars(@least)}" }
  most = @most else return if @least > 0 { "At least {dollars(@least)}" } else { none }
  if @least > 0 { "From {dollars(@least)} to {dollars(most)}" } else { "At most {dollars(most)}" }
}

expect Limits { least: 5, most: 1200 }.in_words() == "From $5 to $1,200"
expect Limits { most: 0 }.in_words() == "Fixed at $0" and Limits {}.in_words() is none

// What's wrong with the amount, in the same words on the page and from the server.
pub fn Limits.complaint(self, name: Str, amount: Int) -> Text? {
  claim (result is none) == @allows(amount)

  if @allows(amount) { return none }
  if @is_fixed() { return "{name} has to get exactly {dollars(@least)}." }
  if @most is some(most) and amount > most { return "{name} can get at most {dollars(most)}." }
  "{name} has to get at least {dollars(@least)}."
}

// Whether there's an amount for each category, and it's within that category's limits.
pub fn are_kept(all: [Limits], amounts: [Int]) -> Bool {
  claim result == (amounts.size == all.size and every i, own in all { own.allows(amounts[i]) })

  if amounts.size != all.size { return false }
  for i, own in all {
    if not own.allows(amounts[i]) { return false }
  }

  true
}

// The mosts' total, or none if a category has no most.
pub fn total_of_mosts(all: [Limits]) -> Int? {
  if all.any(it => it.most is none) { none } else { all.sum(it => Int(it.most else 0)) }
}

// Whether there's any way to divide the whole pot within these limits.
pub fn can_divide(pot: Pot, all: [Limits]) -> Bool {
  claim result == is_divisible(pot, all)

  all.all(it => it.allows(it.least))
    and all.sum(it => Int(it.least)) <= pot
    and pot <= (total_of_mosts(all) else pot)
}

// The lowest and the highest amount that any division can give a category. The pot and the other
// categories' limits may hem it in more than its own do.
fn reach(pot: Pot, all: [Limits], position: Size) -> (Int, Int) {
  require position < all.size <= max_categories
  claim never panics
  claim terminates

  (least, most): (Int, Int) = (all[position].least, all[position].most else pot)
  other_leasts = all.sum(it => Int(it.least)) - least
  other_mosts = all.sum(it => Int(it.most else pot)) - most
  (max(least, pot - other_mosts), min(most, pot - other_leasts))
}

// Whether every division of the pot that's within `earlier` is within `later` too.
pub fn rules_nothing_out(pot: Pot, earlier: [Limits], later: [Limits]) -> Bool {
  require later.size <= max_categories
  claim never panics
  claim terminates

  if later.size != earlier.size { return false }
  for i, own in later {
    (lowest, highest) = reach(pot, earlier, i)
    if not own.allows(lowest) or not own.allows(highest) { return false }
  }

  true
}

// ## What the claims mean

pub spec fn Limits.is_none(self) -> Bool { @least == 0 and @most is none }

// No least is above its most, the leasts don't total more than the pot, and if every category has a
// most, those don't total less.
pub spec fn is_divisible(pot: Int, all: [Limits]) -> Bool {
  (every own in all {
    if own.most is some(most) { own.least <= most }
  })
    and all.sum(it => Int(it.least)) <= pot
    and if every own in all { own.most is not none } { all.sum(it => Int(it.most else 0)) >= pot }
}

// No budget that could be divided is refused. For the converse, `scaling.scale` makes a division.
pub proof fn any_division_will_do(pot: Pot, all: [Limits], amounts: [Int]) {
  require are_kept(all, amounts) and amounts.sum() == pot
  claim is_divisible(pot, all)
}

pub spec fn is_division(amounts: [Dollars], pot: Int, all: [Limits]) -> Bool {
  amounts.size == all.size
    and amounts.sum() == pot
    and every i, own in all { own.allows(amounts[i]) }
}

// Limits that pass `rules_nothing_out` allow any division that the earlier ones did.
pub proof fn still_a_division(amounts: [Dollars], pot: Pot, earlier: [Limits], later: [Limits]) {
  require later.size <= max_categories
    and rules_nothing_out(pot, earlier, later)
    and is_division(amounts, pot, earlier)
  claim is_division(amounts, pot, later)
}

// The converse: limits that don't pass do rule out a division, and here is one. Nothing calls this.
pub fn division_ruled_out(pot: Pot, earlier: [Limits], later: [Limits]) -> List<Int> {
  proved require 1 <= earlier.size <= max_categories and later.size == earlier.size
  proved require is_divisible(pot, earlier)
  proved require not rules_nothing_out(pot, earlier, later)
  claim never panics
  claim are_kept(earlier, result) and result.sum() == pot and not are_kept(later, result)

  for i, own in later {
    (lowest, highest) = reach(pot, earlier, i)
    if not own.allows(lowest) { return division_giving(pot, earlier, i, lowest) }
    if not own.allows(highest) { return division_giving(pot, earlier, i, highest) }
  }

  panic("some category's reach is outside its new limits")
}

fn division_giving(pot: Pot, all: [Limits], position: Size, amount: Int) -> List<Int> {
  proved require position < all.size <= max_categories and is_divisible(pot, all)
  proved require amount == reach(pot, all, position).0 or amount == reach(pot, all, position).1
  claim never panics
  claim are_kept(all, result) and result.sum() == pot and result[position] == amount

  prove all.sum(it => Int(it.most else pot)) >= pot
  proof sum_without(all, position, it => Int(it.least))
  proof sum_without(all, position, it => Int(it.most else pot))
  prove all[position].allows(amount) and amount <= pot
  var pinned: List<Limits> = copy all
  pinned[position] = Limits { least: Dollars(amount), most: Dollars(amount) }
  prove pinned.sum(it => Int(it.least)) <= pot
  prove pinned.sum(it => Int(it.most else pot)) >= pot
  prove is_divisible(pot, pinned)
  scaling.scale(pot, all.map(_ => factor.Weight(1)), pinned)
}
