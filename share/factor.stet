// Finds the common factor at which the categories' shares, each held within its limits, total a
// pot.
import ./limits { Limits }
import ./proposal { Dollars, Pot, max_categories, max_pot }

// Only the proportions between weights matter. The largest is a whole pot in half dollars.
pub type Weight = Int where 0 <= it <= 2 * max_pot

type TotalWeight = Int where 1 <= it <= max_categories * 2 * max_pot

// The fraction top / bottom. To stay in whole numbers, a share at a factor is kept times its
// bottom.
pub data Factor { top: Dollars, bottom: TotalWeight }

// At this factor, each weight above zero has reached its most, or has the largest pot to itself.
pub const most_factor = Factor { top: max_pot, bottom: 1 }

fn Factor.is_below(self, other: Factor) -> Bool {
  i128(@top) * other.bottom < i128(other.top) * @bottom
}

pub fn Factor.falls_short(self, pot: Pot, parts: [Part]) -> Bool {
  parts.sum(part => part.share_at(self)) < i128(pot) * @bottom
}

fn Factor.overspends(self, pot: Pot, parts: [Part]) -> Bool {
  parts.sum(part => part.share_at(self)) > i128(pot) * @bottom
}

// One category's claim on the pot.
pub data Part { weight: Weight, limits: Limits }

pub fn Part.share_at(self, common: Factor) -> i128 {
  share = max(i128(@weight) * common.top, i128(@limits.least) * common.bottom)
  if @limits.most is some(most) { min(share, i128(most) * common.bottom) } else { share }
}

// The total only grows with the factor, and it does so in a straight line until a part meets one of
// its limits. So this narrows the search to a stretch where none does, and then divides.
pub fn find(pot: Pot, parts: [Part]) -> Factor {
  require parts.size <= max_categories and parts.all(part => part.limits.allows(part.limits.least))
  require parts.sum(part => Int(part.limits.least)) <= pot
  require not most_factor.falls_short(pot, parts)
  claim never panics
  claim parts.sum(part => part.share_at(result)) == pot * result.bottom
  claim if every part in parts { part.limits.is_none() } {
    result.top == pot and result.bottom == parts.sum(part => Int(part.weight))
  }

  var stretch = Stretch { low: Factor { top: 0, bottom: 1 }, high: most_factor }
  proof zero_pays_the_leasts(parts, stretch.low)
  for at, part in parts {
    invariant stretch.has_answer(pot, parts)
    invariant every done in parts[..at] { stretch.is_straight_for(done) }
    invariant if every other in parts { other.limits.is_none() } { stretch.high == most_factor }

    if part.weight == 0 { continue }
    stretch.cut_at(Factor { top: part.limits.least, bottom: part.weight }, pot, parts)
    if part.limits.most is some(most) {
      stretch.cut_at(Factor { top: most, bottom: part.weight }, pot, parts)
    }
  }

  proof answer_is_found(stretch, pot, parts)
  held = parts.sum(part => stretch.held_amount(part) else 0)
  free_weight = parts.sum(part => stretch.free_weight(part))
  if free_weight == 0 { stretch.low } else { Factor { top: pot - held, bottom: free_weight } }
}

// The factors from `low` to `high`, one of which spends the pot exactly.
data Stretch { low: Factor, high: Factor }

fn Stretch.has_inside(self, point: Factor) -> Bool {
  @low.is_below(point) and point.is_below(@high)
}

fn Stretch.cut_at(edit self, point: Factor, pot: Pot, parts: [Part]) {
  proved require @has_answer(pot, parts) and parts.size <= max_categories
  claim @has_answer(pot, parts) and not @has_inside(point)
  claim if point.top == 0 { @high == old @high }
  claim every other: Factor {
    if @has_inside(other) { (old self).has_inside(other) }
  } by {
    shares_grow((old self).low, @low, other.bottom, other.top)
    shares_grow(@high, (old self).high, other.bottom, other.top)
  }

  if not @has_inside(point) { return }
  if point.overspends(pot, parts) { @high = point } else { @low = point }
}

// The limit that a part stays at all along the stretch, if there is one.
fn Stretch.held_amount(self, part: Part) -> Int? {
  least = part.limits.least
  if i128(part.weight) * @high.top <= i128(least) * @high.bottom { return least }
  most = try part.limits.most
  if i128(part.weight) * @low.top >= i128(most) * @low.bottom { most } else { none }
}

fn Stretch.free_weight(self, part: Part) -> Int {
  if @held_amount(part) is none { part.weight } else { 0 }
}

// ## Why that works

spec fn Stretch.has_answer(self, pot: Pot, parts: [Part]) -> Bool {
  @low.is_below(@high)
    and parts.sum(part => part.share_at(@low)) <= pot * @low.bottom
    and parts.sum(part => part.share_at(@high)) >= pot * @high.bottom
}

// Whether the part meets neither of its limits inside the stretch.
spec fn Stretch.is_straight_for(self, part: Part) -> Bool {
  if part.weight > 0 {
    not @has_inside(Factor { top: part.limits.least, bottom: part.weight })
      and if part.limits.most is some(most) {
        not @has_inside(Factor { top: most, bottom: part.weight })
      }
  }
}

proof fn zero_pays_the_leasts(parts: [Part], zero: Factor) {
  require zero.top == 0 and zero.bottom == 1
  require every part in parts { part.limits.allows(part.limits.least) }
  claim parts.sum(part => part.share_at(zero)) == parts.sum(part => Int(part.limits.least))
}

// A share that has reached an amount at one factor has reached it at any larger one.
proof fn shares_grow(small: Factor, large: Factor, weight: Int, amount: Int) {
  require not large.is_below(small) and weight >= 0
  claim if weight * large.top <= amount * large.bottom {
    weight * small.top <= amount * small.bottom
  }

  claim if weight * small.top >= amount * small.bottom {
    weight * large.top >= amount * large.bottom
  }

  mul_monotonic(small.top * large.bottom, large.top * small.bottom, weight)
}

proof fn share_is_straight(stretch: Stretch, part: Part, common: Factor) {
  require not common.is_below(stretch.low) and not stretch.high.is_below(common)
  require stretch.is_straight_for(part) and part.limits.allows(part.limits.least)
  claim part.share_at(common)
    == stretch.free_weight(part) * common.top + (stretch.held_amount(part) else 0) * common.bottom

  (least, most) = (part.limits.least, part.limits.most else part.limits.least)
  mul_monotonic(least, most, common.bottom)
  shares_grow(stretch.low, common, part.weight, least)
  shares_grow(stretch.low, common, part.weight, most)
  shares_grow(common, stretch.high, part.weight, least)
  shares_grow(common, stretch.high, part.weight, most)
}

proof fn total_is_straight(stretch: Stretch, parts: [Part], common: Factor) {
  require not common.is_below(stretch.low) and not stretch.high.is_below(common)
  require every part in parts {
    stretch.is_straight_for(part) and part.limits.allows(part.limits.least)
  }

  claim parts.sum(part => part.share_at(common))
    == parts.sum(part => stretch.free_weight(part)) * common.top
      + parts.sum(part => stretch.held_amount(part) else 0) * common.bottom

  if parts.size > 0 {
    share_is_straight(stretch, parts[0], common)
    total_is_straight(stretch, parts[1..], common)
  }
}

proof fn answer_is_found(stretch: Stretch, pot: Pot, parts: [Part]) {
  require stretch.has_answer(pot, parts) and parts.size <= max_categories
  require every part in parts {
    stretch.is_straight_for(part) and part.limits.allows(part.limits.least)
  }

  spec held = parts.sum(part => stretch.held_amount(part) else 0)
  spec weight = parts.sum(part => stretch.free_weight(part))
  claim 0 <= held <= pot and 0 <= weight <= max_categories * 2 * max_pot
  claim if weight == 0 {
    parts.sum(part => part.share_at(stretch.low)) == pot * stretch.low.bottom
  } else {
    parts.sum(part => part.share_at(Factor { top: pot - held, bottom: weight })) == pot * weight
  }

  total_is_straight(stretch, parts, stretch.low)
  total_is_straight(stretch, parts, stretch.high)
  prove 0 <= held <= pot and 0 <= weight <= max_categories * 2 * max_pot
  if weight > 0 {
    total_is_straight(stretch, parts, Factor { top: pot - held, bottom: weight })
  }
}
