// Finds the common factor at which the categories' shares, each held within its limits, total a
// pot.
import ./limits { Limits }
import ./proposal { Dollars, Pot, max_categories, max_pot }

// Only the proportions between weights matter. The largest is a whole pot in half dollars.
pub type Weight = Int where 0 <= it <= 2 * max_pot

type TotalWeight = Int where 1 <= it <= max_categories * 2 * max_pot

// The fraction top / bottom. To stay in whole numbers, a share at a factor is kept times its
// bottom.
pub data Factor { top: Dollars, bottom: TotalWeight }

// At this factor, each weight above zero has reached its most, or has the largest pot to itself.
pub const most_factor = Factor { top: max_pot, bottom: 1 }

fn Factor.is_below(self, other: Factor) -> Bool {
  i128(@top) * other.bottom < i128(other.top) * @bottom
}

pub fn Factor.falls_short(self, pot: Pot, parts: [Part]) -> Bool {
  parts.sum(part => part.share_at(self)) < i128(pot) * @bottom
}

fn Factor.overspends(self, pot: Pot, parts: [Part]) -> Bool {
  parts.sum(part => part.share_at(self)) > i128(pot) * @bottom
}

// One category's claim on the pot.
pub data Part { weight: Weight, limits: Limits }

pub fn Part.share_at(self, common: Factor) -> i128 {
  share = max(i128(@weight) * common.top, i128(@limits.least) * common.bottom)
  if @limits.most is some(most) { min(share, i128(most) * common.bottom) } else { share }
}

// The total only grows with the factor, and it does so in a straight line until a part meets one of
// its limits. So this narrows the search to a stretch where none does, and then divides.
pub fn find(pot: Pot, parts: [Part]) -> Factor {
  require parts.size <= max_categories and parts.all(part => part.limits.allows(part.limits.least))
  require parts.sum(part => Int(part.limits.least)) <= pot
  require not most_factor.falls_short(pot, parts)
  claim parts.sum(part => part.share_at(result)) == pot * result.bottom

  var stretch = Stretch { low: Factor { top: 0, bottom: 1 }, high: most_factor }
  for part in parts {
    if part.weight == 0 { continue }
    stretch.cut_at(Factor { top: part.limits.least, bottom: part.weight }, pot, parts)
    if part.limits.most is some(most) {
      stretch.cut_at(Factor { top: most, bottom: part.weight }, pot, parts)
    }
  }

  held = parts.sum(part => stretch.held_amount(part) else 0)
  free_weight = parts.sum(part => stretch.free_weight(part))
  if free_weight == 0 { stretch.low } else { Factor { top: pot - held, bottom: free_weight } }
}

// The factors from `low` to `high`, one of which spends the pot exactly.
data Stretch { low: Factor, high: Factor }

fn Stretch.has_inside(self, point: Factor) -> Bool {
  @low.is_below(point) and point.is_below(@high)
}

fn Stretch.cut_at(edit self, point: Factor, pot: Pot, parts: [Part]) {
  if not @has_inside(point) { return }
  if point.overspends(pot, parts) { @high = point } else { @low = point }
}

// The limit that a part stays at all along the stretch, if there is one.
fn Stretch.held_amount(self, part: Part) -> Int? {
  least = part.limits.least
  if i128(part.weight) * @high.top <= i128(least) * @high.bottom { return least }
  most = try part.limits.most
  if i128(part.weight) * @low.top >= i128(most) * @low.bottom { most } else { none }
}

fn Stretch.free_weight(self, part: Part) -> Int {
  if @held_amount(part) is none { part.weight } else { 0 }
}
