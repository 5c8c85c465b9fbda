// Scaling amounts so that they total a pot exactly, each within its limits.
import ./factor { Factor, Part, Weight, most_factor }
import ./limits { Limits, can_divide }
import ./proposal { Pot, max_categories, max_pot }

// Divides the pot in proportion to the weights, as far as the limits allow.
pub fn scale(pot: Pot, weights: [Weight], all_limits: [Limits]) -> List<Int> {
  require 1 <= weights.size <= max_categories and all_limits.size == weights.size
  require can_divide(pot, all_limits)
  claim never panics
  claim terminates
  claim result.size == weights.size and result.sum() == pot
  claim follows_rule(pot, weights, all_limits, result)
  claim every i, share in result { all_limits[i].allows(share) }

  // With no limits, it's plain scaling, or an equal split if every weight is zero.
  claim if every it in all_limits { it.is_none() } {
    if weights.sum() > 0 { is_scaled(pot, weights, result) } else { is_equal_split(pot, result) }
  }

  // No category is left in debt, or gets money that has no support while another could take it.
  claim every share in result { share >= 0 }
  claim every i, weight in weights {
    every j, other in weights {
      if weight == 0 and other > 0 and result[j] != all_limits[j].most {
        result[i] == all_limits[i].least
      }
    }
  }

  exact = ExactShares(pot, weights, all_limits)
  numerators = exact.numerators()
  prove numerators.sum() == pot * exact.factor.bottom
  shares = by_largest_remainders(pot, numerators, exact.factor.bottom)
  prove numerators.map(it => Int(it)) == exact_at(exact.factor, pot, weights, all_limits)
  prove exact_at(exact.factor, pot, weights, all_limits).sum() == pot * exact.factor.bottom
  prove is_rounded(exact_at(exact.factor, pot, weights, all_limits), exact.factor.bottom, shares)
  proof rounding_keeps_limits(exact.factor, pot, weights, all_limits, shares)
  proof support_comes_first(exact.factor, pot, weights, all_limits, shares)
  proof same_without_limits(exact.factor, pot, weights, all_limits, shares)
  shares
}

// A category's exact share is its part's at the factor. `is_left_over` says that money was left
// with every weight above zero at its most, so that the parts are those of `for_leftovers`.
pub data ExactShares { parts: List<Part>, factor: Factor, is_left_over: Bool }

pub fn ExactShares.new(pot: Pot, weights: [Weight], all_limits: [Limits]) -> ExactShares {
  require 1 <= weights.size <= max_categories and all_limits.size == weights.size
  require can_divide(pot, all_limits)
  claim never panics
  claim result.parts.size == weights.size
  claim result.parts.sum(part => part.share_at(result.factor)) == pot * result.factor.bottom
  claim every i, part in result.parts {
    part.share_at(result.factor) == exact_at(result.factor, pot, weights, all_limits)[i]
  }

  claim if every it in all_limits { it.is_none() } { is_plain(result.factor, pot, weights) }

  given = List.filled_by(weights.size, i => Part { weight: weights[i], limits: all_limits[i] })
  is_left_over = most_factor.falls_short(pot, given)
  proof parts_can_divide(pot, weights, all_limits, given)
  parts = if is_left_over { given.map(for_leftovers) } else { given }
  ExactShares { factor: factor.find(pot, parts), parts, is_left_over }
}

// Each exact share, times the factor's bottom.
pub fn ExactShares.numerators(self) -> List<i128> { @parts.map(part => part.share_at(@factor)) }

// The limit that a category's share is held at, if it would otherwise pass one. A fixed cost always
// is.
pub fn ExactShares.held_at(self, position: Size) -> Int? {
  part = @parts[position]
  share = part.share_at(@factor)
  is_held = part.limits.is_fixed() or share != i128(part.weight) * @factor.top
  if is_held { Int(share / @factor.bottom) } else { none }
}

// The weights of zero count as equal, and any other stays at its most.
fn for_leftovers(part: Part) -> Part {
  if part.weight == 0 { return Part { ..part, weight: 1 } }
  most = part.limits.most else panic("a category with no most leaves no money")
  Part { weight: 0, limits: Limits { least: most, most } }
}

// A category's exact share is its numerator over `bottom`. To stay in whole numbers, `owed` has
// what each is still short of that, times `bottom`.
fn by_largest_remainders(pot: Pot, numerators: [i128], bottom: Int) -> List<Int> {
  require numerators.size <= max_categories and bottom > 0
  require numerators.all(it => it >= 0) and numerators.sum() == i128(pot) * bottom
  claim never panics
  claim result.sum() == pot and is_rounded(numerators.map(it => Int(it)), bottom, result)

  var shares = List<Int>(), owed = List<Int>()
  for at, numerator in numerators {
    invariant shares.sum() * bottom + owed.sum() == numerators[..at].sum()

    shares.push(Int(numerator / bottom))
    owed.push(Int(numerator % bottom))
  }

  while shares.sum() < pot {
    invariant shares.sum() <= pot and shares.sum() * bottom + owed.sum() == pot * bottom
    invariant every i, numerator in numerators {
      shares[i] == numerator / bottom and owed[i] == numerator % bottom
        or shares[i] == numerator / bottom + 1 and owed[i] < 0 and numerator % bottom > 0
    }

    // Each category that has had its spare dollar had a better right to it than any that hasn't.
    invariant every i, one in numerators {
      every j, other in numerators {
        if owed[i] < 0 and owed[j] >= 0 {
          one % bottom > other % bottom or one % bottom == other % bottom and i < j
        }
      }
    }

    next = most_owed(owed)
    shares[next] += 1
    owed[next] -= bottom
  }

  shares
}

// The position of the largest, or of the first that ties for that.
fn most_owed(owed: [Int]) -> Size {
  require not owed.is_empty()
  claim result < owed.size
  claim every i, other in owed {
    other < owed[result] or other == owed[result] and result <= i
  }

  var best: Size = 0
  for i, amount in owed {
    if amount > owed[best] { best = i }
  }

  best
}

// ## What the claims mean

// There's one factor at which the exact shares total the pot, and these are those shares, rounded.
pub spec fn follows_rule(pot: Int, weights: [Weight], all_limits: [Limits], shares: [Int]) -> Bool {
  all_limits.size == weights.size and any common: Factor {
    exact_at(common, pot, weights, all_limits).sum() == pot * common.bottom
      and is_rounded(exact_at(common, pot, weights, all_limits), common.bottom, shares)
  }
}

// Each category's exact share at this factor, times the factor's bottom.
spec fn exact_at(common: Factor, pot: Int, weights: [Weight], all_limits: [Limits]) -> [Int] {
  require all_limits.size == weights.size
  claim result.size == weights.size

  range_list(0, weights.size).map(i => {
    if not leaves_money(pot, weights, all_limits) {
      held_within(all_limits[i], weights[i] * common.top, common.bottom)
    } else if weights[i] > 0 {
      (all_limits[i].most else 0) * common.bottom
    } else {
      held_within(all_limits[i], common.top, common.bottom)
    }
  })
}

spec fn held_within(own: Limits, numerator: Int, bottom: Int) -> Int {
  if numerator < own.least * bottom { return own.least * bottom }
  if own.most is some(most) and numerator > most * bottom { return most * bottom }
  numerator
}

// Whether money is left even with every weight above zero at its most.
spec fn leaves_money(pot: Int, weights: [Weight], all_limits: [Limits]) -> Bool {
  require all_limits.size == weights.size

  range_list(0, weights.size)
      .sum(i => if weights[i] > 0 { all_limits[i].most else pot } else { all_limits[i].least })
    < pot
}

// Each share is its numerator over `bottom`, rounded down, plus at most one spare dollar. One with
// no remainder gets none, and no category gets one ahead of another with a better right to it.
spec fn is_rounded(numerators: [Int], bottom: Int, shares: [Int]) -> Bool {
  shares.size == numerators.size and every i, one in numerators {
    shares[i] == one / bottom
      or shares[i] == one / bottom + 1 and one % bottom > 0 and every j, other in numerators {
        shares[j] > other / bottom
          or one % bottom > other % bottom
          or one % bottom == other % bottom and i < j
      }
  }
}

// ## The rule for a budget with no limits

// Each share is its exact figure rounded down, plus at most one spare dollar. No category gets a
// spare dollar ahead of one with a better right to it.
pub spec fn is_scaled(pot: Int, weights: [Weight], shares: [Int]) -> Bool {
  shares.size == weights.size and weights.sum() > 0 and every i, share in shares {
    share == rounded_down(pot, weights, i)
      or share == rounded_down(pot, weights, i) + 1
        and remainder(pot, weights, i) > 0
        and every j, other in shares {
          other > rounded_down(pot, weights, j) or comes_first(pot, weights, i, j)
        }
  }
}

pub spec fn is_equal_split(pot: Int, shares: [Int]) -> Bool {
  every i, share in shares {
    share == pot / shares.size + if i < pot % shares.size { 1 } else { 0 }
  }
}

spec fn comes_first(pot: Int, weights: [Weight], i: Int, j: Int) -> Bool {
  remainder(pot, weights, i) > remainder(pot, weights, j)
    or remainder(pot, weights, i) == remainder(pot, weights, j) and i < j
}

spec fn rounded_down(pot: Int, weights: [Weight], i: Int) -> Int {
  pot * weights[i] / weights.sum()
}

spec fn remainder(pot: Int, weights: [Weight], i: Int) -> Int { pot * weights[i] % weights.sum() }

// ## Lemmas

// The factor that plain scaling or an equal split uses.
spec fn is_plain(common: Factor, pot: Int, weights: [Weight]) -> Bool {
  common.top == pot
    and common.bottom == if weights.sum() > 0 { weights.sum() } else { weights.size }
}

// One of the rule's two steps always has a factor to find.
proof fn parts_can_divide(pot: Pot, weights: [Weight], all_limits: [Limits], given: [Part]) {
  require 1 <= weights.size <= max_categories
    and all_limits.size == weights.size
    and given.size == weights.size
  require can_divide(pot, all_limits)
  require every i, part in given { part.weight == weights[i] and part.limits == all_limits[i] }
  claim most_factor.falls_short(pot, given) == leaves_money(pot, weights, all_limits)
  claim given.sum(part => Int(part.limits.least)) <= pot
  claim given.sum(part => Int(part.weight)) == weights.sum()
  claim if most_factor.falls_short(pot, given) {
    (every part in given { part.weight == 0 or part.limits.most is not none })
      and given.map(for_leftovers).sum(part => Int(part.limits.least)) <= pot
      and not most_factor.falls_short(pot, given.map(for_leftovers))
  }

  if most_factor.falls_short(pot, given) {
    prove every part in given { part.weight == 0 or part.limits.most is not none }
    shares = given.map(for_leftovers).map(part => Int(part.share_at(most_factor)))
    prove every i, own in all_limits { shares[i] == (own.most else max_pot) }
    prove shares == all_limits.map(own => Int(own.most else max_pot))
    prove shares.sum() >= pot
  }
}

proof fn rounding_keeps_limits(
  common: Factor,
  pot: Pot,
  weights: [Weight],
  all_limits: [Limits],
  shares: [Int],
) {
  require all_limits.size == weights.size
    and shares.size == weights.size
    and can_divide(pot, all_limits)
  require is_rounded(exact_at(common, pot, weights, all_limits), common.bottom, shares)
  claim every i, share in shares { all_limits[i].allows(share) }
}

proof fn support_comes_first(
  common: Factor,
  pot: Pot,
  weights: [Weight],
  all_limits: [Limits],
  shares: [Int],
) {
  require all_limits.size == weights.size
    and shares.size == weights.size
    and can_divide(pot, all_limits)
  require is_rounded(exact_at(common, pot, weights, all_limits), common.bottom, shares)
  claim every i, weight in weights {
    every j, other in weights {
      if weight == 0 and other > 0 and shares[j] != all_limits[j].most {
        shares[i] == all_limits[i].least
      }
    }
  }
}

proof fn same_without_limits(
  common: Factor,
  pot: Pot,
  weights: [Weight],
  all_limits: [Limits],
  shares: [Int],
) {
  require all_limits.size == weights.size and shares.size == weights.size and shares.sum() == pot
  require is_rounded(exact_at(common, pot, weights, all_limits), common.bottom, shares)
  require if every it in all_limits { it.is_none() } { is_plain(common, pot, weights) }
  claim if every it in all_limits { it.is_none() } {
    if weights.sum() > 0 { is_scaled(pot, weights, shares) } else { is_equal_split(pot, shares) }
  }

  if weights.sum() == 0 and every it in all_limits { it.is_none() } {
    prove leaves_money(pot, weights, all_limits)
    prove every numerator in exact_at(common, pot, weights, all_limits) { numerator == pot }
    prove every i in 0..shares.size {
      shares[i] == pot / shares.size + if i < pot % shares.size { 1 } else { 0 }
    } by {
      spares_come_first(shares, pot / shares.size, pot % shares.size, i)
    }
  }
}

proof fn spares_come_first(shares: [Int], base: Int, spare: Int, at: Int) {
  require 0 <= at < shares.size and shares.sum() == base * shares.size + spare
  require every i, share in shares {
    base <= share <= base + 1 and every earlier in shares[..i] { earlier >= share }
  }

  claim shares[at] == base + if at < spare { 1 } else { 0 }

  if shares[at] > base {
    prove shares[..at + 1].sum() == (base + 1) * (at + 1)
    prove shares[at + 1..].sum() >= base * (shares.size - at - 1)
  } else {
    prove shares[..at].sum() <= (base + 1) * at
    prove shares[at..].sum() == base * (shares.size - at)
  }
}
