// From everyone's divisions to the shared plan. The server does this when a budget closes.
import ./factor { Weight }
import ./limits { Limits, can_divide }
import ./proposal { Dollars, Pot, Proposal, max_categories }
import ./scaling

// What the members gave one category. The middle of an even number of amounts can end in half a
// dollar, so it's kept doubled.
pub data Spread { lowest: Dollars, twice_middle: Weight, highest: Dollars }

// Both lists have an item for each category, in order.
pub data Tally { spreads: List<Spread>, plan: List<Int> }

// Whether this could be the proposal's result: a share for each category, within its limits,
// that together spend the pot.
pub fn Tally.fits(self, asked: Proposal) -> Bool {
  @spreads.size == asked.categories.size
    and @plan.size == asked.categories.size
    and @plan.all(share => 0 <= share <= asked.pot)
    and @plan.sum() == asked.pot
    and limits.are_kept(asked.all_limits(), @plan)
}

// A division is complete if it gives every category an amount within its limits, and those total
// the pot.
pub fn is_complete(amounts: [Dollars], pot: Pot, all_limits: [Limits]) -> Bool {
  limits.are_kept(all_limits, amounts.map(amount => Int(amount))) and amounts.sum() == pot
}

pub fn Tally.new(pot: Pot, all_limits: [Limits], divisions: [List<Dollars>]) -> Tally {
  require 1 <= all_limits.size <= max_categories and can_divide(pot, all_limits)
  require every division in divisions { division.size == all_limits.size }
  claim never panics
  claim terminates
  claim result.is_of(pot, all_limits, divisions)
  claim every share in result.plan { 0 <= share <= pot }

  spreads = List.filled_by(all_limits.size, i => Spread(divisions.map(division => division[i])))
  plan = scaling.scale(pot, spreads.map(spread => spread.twice_middle), all_limits)
  Tally { spreads, plan }
}

pub fn Spread.new(amounts: [Dollars]) -> Spread {
  claim is_spread_of(result, amounts)

  // A majority never gave more than the middle, or less. So a minority can't drag it their way.
  claim 2 * amounts.count(amount => 2 * amount > result.twice_middle) <= amounts.size
  claim 2 * amounts.count(amount => 2 * amount < result.twice_middle) <= amounts.size
  claim every amount in amounts { result.lowest <= amount <= result.highest }

  if amounts.is_empty() { return Spread { lowest: 0, twice_middle: 0, highest: 0 } }
  (sorted, last) = (amounts.sorted(), amounts.size - 1)
  twice_middle = sorted[last / 2] + sorted[last - last / 2]
  Spread { lowest: sorted[0], twice_middle, highest: sorted[last] }
}

// ## What the claims mean

// Whether each range and middle is that of these divisions, and the plan follows from the middles.
pub spec fn Tally.is_of(self, pot: Int, all_limits: [Limits], divisions: [List<Dollars>]) -> Bool {
  @spreads.size == all_limits.size
    and @plan.size == all_limits.size
    and @plan.sum() == pot
    and (every i, share in @plan { all_limits[i].allows(share) })
    and follows_middles(pot, @spreads.map(spread => spread.twice_middle), all_limits, @plan)
    and every i, spread in @spreads { is_spread_of(spread, divisions.map(division => division[i])) }
}

pub spec fn is_spread_of(spread: Spread, amounts: [Dollars]) -> Bool {
  (sorted, count) = (amounts.sorted(), amounts.size)
  if count == 0 {
    return spread.lowest == 0 and spread.twice_middle == 0 and spread.highest == 0
  }

  below = if count % 2 == 1 { sorted[count / 2] } else { sorted[count / 2 - 1] }
  spread.lowest == sorted[0]
    and spread.twice_middle == below + sorted[count / 2]
    and spread.highest == sorted[count - 1]
}

pub spec fn follows_middles(
  pot: Int,
  middles: [Weight],
  all_limits: [Limits],
  plan: [Int],
) -> Bool {
  scaling.follows_rule(pot, middles, all_limits, plan)
    and if every it in all_limits { it.is_none() } {
      if every middle in middles { middle == 0 } {
        scaling.is_equal_split(pot, plan)
      } else {
        scaling.is_scaled(pot, middles, plan)
      }
    }
}
