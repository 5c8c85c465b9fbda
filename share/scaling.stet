// Scaling amounts so that they total a pot exactly, by the method of largest remainders.
import ./proposal { Pot, max_categories, max_pot }

// Only the proportions between weights matter. The largest is a whole pot in half dollars.
pub type Weight = Int where 0 <= it <= 2 * max_pot

// Divides the pot in proportion to the weights, or equally if they're all zero.
pub fn scale(pot: Pot, weights: [Weight]) -> List<Int> {
  require 1 <= weights.size <= max_categories
  claim result.size == weights.size and result.sum() == pot
  claim if weights.sum() > 0 {
    is_scaled(pot, weights, result)
  } else {
    is_equal_split(pot, result)
  }

  // No category is left in debt, or gets money that has no support while another has some.
  claim every share in result { share >= 0 }
  claim every i, weight in weights {
    if weight == 0 and weights.sum() > 0 { result[i] == 0 }
  }

  if weights.sum() > 0 {
    by_largest_remainders(pot, weights)
  } else {
    split_equally(pot, weights.size)
  }
}

// The first categories get the dollars that don't divide evenly.
pub fn split_equally(pot: Pot, count: Size) -> List<Int> {
  require count >= 1
  claim result.size == count and result.sum() == pot and is_equal_split(pot, result)

  var shares = List<Int>()
  for i in 0..count {
    invariant shares.sum() == i * (pot / count) + min(i, pot % count)

    shares.push(pot / count + if i < pot % count { 1 } else { 0 })
  }

  shares
}

// A category's exact share is pot * weight / total. To stay in whole numbers, `owed` has what each
// is still short of that, times the total.
fn by_largest_remainders(pot: Pot, weights: [Weight]) -> List<Int> {
  require weights.size <= max_categories and weights.sum() > 0
  claim result.size == weights.size and result.sum() == pot and is_scaled(pot, weights, result)

  total = weights.sum()
  var shares = List<Int>(), owed = List<Int>()
  for at, weight in weights {
    invariant shares.sum() * total + owed.sum() == pot * weights[..at].sum()

    shares.push(pot * weight / total)
    owed.push(pot * weight % total)
  }

  while shares.sum() < pot {
    invariant shares.sum() <= pot and shares.sum() * total + owed.sum() == pot * total
    invariant every i in 0..weights.size {
      shares[i] == rounded_down(pot, weights, i) and owed[i] == remainder(pot, weights, i)
        or shares[i] == rounded_down(pot, weights, i) + 1 and owed[i] < 0
    }

    // Each category that has had its spare dollar had a better right to it than any that hasn't.
    invariant every i in 0..weights.size {
      every j in 0..weights.size {
        if owed[i] < 0 and owed[j] >= 0 { comes_first(pot, weights, i, j) }
      }
    }

    next = most_owed(owed)
    shares[next] += 1
    owed[next] -= total
  }

  shares
}

// The position of the largest, or of the first that ties for that.
fn most_owed(owed: [Int]) -> Size {
  require not owed.is_empty()
  claim result < owed.size
  claim every i, other in owed {
    other < owed[result] or other == owed[result] and result <= i
  }

  var best: Size = 0
  for i, amount in owed {
    if amount > owed[best] { best = i }
  }

  best
}

// ## What the claims mean

// Each share is its exact figure rounded down, plus at most one spare dollar. No category gets a
// spare dollar ahead of one with a better right to it.
pub spec fn is_scaled(pot: Int, weights: [Weight], shares: [Int]) -> Bool {
  shares.size == weights.size and weights.sum() > 0 and every i, share in shares {
    share == rounded_down(pot, weights, i)
      or share == rounded_down(pot, weights, i) + 1
        and remainder(pot, weights, i) > 0
        and every j, other in shares {
          other > rounded_down(pot, weights, j) or comes_first(pot, weights, i, j)
        }
  }
}

pub spec fn is_equal_split(pot: Int, shares: [Int]) -> Bool {
  every i, share in shares {
    share == pot / shares.size + if i < pot % shares.size { 1 } else { 0 }
  }
}

spec fn comes_first(pot: Int, weights: [Weight], i: Int, j: Int) -> Bool {
  remainder(pot, weights, i) > remainder(pot, weights, j)
    or remainder(pot, weights, i) == remainder(pot, weights, j) and i < j
}

spec fn rounded_down(pot: Int, weights: [Weight], i: Int) -> Int {
  pot * weights[i] / weights.sum()
}

spec fn remainder(pot: Int, weights: [Weight], i: Int) -> Int { pot * weights[i] % weights.sum() }
