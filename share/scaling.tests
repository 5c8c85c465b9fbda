import ./limits { no_limits }
import ./proposal { Dollars, max_pot }

fn scale_freely(pot: Pot, weights: [Weight]) -> List<Int> {
  scale(pot, weights, no_limits(weights.size))
}

test "amounts are scaled up or down to the pot, and left alone if they total it" {
  expect scale_freely(1000, [400, 300, 100]) == [500, 375, 125]
  expect scale_freely(100, [100, 60, 40]) == [50, 30, 20]
  expect scale_freely(100, [99, 0, 1]) == [99, 0, 1]
}

test "spare dollars go to the largest remainders, and not to the largest or first amounts" {
  expect scale_freely(100, [4, 2, 1]) == [57, 29, 14]  // 57.14, 28.57 and 14.29
  expect scale_freely(10, [5, 3, 3]) == [4, 3, 3]      // 4.55, 2.73 and 2.73
}

test "of equal remainders, the first listed gets the spare dollar" {
  expect scale_freely(101, [0, 7, 7, 7]) == [0, 34, 34, 33]
  expect scale_freely(2, [1, 3]) == [1, 1]  // 0.5 and 1.5
}

test "the pot is split equally if every weight is zero" {
  expect scale_freely(100, [0, 0, 0]) == [34, 33, 33]
  expect scale_freely(2, [0, 0, 0, 0]) == [1, 1, 0, 0]
}

test "the largest pot is scaled among the most categories" {
  shares = scale_freely(max_pot, List<Weight>.filled(max_categories, 2 * max_pot))
  expect shares == List.filled(16, 41_666_667) + List.filled(8, 41_666_666)
}

test "a category with more support never gets less" (pot: Pot, weights: [Weight; 5]) {
  shares = scale_freely(pot, weights)
  for i in 0..5 {
    for j in 0..5 { expect weights[i] <= weights[j] or shares[i] >= shares[j] }
  }
}

// ## With limits

const free = Limits {}

fn at_least(least: Dollars) -> Limits { Limits { least } }
fn at_most(most: Dollars) -> Limits { Limits { most } }
fn fixed(cost: Dollars) -> Limits { Limits { least: cost, most: cost } }

test "a fixed cost is paid to the dollar, and the others share the rest" {
  all_limits = [free, free, free, fixed(3000), free, fixed(600)]
  middles: List<Weight> = [4000, 4000, 1400, 3000, 0, 600]
  expect scale(12_000, middles, all_limits) == [3575, 3574, 1251, 3000, 0, 600]
  expect scale_freely(12_000, middles) == [3693, 3692, 1292, 2769, 0, 554]
}

test "holding one category can push another to its limit, upward or downward" {
  expect scale(1000, [300, 200, 100, 100, 0], [at_most(300), at_most(320), free, free, free])
    == [300, 320, 190, 190, 0]
  expect scale(1000, [200, 220, 290, 290, 290], [at_least(200), at_least(165), free, free, free])
    == [200, 165, 212, 212, 211]
}

test "a category that would pass a limit at first isn't held if the final factor frees it" {
  expect scale(1000, [100, 100, 300], [at_least(500), at_most(150), free]) == [500, 125, 375]
  expect scale(1000, [100, 100, 800], [at_least(200), free, at_most(100)]) == [450, 450, 100]
}

test "weights of zero share equally what the others can't take, within their own limits" {
  expect scale(1000, [399, 0, 0, 0], [fixed(399), free, free, free]) == [399, 201, 200, 200]
  expect scale(1001, [0, 0, 0, 0], [at_most(100), free, free, free]) == [100, 301, 300, 300]
  expect scale(1000, [1, 0, 0, 0], [at_most(100), at_least(500), free, free])
    == [100, 500, 200, 200]
  expect scale(1000, [1, 0, 0], [at_most(900), at_least(100), free]) == [900, 100, 0]
}

test "limits that leave no choice decide the shares, whatever the weights" (weights: [Weight; 3]) {
  expect scale(1000, weights, [at_least(600), at_least(400), free]) == [600, 400, 0]
  expect scale(1000, weights, [at_most(300), at_most(300), at_most(400)]) == [300, 300, 400]
  expect scale(max_pot, weights, [fixed(0), fixed(max_pot), fixed(0)]) == [0, max_pot, 0]
}

test "the largest figures don't overflow" {
  weights = List<Weight>.filled(max_categories, 2 * max_pot)
  expect scale(max_pot, weights, List.filled(max_categories, at_most(max_pot)))
    == scale_freely(max_pot, weights)
  expect scale(max_pot, [1, 2 * max_pot], [at_most(max_pot), at_most(0)]) == [max_pot, 0]
}

// ## A plain model
// It tries every way of holding the categories, and keeps one that bears itself out.

pub fn plain_shares(pot: Int, weights: [Int], all_limits: [Limits]) -> List<Int> {
  count = weights.size
  most = all_limits.map(it => Int(it.most else (2 * pot)))
  reach = List.filled_by(count, i => if weights[i] > 0 { most[i] } else { all_limits[i].least })
  if reach.sum() < pot {
    equal = weights.map(weight => if weight == 0 { 1 } else { 0 })
    rest = List.filled_by(count, i => if weights[i] > 0 { fixed(most[i]) } else { all_limits[i] })
    return plain_shares(pot, equal, rest)
  }

  for choice in 0..3.pow(count) {
    ways = List.filled_by(count, i => choice / 3.pow(i) % 3)  // 0 is free, 1 least and 2 most.
    held = List.filled_by(count, i => [0, Int(all_limits[i].least), most[i]][ways[i]])
    left = pot - held.sum()
    total = List.filled_by(count, i => if ways[i] == 0 { weights[i] } else { 0 }).sum()
    if total == 0 and left != 0 or left < 0 { continue }

    whole = max(total, 1)
    is_borne_out = List.filled_by(count, i => {
      (wanted, low, high) = (left * weights[i], all_limits[i].least * whole, most[i] * whole)
      [low <= wanted <= high, wanted <= low, wanted >= high][ways[i]]
    })

    if is_borne_out.has(false) { continue }
    exact =
      List.filled_by(count, i => if ways[i] == 0 { left * weights[i] } else { held[i] * whole })
    var shares = exact.map(it => it / whole)
    spare = pot - shares.sum()
    for i in List.filled_by(count, i => i).sorted_by(i => -(exact[i] % whole))[..spare] {
      shares[i] += 1
    }

    return shares
  }

  panic("there's no factor")
}

// Small figures, so that ties and shares that land on a limit are common.
type Small = Int where 0 <= it <= 9

data Drawn { weight: Small, least: Small, room: Small? }

test "scaling agrees with a plain model" (drawn: [Drawn; 5], spare: Small) {
  all_limits =
    drawn.map(it => Limits { least: it.least, most: it.room.map(room => Dollars(it.least + room)) })
  weights = drawn.map(it => Weight(it.weight))
  for extra in [0, spare, 3 * spare, 7 * spare + 1] {
    pot = min(drawn.sum(it => it.least) + extra, limits.total_of_mosts(all_limits) else max_pot)
    if pot == 0 { continue }
    expect scale(pot, weights, all_limits)
      == plain_shares(pot, weights.map(it => Int(it)), all_limits)
  }
}
