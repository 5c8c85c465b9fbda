import ./limits { no_limits }
import ./proposal { Category, LimitEntry }

test "the middle of an odd number of amounts ignores how far out the others are" {
  expect Spread([900, 10, 40]) == Spread { lowest: 10, twice_middle: 80, highest: 900 }
  expect Spread([7]) == Spread { lowest: 7, twice_middle: 14, highest: 7 }
}

test "the middle of an even number of amounts is halfway between the two middle ones" {
  expect Spread([100, 0, 25, 10]) == Spread { lowest: 0, twice_middle: 35, highest: 100 }
}

test "the middles are scaled to the pot" {
  // The middles are 500, 300 and 100. Scaled from 900, that's 555.56, 333.33 and 111.11.
  expect Tally(1000, no_limits(3), [[600, 300, 100], [200, 300, 500], [500, 450, 50]]).plan
    == [556, 333, 111]
}

test "half dollars are kept until the scaling is done" {
  // The middles are 0.5, 0.5 and 2. Rounded down first, they'd give the third category all 3.
  expect Tally(3, no_limits(3), [[1, 0, 2], [0, 1, 2]]).plan == [1, 0, 2]
}

test "if everyone backs a different category, every middle is zero and the pot is split equally" {
  expect Tally(100, no_limits(3), [[0, 0, 100], [0, 100, 0], [100, 0, 0]]).plan == [34, 33, 33]
}

test "with no divisions, the pot is split equally" {
  expect Tally(7, no_limits(2), []).plan == [4, 3]
}

test "a majority that agrees gets exactly its division" {
  expect Tally(100, no_limits(3), [[70, 29, 1], [0, 0, 100], [70, 29, 1]]).plan == [70, 29, 1]
}

test "a plan only fits if it gives each category a share of the pot, and spends it all" {
  categories: List<Category> = [
    Category { id: 1, name: "Trips" },
    Category { id: 2, name: "Boats" },
  ]
  (asked, right) =
    (Proposal { title: "2027", pot: 100, categories }, Tally(100, no_limits(2), [[100, 0]]))
  expect right.fits(asked) and not Tally { ..right, spreads: [] }.fits(asked)

  wrong: List<List<Int>> = [[101, -1], [100], [60, 40, 0], [60, 39]]
  for plan in wrong { expect not Tally { ..right, plan }.fits(asked) }

  for entry in [LimitEntry { category_id: 1, most: 99 }, LimitEntry { category_id: 2, least: 1 }] {
    expect not right.fits(Proposal { ..asked, limits: [entry] })
  }
}
