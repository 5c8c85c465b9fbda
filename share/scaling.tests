test "amounts are scaled up or down to the pot, and left alone if they total it" {
  expect scale(1000, [400, 300, 100]) == [500, 375, 125]
  expect scale(100, [100, 60, 40]) == [50, 30, 20]
  expect scale(100, [99, 0, 1]) == [99, 0, 1]
}

test "spare dollars go to the largest remainders, and not to the largest or first amounts" {
  expect scale(100, [4, 2, 1]) == [57, 29, 14]  // 57.14, 28.57 and 14.29
  expect scale(10, [5, 3, 3]) == [4, 3, 3]      // 4.55, 2.73 and 2.73
}

test "of equal remainders, the first listed gets the spare dollar" {
  expect scale(101, [0, 7, 7, 7]) == [0, 34, 34, 33]
  expect scale(2, [1, 3]) == [1, 1]  // 0.5 and 1.5
}

test "the pot is split equally if every weight is zero" {
  expect scale(100, [0, 0, 0]) == [34, 33, 33]
  expect scale(2, [0, 0, 0, 0]) == [1, 1, 0, 0]
}

test "the largest pot is scaled among the most categories" {
  shares = scale(max_pot, List<Weight>.filled(max_categories, 2 * max_pot))
  expect shares == List.filled(16, 41_666_667) + List.filled(8, 41_666_666)
}

test "a category with more support never gets less" (pot: Pot, weights: [Weight; 5]) {
  shares = scale(pot, weights)
  for i in 0..5 {
    for j in 0..5 { expect weights[i] <= weights[j] or shares[i] >= shares[j] }
  }
}
