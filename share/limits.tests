import ./proposal { max_categories, max_pot }

const free = Limits {}

test "a looser limit rules nothing out, and a tighter one does" {
  earlier = [Limits { least: 500 }, Limits { most: 200 }, free]
  expect rules_nothing_out(1000, earlier, earlier)
  expect rules_nothing_out(1000, earlier, [Limits { least: 499 }, Limits { most: 201 }, free])
  expect rules_nothing_out(1000, earlier, no_limits(3))
  expect not rules_nothing_out(1000, earlier, [Limits { least: 501 }, free, free])
  expect not rules_nothing_out(1000, earlier, [free, Limits { most: 199 }, free])
  expect not rules_nothing_out(1000, earlier, no_limits(each(2, 4)))
}

test "a limit that the pot and the other limits already imply rules nothing out" {
  excess = each(0, 1)
  (earlier, later) = each(
    ([free, free], [free, Limits { most: 1000 - excess }]),
    ([Limits { least: 600 }, free], [free, Limits { most: 400 - excess }]),
    ([Limits { most: 300 }, free], [free, Limits { least: 700 + excess }]),
  )
  expect rules_nothing_out(1000, earlier, later) == (excess == 0)
}

test "the largest figures don't overflow" {
  widest = List.filled(max_categories, Limits { most: max_pot })
  expect rules_nothing_out(max_pot, no_limits(max_categories), widest)
  expect rules_nothing_out(max_pot, widest, no_limits(max_categories))
}

// Small figures, so that every division can be tried.
type Small = Int where 0 <= it <= 4

data Drawn { least: Small, room: Small? }

fn Drawn.limits(self) -> Limits {
  Limits { least: @least, most: @room.map(room => Dollars(@least + room)) }
}

fn every_division(pot: Int, all: [Limits]) -> List<List<Int>> {
  var found = List<List<Int>>()
  for first in 0..=pot {
    for second in 0..=pot - first { found.push([first, second, pot - first - second]) }
  }

  found.filter(amounts => are_kept(all, amounts))
}

test "it agrees with trying every division" (drawn: [Drawn; 3], replacement: Drawn) {
  earlier = drawn.map(it => it.limits())
  for pot in 1..=14 {
    divisions = every_division(pot, earlier)
    if divisions.is_empty() { continue }
    for position in 0..3 {
      var later = copy earlier
      later[position] = replacement.limits()
      expect rules_nothing_out(pot, earlier, later) == divisions.all(it => are_kept(later, it))
    }
  }
}
