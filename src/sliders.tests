// What the ends of a category's slider give.
import test_tabs { BrowserTab }
import server/scenarios
import ../share/proposal { Limit, LimitEntry, Pot }
import ./club { at_most, between, open_limited }
import ./main { play }

with scenarios, test_tabs

test "a slider stops at its limits, and reaches them even if they aren't round" {
  play(() => {
    (tess, id) = open_limited([between(0, 1234, 5678)], pot: 10_000)
    tab = tess.open_tab("/budgets/{id}")
    expect tab.attribute("Trips slider", "min") == "1230"
    expect tab.attribute("Trips slider", "max") == "5680"
    for (dragged_to, figure) in [("5680", "5678"), ("2000", "2000"), ("1230", "1234")] {
      tab.type("Trips slider", dragged_to)
      expect tab.value("Trips in dollars") == figure
    }
  })
}

// Drags from the middle to beyond one end.
fn drag_past(tab: BrowserTab, slider: Str, is_upward: Bool) {
  area = tab.bounding_box(slider)
  tab.point_at(slider, area.width / 2.0, area.height / 2.0)
  tab.pointer_down()
  tab.point_at(slider, if is_upward { area.width + 10.0 } else { -10.0 }, area.height / 2.0)
  tab.pointer_up()
}

test "dragged or by its keys, a slider goes from its least to the smaller of its most and the pot" {
  play(() => {
    (tess, id) = open_limited([at_most(1, 20_000), between(2, 1234, 5678)], pot: 12_345)
    tab = tess.open_tab("/budgets/{id}")
    is_dragged = each(false, true)
    for (name, low, high) in [
      ("Trips", 0, 12_345), ("Equipment", 0, 12_345), ("Parties", 1234, 5678),
    ] {
      slider: Text = "{name} slider"
      if is_dragged { drag_past(tab, slider, true) } else { tab.press_in(slider, "end") }
      expect tab.value("{name} in dollars") == "{high}"
      if is_dragged { drag_past(tab, slider, false) } else { tab.press_in(slider, "home") }
      expect tab.value("{name} in dollars") == "{low}"
    }
  })
}

// A browser rounds a thumb to a step, and reports nothing if it's moved to where it already is. So
// this starts from figures that are near each end too.
fn expect_exact_ends(pot: Pot, least: Limit, most: Limit?) {
  (tess, id) = open_limited([LimitEntry { category_id: 11, least, most }], pot: pot)
  tab = tess.open_tab("/budgets/{id}")
  (low, high): (Int, Int) = (least, min(most else pot, pot))
  for (figure, key, bound) in [(low, "home", "min"), (high, "end", "max")] {
    far_end = tab.attribute("Trips slider", bound) else panic("a slider has both")
    for start in [figure - 1, figure, figure + 1].filter(it => 0 <= it <= 1_000_000_000) {
      tab.type("Trips in dollars", "{start}")
      if low <= start <= high {
        expect (tab.value("Trips slider") == far_end) == (start == figure)
      }

      tab.press_in("Trips slider", key)
      expect tab.value("Trips in dollars") == "{figure}"
    }

    tab.type("Trips in dollars", "{(low + high) / 2}")
    tab.type("Trips slider", far_end)
    expect tab.value("Trips in dollars") == "{figure}"
  }
}

test "a slider's ends are exact for any pot and limits" (pot: Pot, one: Limit, other: Limit?) {
  set_time_limit(5m)
  least = min(min(one, other else one), pot)
  if other == least { return }  // A fixed cost has no slider.
  play(() => expect_exact_ends(pot, least, other))
}

test "a slider's ends are exact when they're a dollar from a step, or at the extremes" {
  set_time_limit(5m)
  cases: List<(Pot, Limit, Limit?)> = [
    (12_301, 0, none),
    (12_399, 1, 12_400),
    (12_345, 1239, 5671),
    (12_345, 12_345, none),
    (999_999_999, 0, none),
    (1_000_000_000, 1, 1_000_000_000),
    (1, 0, none),
  ]
  (pot, least, most) = cases[each(0..cases.size)]
  play(() => expect_exact_ends(pot, least, most))
}
