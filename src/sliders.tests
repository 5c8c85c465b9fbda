// What the ends of a category's slider give.
import test_tabs { BrowserTab }
import server/scenarios
import ./club { at_most, between, open_limited }
import ./main { play }

with scenarios, test_tabs

// Drags from the middle to beyond one end.
fn drag_past(tab: BrowserTab, slider: Str, is_upward: Bool) {
  area = tab.bounding_box(slider)
  tab.point_at(slider, area.width / 2.0, area.height / 2.0)
  tab.pointer_down()
  tab.point_at(slider, if is_upward { area.width + 10.0 } else { -10.0 }, area.height / 2.0)
  tab.pointer_up()
}

test "dragged or by its keys, a slider goes from its least to the smaller of its most and the pot" {
  play(() => {
    (tess, id) = open_limited([at_most(1, 20_000), between(2, 1234, 5678)], pot: 12_345)
    tab = tess.open_tab("/budgets/{id}")
    is_dragged = each(false, true)
    for (name, low, high) in [
      ("Trips", 0, 12_345), ("Equipment", 0, 12_345), ("Parties", 1234, 5678),
    ] {
      slider: Text = "{name} slider"
      if is_dragged { drag_past(tab, slider, true) } else { tab.press_in(slider, "end") }
      expect tab.value("{name} in dollars") == "{high}"
      if is_dragged { drag_past(tab, slider, false) } else { tab.press_in(slider, "home") }
      expect tab.value("{name} in dollars") == "{low}"
    }
  })
}
