// Plays generated steps in a member's editor, and compares it with a plain model of what they'd
// expect.
import test_tabs { BrowserTab }
import server/scenarios { TestClient, wait }
import ../share/proposal { Dollars }
import ./budgets
import ./club { member, open_season, revise }
import ./main { play }

// What the member's tab is doing while a treasurer changes the budget.
type Meanwhile = watching | sending | away

type Hundreds = Int where 0 <= it <= 3
type Step = write(Hundreds) | hand_in | reload | revise(Meanwhile)
type Steps = List<Step> where it.size <= 8

// `is_warning_due` is whether the budget has changed under these figures, with no refusal since.
data Model {
  figures: List<Dollars> = [],
  counted: List<Dollars>? = none,
  has_draft: Bool = false,
  is_warning_due: Bool = false,
}

data Desk { tess: TestClient, ann: TestClient, tab: BrowserTab, id: Text }

fn Desk.take_step(self, edit model: Model, step: Step) {
  match step {
    :write(hundreds) => {
      model.figures = [100 * hundreds, 1000 - 100 * hundreds, 0]
      model.has_draft = true
      @tab.type("Trips in dollars", "{model.figures[0]}")
      @tab.type("Equipment in dollars", "{model.figures[1]}")
    }
    :hand_in => @hand_in(edit model)
    :reload => {
      @tab.reload()
      model.is_warning_due = model.is_warning_due and model.has_draft
    }
    :revise(meanwhile) => {
      model.counted = none
      model.is_warning_due = model.has_draft or meanwhile is not :away
      if meanwhile is :away { @tab.click("How it works") }
      if meanwhile is :sending {
        @tab.set_network(:late_request(1s), optional: true)
        @hand_in(edit model)
        @tab.set_network(:ok)
      }

      revise(@tess, @id, it => { it.categories[2].name = "{it.categories[2].name}!" })
      if meanwhile is :away { @tab.visit("/budgets/{@id}") }
    }
  }

  wait(3s)
}

fn Desk.hand_in(self, edit model: Model) {
  if @tab.is_disabled("Hand in") { return }
  @tab.click("Hand in")
  if not model.is_warning_due { model.counted = model.figures }
  model.has_draft = model.is_warning_due
  model.is_warning_due = false
}

fn Desk.expect_to_match(self, model: Model) {
  mine = @ann.send(Server.budgets.one(@id)).mine
  expect model.counted == if mine?.is_counted == true { mine?.amounts } else { none }
  expect @tab.is_enabled("Hand in") == (model.counted != model.figures)
}

test "the editor agrees with a plain model" (steps: Steps) with scenarios, test_tabs {
  set_time_limit(5m)
  play(() => {
    ((tess, id), ann) = (open_season(), member("ann"))
    desk = Desk { tess, ann, tab: ann.open_tab("/budgets/{id}"), id }
    var model = Model {}
    for step in [Step.write(1)] + steps + [Step.hand_in] {
      desk.take_step(edit model, step)
      desk.expect_to_match(model)
    }
  })
}
