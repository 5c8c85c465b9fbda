// Plays generated steps in a member's editor, and compares it with a plain model of what they'd
// expect.
import test_tabs { BrowserTab }
import server/scenarios { TestClient, wait }
import ../share/proposal { Dollars }
import ./budgets
import ./club { handing_in, member, open_season, revise }
import ./main { play }

// What the member's tab is doing while a treasurer changes the budget.
type Meanwhile = watching | sending | away

type Hundreds = Int where 0 <= it <= 3

type Step =
  | write(Hundreds)
  | mistype
  | hand_in
  | hand_in_elsewhere(Hundreds)
  | discard
  | withdraw
  | reload
  | revise(Meanwhile)

type Steps = List<Step> where it.size <= 8

// `is_warning_due` is whether the budget has changed under these figures, with no refusal since.
data Model {
  figures: List<Dollars> = [0, 0, 0],
  is_mistyped: Bool = false,
  counted: List<Dollars>? = none,
  has_draft: Bool = false,
  is_warning_due: Bool = false,
}

fn Model.is_saved(self) -> Bool { @counted == @figures and not @is_mistyped }

data Desk { tess: TestClient, ann: TestClient, tab: BrowserTab, id: Text }

fn Desk.take_step(self, edit model: Model, step: Step) {
  match step {
    :write(hundreds) => {
      untouched = model.figures[2]
      model.figures = [100 * hundreds, 1000 - 100 * hundreds - untouched, untouched]
      (model.has_draft, model.is_mistyped) = (true, false)
      @tab.type("Trips in dollars", "{model.figures[0]}")
      @tab.type("Equipment in dollars", "{model.figures[1]}")
    }
    :mistype => {
      (model.has_draft, model.is_mistyped) = (true, true)
      @tab.type("Trips in dollars", "12.50")
    }
    :hand_in => @hand_in(edit model)
    :hand_in_elsewhere(hundreds) => {
      amounts: List<Dollars> = [0, 1000 - 100 * hundreds, 100 * hundreds]
      @ann.send(handing_in(@id, amounts, @ann.send(Server.budgets.one(@id)).revision))
      model.counted = amounts
      if not model.has_draft { model = Model { figures: amounts, counted: amounts } }
    }
    :discard => {
      amounts = model.counted else return
      if model.is_saved() { return }
      @tab.click("Discard them")
      model = Model { figures: amounts, counted: amounts }
    }
    :withdraw => {
      if model.counted is none { return }
      @tab.click("Withdraw my division")
      (model.counted, model.has_draft) = (none, true)
    }
    :reload => {
      @tab.reload()
      model.is_warning_due = model.is_warning_due and model.has_draft
    }
    :revise(meanwhile) => {
      model.counted = none
      model.is_warning_due = model.has_draft or meanwhile is not :away
      if meanwhile is :away { @tab.click("How it works") }
      if meanwhile is :sending {
        @tab.set_network(:late_request(1s), optional: true)
        @hand_in(edit model)
        @tab.set_network(:ok)
      }

      revise(@tess, @id, it => { it.categories[2].name = "{it.categories[2].name}!" })
      if meanwhile is :away { @tab.visit("/budgets/{@id}") }
    }
  }

  wait(3s)
}

fn Desk.hand_in(self, edit model: Model) {
  if @tab.is_disabled("Hand in") { return }
  @tab.click("Hand in")
  if not model.is_warning_due { model.counted = model.figures }
  model.has_draft = model.is_warning_due
  model.is_warning_due = false
}

fn Desk.expect_to_match(self, model: Model) {
  shown = @ann.send(Server.budgets.one(@id))
  expect model.counted == if shown.mine?.is_counted == true { shown.mine?.amounts } else { none }

  var expected: List<Text> = model.figures.map(figure => "{figure}")
  if model.is_mistyped { expected[0] = "12.50" }
  expect shown.proposal.categories.map(it => @tab.value("{it.name} in dollars")) == expected
  expect @tab.is_visible("Handed in") == model.is_saved()
  expect @tab.is_disabled("Hand in") == (model.is_saved() or model.is_mistyped)
}

test "the editor agrees with a plain model" (steps: Steps) with scenarios, test_tabs {
  set_time_limit(5m)
  play(() => {
    ((tess, id), ann) = (open_season(), member("ann"))
    desk = Desk { tess, ann, tab: ann.open_tab("/budgets/{id}"), id }
    desk.tab.type("Parties in dollars", "0")
    var model = Model {}
    for step in [Step.write(0), Step.hand_in] + steps + [Step.hand_in] {
      desk.take_step(edit model, step)
      desk.expect_to_match(model)
    }
  })
}
