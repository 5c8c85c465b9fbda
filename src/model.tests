// Plays generated seasons on the real server and on a plain model of NOTES.md, which shares no code
// with it, and compares what each member is shown after every step.
import server/scenarios { TestClient, kill, start, wait }
import ../share/limits { Limits }
import ../share/proposal { Dollars, LimitEntry, Pot }
import ../share/scaling { plain_shares }
import ./budgets
import ./club {
  at_least, at_most, closing_of, handing_in, member, revise, season, treasurer, withdrawing,
}
import ./main { play }
import ./treasury

with scenarios

type Person = ann | bo | cy | di

// A division is made by cutting the pot in two places.
type Seventh = Int where 0 <= it <= 7

type Days = Int where 1 <= it <= 4

type Step =
  | hand_in(Person, Seventh, Seventh)
  | hand_in_stale(Person)
  | withdraw(Person)
  | switch_pot
  | switch_limits
  | retitle
  | close
  | move_deadline(Days)
  | pass_day
  | pass_deadline
  | crash

type Steps = List<Step> where it.size <= 16

// `latest` has each person's last division, and `counted` has the people whose division counts.
// `unlimited` has those of them who handed it in while there were no limits.
// Time goes in whole days, and a deadline comes just before its day begins.
data Model {
  pot: Pot = 1000,
  is_limited: Bool = false,
  revision: Int = 1,
  latest: Map<Person, List<Dollars>> = Map(),
  counted: Set<Person> = Set(),
  unlimited: Set<Person> = Set(),
  stale_revision: Int = 0,  // the latest whose divisions would be set aside
  is_closed: Bool = false,
  is_lapsed: Bool = false,
  day: Int = 0,
  deadline_day: Int = 4,
  wait_start_day: Int = 0,
}

fn Model.is_open(self) -> Bool { not @is_closed and not @is_lapsed }

fn Model.has_set_aside(self) -> Bool { @latest.size > @counted.size }

fn Model.starts_wait(self, step: Step) -> Bool {
  step is :switch_pot or (not @is_limited and @unlimited.size > 0)
}

// With limits, Trips gets at least a fifth of the pot, and Equipment at most three tenths.
fn Model.least(self) -> Dollars { @pot / 5 }
fn Model.most(self) -> Dollars { @pot * 3 / 10 }

fn Model.entries(self) -> List<LimitEntry> {
  if @is_limited { [at_least(0, @least()), at_most(1, @most())] } else { [] }
}

// The amounts as they are if they keep to the limits, and otherwise some that do.
fn Model.mended(self, amounts: List<Dollars>) -> List<Dollars> {
  if not @is_limited { return amounts }
  trips = max(amounts[0], @least())
  equipment = min(amounts[1], @most())
  [trips, equipment, @pot - trips - equipment]
}

fn Model.pass(edit self, days: Int) {
  wait(24h * days)
  @day += days
  if @day >= @deadline_day {
    (@is_closed, @is_lapsed) = (@counted.size >= 3, @counted.size < 3)
  }
}

// What the counted divisions give a category, from least to most.
fn Model.answers(self, category: Int) -> List<Int> {
  var answers = List<Int>()
  for person, amounts in @latest {
    if @counted.has(person) { answers.push(amounts[category]) }
  }

  if answers.is_empty() { [0] } else { answers.sorted() }
}

fn twice_middle(sorted: [Int]) -> Int {
  if sorted.size > 2 { return twice_middle(sorted[1..sorted.size - 1]) }
  sorted[0] + sorted[sorted.size - 1]
}

fn Model.plan(self) -> List<Int> {
  var middles = List.filled_by(3, category => twice_middle(@answers(category)))
  if @is_limited {
    return plain_shares(@pot, middles, [
      Limits { least: @least() },
      Limits { most: @most() },
      Limits {},
    ])
  }

  if middles.sum() == 0 { middles = [1, 1, 1] }
  total = middles.sum()
  var plan = middles.map(middle => @pot * middle / total)
  by_remainder = [0, 1, 2].sorted_by(category => -(@pot * middles[category] % total))
  spare = @pot - plan.sum()
  for category in by_remainder[..spare] { plan[category] += 1 }
  plan
}

data Club { tess: TestClient, members: List<TestClient>, id: Text, began: Moment }

fn just_before(day: Int, began: Moment) -> Moment { began + 24h * day - 1h }

fn Club.take_step(self, edit model: Model, step: Step) {
  match step {
    :hand_in(person, one, other) => {
      (low, high) = (model.pot * min(one, other) / 7, model.pot * max(one, other) / 7)
      wanted = [low, high - low, model.pot - high].map(amount => Dollars(amount))
      amounts = model.mended(wanted)
      if amounts != wanted and model.is_open() {
        expect @members[Int(person)].send(handing_in(@id, wanted, model.revision)) fails e
          and e.message
            == if wanted[0] < model.least() {
              "Trips has to get at least ${model.least()}."
            } else {
              "Equipment can get at most ${model.most()}."
            }
      }

      reply = @members[Int(person)].post_call(handing_in(@id, amounts, model.revision))
      expect (reply.status() == 200) == model.is_open() and reply.status() < 500
      if not model.is_open() { return }
      model.latest[person] = amounts
      model.counted.add(person)
      if not model.is_limited { model.unlimited.add(person) }
    }
    :hand_in_stale(person) => {
      stale = handing_in(@id, [model.pot, 0, 0], model.stale_revision)
      ending = if model.is_closed { "has closed" } else { "lapsed" }
      expect @members[Int(person)].send(stale) fails e
        and e.message.contains(if model.is_open() { "check your amounts" } else { ending })
    }
    :withdraw(person) => {
      reply = @members[Int(person)].post_call(withdrawing(@members[Int(person)], @id))
      expect (reply.status() == 200) == model.is_open() and reply.status() < 500
      if not model.is_open() { return }
      _ = model.latest.swap_remove(person)
      model.counted.swap_remove(person)
      model.unlimited.swap_remove(person)
    }
    :switch_pot | :switch_limits | :retitle | :move_deadline(_) | :close if model.is_closed => {
      expect revise(@tess, @id, it => { it.pot = 5 }) fails e and e.message.contains("has closed")
    }
    :switch_pot | :switch_limits | :retitle if model.is_lapsed => {
      expect revise(@tess, @id, it => { it.pot = 5 }) fails e and e.message.contains("passed")
    }
    :switch_pot | :switch_limits
        if model.starts_wait(step)
          and model.latest.size > 0
          and model.deadline_day <= model.day + 2 => {
      expect revise(@tess, @id, it => if step is :switch_pot {
        it.pot += 5
      } else {
        it.limits = [at_most(2, 5)]
      }) fails e and e.message.contains("The 48 hours run from when the edit is saved")
    }
    :switch_pot | :switch_limits => {
      if model.starts_wait(step) { model.wait_start_day = model.day }
      if step is :switch_pot or not model.is_limited { model.stale_revision = model.revision }
      if step is :switch_limits {
        model.is_limited = not model.is_limited
        for person in model.unlimited { model.counted.swap_remove(person) }
      } else {
        model.pot = if model.pot == 1000 { 10 } else { 1000 }
        model.counted = Set()
      }

      model.revision += 1
      model.unlimited = Set()
      revise(@tess, @id, it => { (it.pot, it.limits) = (model.pot, model.entries()) })
    }
    :retitle => revise(@tess, @id, it => { it.title = "{it.title}!" })
    :move_deadline(days) => {
      deadline = just_before(model.day + days, @began)
      if model.has_set_aside() and model.day + days <= model.wait_start_day + 2 {
        expect revise(@tess, @id, it => { it.closes_at = deadline }) fails e
          and e.message.contains("can't close until")
        return
      }

      revise(@tess, @id, it => { it.closes_at = deadline })
      (model.deadline_day, model.is_lapsed) = (model.day + days, false)
    }
    :close => {
      is_waiting = model.has_set_aside() and model.day < model.wait_start_day + 2
      model.is_closed = model.counted.size >= 3 and not is_waiting
      reply = @tess.post_call(closing_of(@tess, @id))
      expect (reply.status() == 200) == model.is_closed and reply.status() < 500
    }
    :pass_day => model.pass(1)
    :pass_deadline => model.pass(max(0, model.deadline_day - model.day))
    :crash => {
      kill()
      start([])
    }
  }
}

fn Club.expect_to_match(self, model: Model) {
  for person in Person.all {
    shown = @members[Int(person)].send(Server.budgets.one(@id))
    expect shown.proposal.pot == model.pot and shown.division_count == model.counted.size
    expect shown.mine?.amounts == model.latest.get(person)
    expect (shown.mine?.is_counted == true) == model.counted.has(person)
    expect (shown.outcome is not none) == model.is_closed and shown.is_lapsed == model.is_lapsed
    expect (shown.wait_end is not none) == model.has_set_aside()

    outcome = shown.outcome else continue
    expect outcome.tally.plan == model.plan() and outcome.division_count == model.counted.size
    for category, spread in outcome.tally.spreads {
      answers = model.answers(category)
      expect spread.lowest == answers[0] and spread.highest == answers[answers.size - 1]
      expect spread.twice_middle == twice_middle(answers)
    }
  }
}

// Everyone hands in first and the deadline comes last, or most seasons would end with no result
// worth comparing.
test "the server agrees with a plain model" (
  first_cuts: [(Seventh, Seventh); 4],
  is_limited: Bool,
  steps: Steps,
) {
  set_time_limit(5m)
  play(() => {
    (tess, began) = (treasurer(), Clock.now())
    var model = Model { is_limited }
    var asked = season(closes_at: just_before(Model {}.deadline_day, began))
    asked.limits = model.entries()
    id = tess.send(Server.treasury.open(asked))
    real = Club { tess, members: Person.all.map(person => member(person.name)), id, began }
    opening = List.filled_by(4, i => Step.hand_in(Person.all[i], first_cuts[i].0, first_cuts[i].1))
    for step in opening + steps + [Step.pass_deadline] {
      real.take_step(edit model, step)
      real.expect_to_match(model)
    }
  })
}
