// Where a member divides the pot.
import calls { Seen }
import icons { Icon }
import json { Json }
import storage
import widgets/toasts
import ../../share/factor { Weight }
import ../../share/limits { Limits }
import ../../share/money { dollars, read_dollars }
import ../../share/proposal { Dollars, Pot }
import ../../share/scaling
import ../../share/tally
import ../../src/budgets { OwnDivision, ShownBudget }
import ../../src/divisions
import ./amount_row { AmountRow }
import ./pot_bar { PotBar }

// What's been typed but not handed in, which lasts as long as the tab. It's by category id, so that
// it keeps its meaning if the categories change meanwhile. `revision` is what it was written for.
data Typed { texts: Map<Int, Text> = Map(), revision: Int? = none }

Typed is Json

// A division that this tab has asked to withdraw. It's stored before the request is sent, since the
// reply may never come. It isn't a draft yet, since the division may stay in.
data Withdrawal { receipt: Text, amounts: Map<Int, Int>, revision: Int }

Withdrawal is Json

pub view DivisionEditor(budget: ShownBudget) {
  live typed = storage.slot("division-{budget.id}", Typed {}, area: :session)
  live withdrawal = storage.slot<Withdrawal?>("withdrawal-{budget.id}", none, area: :session)

  // If the budget changes under the figures, this stays behind until a refusal has said so.
  var written_for = @typed.value.revision else budget.revision

  live pot = budget.proposal.pot
  live categories = budget.proposal.categories
  live all_limits = budget.proposal.all_limits()
  live texts = List.filled_by(@categories.size, i => {
    figure_for(@categories[i].id, @all_limits[i], @typed.value, budget.mine)
  })

  live amounts: List<Dollars> = @texts.map(text => read_dollars(text) else 0)
  live left = @pot - @amounts.sum()
  live is_readable = @texts.all(text => read_dollars(text) is not none)
  live is_within = limits.are_kept(@all_limits, @amounts.map(amount => Int(amount)))
  live is_complete = @is_readable and tally.is_complete(@amounts, @pot, @all_limits)
  live is_in = budget.mine?.is_counted == true
  live is_saved = @is_in and @is_readable and budget.mine?.amounts == @amounts

  // A draft has every figure, so it stays whole whatever becomes of the division that it began
  // from.
  fn keep(figures: [Text]) {
    if @is_in and @typed.value.texts.is_empty() { @written_for = budget.revision }
    var draft = Typed { revision: @written_for }
    for i, category in @categories { draft.texts[category.id] = figures[i] }
    @typed.set(draft)
  }

  fn enter(position: Int, text: Str) {
    var figures = copy @texts
    figures[position] = text
    keep(figures)
  }

  // This asks the server, since a handler's `budget` stays as it was at the press.
  fn catch_up() {
    @written_for = (await Server.budgets.one(budget.id)).revision
    keep(@texts)
  }

  fn hand_in() {
    sent = copy @typed.value

    // allow(unchecked-edit): No refresh changes `written_for`, and deciding_on forgets at a reload.
    await Server.divisions.hand_in(budget.id, Seen.of(@written_for), @amounts) catch refusal {
      if refusal.code == "changed_elsewhere" { await catch_up() }
      fail refusal
    }

    if @typed.value == sent { @typed.set(Typed {}) }
    toasts.show("Your division is in.", kind: :success)
  }

  fn withdraw() {
    mine = budget.mine else panic("only a division that's in can be withdrawn")
    sent = Withdrawal {
      receipt: mine.receipt,
      amounts: amounts_by_id(mine),
      revision: if mine.is_counted { budget.revision } else { @written_for },
    }

    @withdrawal.set(copy sent)

    // allow(unchecked-edit): Only this member can have replaced it, so they know of any that's shown.
    await Server.divisions.withdraw(budget.id, Seen.of(mine.receipt))
    keep_withdrawn(sent)
  }

  // Anything that has been typed stays as it is.
  fn keep_withdrawn(withdrawn: Withdrawal) {
    var draft = copy @typed.value
    for id, amount in withdrawn.amounts {
      if not draft.texts.has(id) { draft.texts[id] = "{amount}" }
    }

    @written_for = draft.revision else withdrawn.revision
    draft.revision = @written_for
    @typed.set(draft)
  }

  // With no reply, the budget still shows what became of the division: it's in, gone or replaced.
  task follow_withdrawal {
    restart on budget.mine?.receipt

    sent = copy @withdrawal.value else return
    if budget.mine?.receipt == sent.receipt { return }
    if budget.mine is none { keep_withdrawn(sent) }
    @withdrawal.set(none)
  }

  <form class="card" aria-label="Your division" data-never-store="" on.submit={await hand_in()}>
    <header class="row">
      <h2>"Your division"</h2>
      if @is_saved {
        <span class="badge success"><Icon name={icons.check}/>"Handed in"</span>
      } else if @is_in {
        <span class="badge warning">"Changes not handed in"</span>
        <button type="button" class="link small" on.click={@typed.set(Typed {})}>
          "Discard them"
        </button>
      }
    </header>
    if budget.mine is some(mine) and not mine.is_counted {
      <SetAside earlier_pot={mine.pot} pot={@pot}/>
    }
    <div class="amounts">
      for i, category in @categories {
        <AmountRow
          category={category}
          own={@all_limits[i]}
          position={i}
          text={@texts[i]}
          pot={@pot}
          left={@left}
          on.enter={enter(i, value)}
        />
      }
    </div>
    <div class="row">
      <Shortcuts
        amounts={@amounts}
        pot={@pot}
        all_limits={@all_limits}
        may_scale={@is_readable and (not @is_within or (@left != 0 and @left != @pot))}
        on.fill={keep(value.map(amount => "{amount}"))}
      />
      if budget.mine is not none {
        <button type="button" class="ghost small end" on.click={await withdraw()}>
          "Withdraw my division"
        </button>
      }
    </div>
    <div class="balance">
      <PotBar
        label="Your division"
        categories={@categories}
        amounts={@amounts.map(amount => Int(amount))}
        pot={@pot}
      />
      <Balance left={@left} pot={@pot} is_within={@is_within}/>
      <button class="primary" disabled={not @is_complete or @is_saved}>"Hand in"</button>
    </div>
  </form>
}

fn amounts_by_id(division: OwnDivision) -> Map<Int, Int> {
  var amounts = Map<Int, Int>()
  for i, id in division.category_ids { amounts[id] = division.amounts[i] }
  amounts
}

fn figure_for(category_id: Int, own: Limits, typed: Typed, mine: OwnDivision?) -> Text {
  if own.is_fixed() { return "{own.least}" }
  if typed.texts.get(category_id) is some(text) { return text }
  if mine is some(division) and division.category_ids.find(category_id) is some(position) {
    return "{division.amounts[position]}"
  }

  if own.least > 0 { "{own.least}" } else { "" }
}

view Shortcuts(
  amounts: [Dollars],
  pot: Pot,
  all_limits: [Limits],
  may_scale: Bool,
  on.fill: List<Int>,
) {
  <button
    type="button"
    class="small"
    on.click={on.fill(scaling.scale(pot, amounts.map(_ => Weight(1)), all_limits))}
  >
    "Split equally"
  </button>
  <button
    type="button"
    class="small"
    disabled={not may_scale}
    on.click={on.fill(scaling.scale(pot, amounts.map(amount => Weight(amount)), all_limits))}
  >
    "Scale to fit the pot"
  </button>
}

view SetAside(earlier_pot: Pot, pot: Pot) {
  <p class="alert warning" role="status">
    if earlier_pot == pot {
      "The budget has changed since you handed in your division. "
    } else {
      "You divided {dollars(earlier_pot)}, and the pot is now {dollars(pot)}. "
    }
    "Your division won't count until you hand it in again."
  </p>
}

// The figure that's marked may be off the screen, so this says why a whole pot can't be handed in.
view Balance(left: Int, pot: Pot, is_within: Bool) {
  <output
    class.danger={left < 0 or (left == 0 and not is_within)}
    class.success={left == 0 and is_within}
  >
    if left > 0 {
      "{dollars(left)} left to place"
    } else if left < 0 {
      "{dollars(-left)} over the pot"
    } else if not is_within {
      "Outside a limit"
    } else {
      "All {dollars(pot)} placed"
    }
  </output>
}
