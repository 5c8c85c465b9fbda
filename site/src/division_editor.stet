// Where a member divides the pot.
import icons { Icon }
import widgets/toasts
import ../../share/factor { Weight }
import ../../share/limits { Limits }
import ../../share/money { dollars, read_dollars }
import ../../share/proposal { Dollars, Pot }
import ../../share/scaling
import ../../share/tally
import ../../src/budgets { ShownBudget }
import ./amount_row { AmountRow }
import ./held_figures { held_figures }
import ./pot_bar { PotBar }

pub view DivisionEditor(budget: ShownBudget) {
  live held = held_figures(budget)
  live pot = budget.proposal.pot
  live categories = budget.proposal.categories
  live all_limits = budget.proposal.all_limits()

  live amounts: List<Dollars> = @held.texts.map(text => read_dollars(text) else 0)
  live left = @pot - @amounts.sum()
  live is_readable = @held.texts.all(text => read_dollars(text) is not none)
  live is_within = limits.are_kept(@all_limits, @amounts.map(amount => Int(amount)))
  live is_complete = @is_readable and tally.is_complete(@amounts, @pot, @all_limits)
  live is_saved = @held.is_in and @is_readable and budget.mine?.amounts == @amounts

  fn enter(position: Int, text: Str) {
    var figures = copy @held.texts
    figures[position] = text
    @held.write(figures)
  }

  fn hand_in() {
    await @held.hand_in(@amounts)
    toasts.show("Your division is in.", kind: :success)
  }

  <form class="card" aria-label="Your division" data-never-store="" on.submit={await hand_in()}>
    <header class="row">
      <h2>"Your division"</h2>
      if @is_saved {
        <span class="badge success"><Icon name={icons.check}/>"Handed in"</span>
      } else if @held.is_in {
        <span class="badge warning">"Changes not handed in"</span>
        <button type="button" class="link small" on.click={@held.discard()}>"Discard them"</button>
      }
    </header>
    if budget.mine is some(mine) and not mine.is_counted {
      <SetAside earlier_pot={mine.pot} pot={@pot}/>
    }
    <div class="amounts">
      for i, category in @categories {
        <AmountRow
          category={category}
          own={@all_limits[i]}
          position={i}
          text={@held.texts[i]}
          pot={@pot}
          left={@left}
          on.enter={enter(i, value)}
        />
      }
    </div>
    <div class="row">
      <Shortcuts
        amounts={@amounts}
        pot={@pot}
        all_limits={@all_limits}
        may_scale={@is_readable and (not @is_within or (@left != 0 and @left != @pot))}
        on.fill={@held.write(value.map(amount => "{amount}"))}
      />
      if budget.mine is not none {
        <button type="button" class="ghost small end" on.click={await @held.withdraw()}>
          "Withdraw my division"
        </button>
      }
    </div>
    <div class="balance">
      <PotBar
        label="Your division"
        categories={@categories}
        amounts={@amounts.map(amount => Int(amount))}
        pot={@pot}
      />
      <Balance left={@left} pot={@pot} is_within={@is_within}/>
      <button class="primary" disabled={not @is_complete or @is_saved}>"Hand in"</button>
    </div>
  </form>
}

view Shortcuts(
  amounts: [Dollars],
  pot: Pot,
  all_limits: [Limits],
  may_scale: Bool,
  on.fill: List<Int>,
) {
  <button
    type="button"
    class="small"
    on.click={on.fill(scaling.scale(pot, amounts.map(_ => Weight(1)), all_limits))}
  >
    "Split equally"
  </button>
  <button
    type="button"
    class="small"
    disabled={not may_scale}
    on.click={on.fill(scaling.scale(pot, amounts.map(amount => Weight(amount)), all_limits))}
  >
    "Scale to fit the pot"
  </button>
}

view SetAside(earlier_pot: Pot, pot: Pot) {
  <p class="alert warning" role="status">
    if earlier_pot == pot {
      "The budget has changed since you handed in your division. "
    } else {
      "You divided {dollars(earlier_pot)}, and the pot is now {dollars(pot)}. "
    }
    "Your division won't count until you hand it in again."
  </p>
}

// The figure that's marked may be off the screen, so this says why a whole pot can't be handed in.
view Balance(left: Int, pot: Pot, is_within: Bool) {
  <output
    class.danger={left < 0 or (left == 0 and not is_within)}
    class.success={left == 0 and is_within}
  >
    if left > 0 {
      "{dollars(left)} left to place"
    } else if left < 0 {
      "{dollars(-left)} over the pot"
    } else if not is_within {
      "Outside a limit"
    } else {
      "All {dollars(pot)} placed"
    }
  </output>
}
