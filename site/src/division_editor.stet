// Where a member divides the pot.
import calls { Seen }
import icons { Icon }
import json { Json }
import storage
import widgets/toasts
import ../../share/factor { Weight }
import ../../share/limits { no_limits }
import ../../share/money { dollars, percent, read_dollars }
import ../../share/proposal { Category, Dollars, Pot }
import ../../share/scaling
import ../../share/tally
import ../../src/budgets { OwnDivision, ShownBudget }
import ../../src/divisions
import ./pot_bar { PotBar, Swatch, series }

// What's been typed but not handed in, which lasts as long as the tab. It's by category id, so that
// it keeps its meaning if the categories change meanwhile. `revision` is what it was written for.
data Typed { texts: Map<Int, Text> = Map(), revision: Int? = none }

Typed is Json

pub view DivisionEditor(budget: ShownBudget) {
  live typed = storage.slot("division-{budget.id}", Typed {}, area: :session)

  // If the budget changes under the figures, this stays behind until a refusal has said so.
  var written_for = @typed.value.revision else budget.revision

  live pot = budget.proposal.pot
  live categories = budget.proposal.categories
  live texts =
    @categories.map(it => @typed.value.texts.get(it.id) else saved_text(budget.mine, it.id))
  live amounts: List<Dollars> = @texts.map(text => read_dollars(text) else 0)
  live left = @pot - @amounts.sum()
  live is_readable = @texts.all(text => read_dollars(text) is not none)
  live is_complete =
    @is_readable and tally.is_complete(@amounts, @pot, budget.proposal.all_limits())
  live is_in = budget.mine?.is_counted == true
  live is_saved = @is_in and @is_readable and budget.mine?.amounts == @amounts

  // A draft has every figure, so it stays whole whatever becomes of the division that it began
  // from.
  fn keep(figures: [Text]) {
    if @is_in and @typed.value.texts.is_empty() { @written_for = budget.revision }
    var draft = Typed { revision: @written_for }
    for i, category in @categories { draft.texts[category.id] = figures[i] }
    @typed.set(draft)
  }

  fn enter(position: Int, text: Str) {
    var figures = copy @texts
    figures[position] = text
    keep(figures)
  }

  // This asks the server, since a handler's `budget` stays as it was at the press.
  fn catch_up() {
    @written_for = (await Server.budgets.one(budget.id)).revision
    keep(@texts)
  }

  fn hand_in() {
    sent = copy @typed.value

    // allow(unchecked-edit): No refresh changes `written_for`, and deciding_on forgets at a reload.
    await Server.divisions.hand_in(budget.id, Seen.of(@written_for), @amounts) catch refusal {
      if refusal.code == "changed_elsewhere" { await catch_up() }
      fail refusal
    }

    if @typed.value == sent { @typed.set(Typed {}) }
    toasts.show("Your division is in.", kind: :success)
  }

  fn withdraw() {
    mine = budget.mine else panic("only a division that's in can be withdrawn")

    // allow(unchecked-edit): Only this member can have replaced it, so they know of any that's shown.
    await Server.divisions.withdraw(budget.id, Seen.of(mine.receipt))
    keep(@texts)  // In this handler, `budget` still has the division.
  }

  <form class="card" aria-label="Your division" data-never-store="" on.submit={await hand_in()}>
    <header class="row">
      <h2>"Your division"</h2>
      if @is_saved {
        <span class="badge success"><Icon name={icons.check}/>"Handed in"</span>
      } else if @is_in {
        <span class="badge warning">"Changes not handed in"</span>
        <button type="button" class="link small" on.click={@typed.set(Typed {})}>
          "Discard them"
        </button>
      }
    </header>
    if budget.mine is some(mine) and not mine.is_counted {
      <SetAside earlier_pot={mine.pot} pot={@pot}/>
    }
    <div class="amounts">
      for i, category in @categories {
        <AmountRow
          category={category}
          position={i}
          text={@texts[i]}
          pot={@pot}
          left={@left}
          on.enter={enter(i, value)}
        />
      }
    </div>
    <div class="row">
      <Shortcuts
        amounts={@amounts}
        pot={@pot}
        may_scale={@is_readable and @left != 0 and @left != @pot}
        on.fill={keep(value.map(amount => "{amount}"))}
      />
      if budget.mine is not none {
        <button type="button" class="ghost small end" on.click={await withdraw()}>
          "Withdraw my division"
        </button>
      }
    </div>
    <div class="balance">
      <PotBar
        label="Your division"
        categories={@categories}
        amounts={@amounts.map(amount => Int(amount))}
        pot={@pot}
      />
      <Balance left={@left} pot={@pot}/>
      <button class="primary" disabled={not @is_complete or @is_saved}>"Hand in"</button>
    </div>
  </form>
}

fn saved_text(mine: OwnDivision?, category_id: Int) -> Text {
  division = mine else return ""
  position = division.category_ids.find(category_id) else return ""
  "{division.amounts[position]}"
}

view Shortcuts(amounts: [Dollars], pot: Pot, may_scale: Bool, on.fill: List<Int>) {
  <button
    type="button"
    class="small"
    on.click={on.fill(scaling.scale(pot, amounts.map(_ => Weight(1)), no_limits(amounts.size)))}
  >
    "Split equally"
  </button>
  <button
    type="button"
    class="small"
    disabled={not may_scale}
    on.click={on.fill(
      scaling.scale(pot, amounts.map(amount => Weight(amount)), no_limits(amounts.size))
    )}
  >
    "Scale to fit the pot"
  </button>
}

view SetAside(earlier_pot: Pot, pot: Pot) {
  <p class="alert warning" role="status">
    if earlier_pot == pot {
      "The budget has changed since you handed in your division. "
    } else {
      "You divided {dollars(earlier_pot)}, and the pot is now {dollars(pot)}. "
    }
    "Your division won't count until you hand it in again."
  </p>
}

view Balance(left: Int, pot: Pot) {
  <output class.danger={left < 0} class.success={left == 0}>
    if left > 0 {
      "{dollars(left)} left to place"
    } else if left < 0 {
      "{dollars(-left)} over the pot"
    } else {
      "All {dollars(pot)} placed"
    }
  </output>
}

// `left` is what the whole division has yet to place, which is negative if it's over the pot.
view AmountRow(category: Category, position: Int, text: Text, pot: Pot, left: Int, on.enter: Text) {
  live amount: Int = read_dollars(text) else 0
  live is_unreadable = read_dollars(text) is none

  <div class="amount {series(position)}">
    <div class="name">
      <strong><Swatch position={position}/>{category.name}</strong>
      <small class="muted">{category.note}</small>
    </div>
    <span class="percent muted number">{percent(@amount, pot)}</span>
    <span class="input">
      <span>"$"</span>
      <input
        aria-label="{category.name} in dollars"
        aria-invalid={@is_unreadable}
        inputmode="numeric"
        autocomplete="off"
        placeholder="0"
        value={text}
        on.input={on.enter(value)}
      />
    </span>
    <input
      type="range"
      aria-label="{category.name} slider"
      aria-valuetext={dollars(@amount)}
      min="0"
      max={pot}
      step={slider_step(pot)}
      value={@amount}
      on.input={on.enter("{value}")}
    />
    <button
      type="button"
      class="link small"
      aria-label="Give {category.name} the rest"
      disabled={left == 0 or @amount + left < 0}
      on.click={on.enter("{@amount + left}")}
    >
      "Give it the rest"
    </button>
    if @is_unreadable {
      <small class="danger" role="alert">"Enter whole dollars, such as 250."</small>
    }
  </div>
}

// Dragging lands on round numbers, with at least a hundred stops where the pot allows.
fn slider_step(pot: Pot) -> Int {
  var step = 1
  while step * 1000 <= pot { step *= 10 }
  step
}
