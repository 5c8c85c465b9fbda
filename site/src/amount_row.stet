// One category's row in a member's editor, with its field and its slider.
import ../../share/limits { Limits }
import ../../share/money { dollars, percent, read_dollars }
import ../../share/proposal { Category, Pot }
import ./pot_bar { Swatch, series }

// `left` is what the whole division has yet to place, which is negative if it's over the pot.
pub view AmountRow(
  category: Category,
  own: Limits,
  position: Int,
  text: Text,
  pot: Pot,
  left: Int,
  on.enter: Text,
) {
  live amount: Int = read_dollars(text) else 0
  live with_rest = own.nearest_to(@amount + left)
  live mistake: Text? = if read_dollars(text) is none {
    "Enter whole dollars, such as 250."
  } else {
    own.complaint(category.name, @amount)
  }

  <div class="amount {series(position)}">
    <div class="name">
      <strong><Swatch position={position}/>{category.name}</strong>
      if own.in_words() is some(words) { <small class="limits">{words}</small> }
      <small class="muted">{category.note}</small>
    </div>
    <span class="percent muted number">{percent(@amount, pot)}</span>
    <span class="input">
      <span>"$"</span>
      <input
        aria-label="{category.name} in dollars"
        aria-invalid={@mistake is not none}
        disabled={own.is_fixed()}
        inputmode="numeric"
        autocomplete="off"
        placeholder="0"
        value={text}
        on.input={on.enter(value)}
      />
    </span>
    if not own.is_fixed() {
      <Slider
        name={category.name}
        amount={@amount}
        pot={pot}
        own={own}
        on.slide={on.enter("{value}")}
      />
      <button
        type="button"
        class="link small"
        aria-label="Give {category.name} the rest"
        disabled={left == 0 or @with_rest == @amount or (@amount + left < 0 and own.least == 0)}
        on.click={on.enter("{@with_rest}")}
      >
        "Give it the rest"
      </button>
    }
    if @mistake is some(mistake) { <small class="danger" role="alert">{mistake}</small> }
  </div>
}

// Its ends are rounded outward to a step, so that dragging can reach amounts that aren't round.
view Slider(name: Str, amount: Int, pot: Pot, own: Limits, on.slide: Int) {
  live highest = own.nearest_to(pot)
  live step = slider_step(@highest - own.least)
  live first_stop = own.least / @step * @step
  live last_stop = @highest.ceil_div(@step) * @step

  // A thumb that's at an end can't be moved there, so an amount that's only near one is kept off
  // it.
  live thumb = if amount <= own.least {
    @first_stop
  } else if amount >= @highest {
    @last_stop
  } else {
    amount.clamp(@first_stop + @step, @last_stop - @step)
  }

  // The keys have handlers for an amount that's beyond an end, whose thumb doesn't move.
  <input
    type="range"
    aria-label="{name} slider"
    aria-valuetext={dollars(amount)}
    min={@first_stop}
    max={@last_stop}
    step={@step}
    value={@thumb}
    on.input={on.slide(value.clamp(own.least, @highest))}
    on.keydown.home={on.slide(own.least)}
    on.keydown.end={on.slide(@highest)}
  />
}

// Dragging lands on round numbers, with at least a hundred stops where the span allows.
fn slider_step(span: Int) -> Int {
  var step = 1
  while step * 1000 <= span { step *= 10 }
  step
}
