// For each category, the plan beside the member's own amount and the range of everyone's answers.
import ../../share/limits { Limits }
import ../../share/money { dollars, half_dollars, percent }
import ../../share/proposal { Category, Pot }
import ../../share/tally { Spread, Tally }
import ./pot_bar { Swatch, series }

// `mine` is empty for a member who had no division counted.
pub view ResultChart(
  categories: [Category],
  pot: Pot,
  all_limits: [Limits],
  tally: Tally,
  mine: [Int],
) {
  // Scaling can lift a category's share above its highest answer, so the axis has to fit both.
  live top =
    axis_top(max(tally.plan.max() else 0, tally.spreads.map(it => it.highest).max() else 0))

  <div class="chart">
    <div class="axis" aria-hidden="true">
      <div>
        <span>"$0"</span>
        <span class="wide-only">{dollars(@top / 2)}</span>
        <span>{dollars(@top)}</span>
      </div>
    </div>
    for i, category in categories {
      <div class="category {series(i)}" role="group" aria-label={category.name}>
        <div class="name">
          <h3><Swatch position={i}/>{category.name}</h3>
          <small class="muted">"{percent(tally.plan[i], pot)} of the pot"</small>
          if all_limits[i].in_words() is some(words) { <small class="limits">{words}</small> }
          if mine.get(i) is some(own) {
            <small class="muted gap">{compared(tally.plan[i], own)}</small>
          }
        </div>
        <div class="lines">
          <Bar
            class="plan"
            label="Plan"
            amount={tally.plan[i]}
            top={@top}
            ticks={ticks(all_limits[i], @top)}
          />
          if mine.get(i) is some(own) { <Bar class="own" label="Yours" amount={own} top={@top}/> }
          <Range spread={tally.spreads[i]} top={@top}/>
        </div>
      </div>
    }
  </div>
}

view Bar(label: Str, amount: Int, top: Int, ticks: List<Int> = [], ...div) {
  <div class="line" ...>
    <span>{label}</span>
    <div class="track">
      <div class="bar" style.width="{along(amount, top)}%"></div>
      for tick in ticks {
        <div class="tick" style.inset-inline-start="{along(tick, top)}%"></div>
      }
    </div>
    <span class="figure">{dollars(amount)}</span>
  </div>
}

view Range(spread: Spread, top: Int) {
  live middle = "The middle answer is {half_dollars(spread.twice_middle)}"

  <div class="line range">
    <span>"Range"</span>
    <div class="track" data-tip={@middle}>
      <div
        class="bar"
        style.inset-inline-start="{along(spread.lowest, top)}%"
        style.width="{along(spread.highest - spread.lowest, top)}%"
      ></div>
      <div
        class="middle"
        role="img"
        aria-label={@middle}
        style.inset-inline-start="{along(spread.twice_middle, 2 * top)}%"
      ></div>
    </div>
    <span class="figure">
      {dollars(spread.lowest)}
      if spread.highest != spread.lowest { " – {dollars(spread.highest)}" }
    </span>
  </div>
  <div class="line middle-amount">
    <span>"Middle"</span>
    <span class="figure">{half_dollars(spread.twice_middle)}</span>
  </div>
}

// A most may be far beyond any amount, so the axis isn't stretched to fit it.
fn ticks(own: Limits, top: Int) -> List<Int> {
  var found = List<Int>()
  if own.least > 0 { found.push(own.least) }
  if own.most is some(most) and most <= top and not found.has(most) { found.push(most) }
  found
}

// How far along the axis an amount is, in percent.
fn along(amount: Int, top: Int) -> F64 { 100.0 * F64(amount) / F64(top) }

// A round figure that's at least `largest`, and whose half is whole too.
fn axis_top(largest: Int) -> Int {
  var unit = 1
  while unit * 25 < largest { unit *= 10 }
  step = max(unit, 2)
  max(largest, 1).ceil_div(step) * step
}

expect [1, 7, 556, 1000, 12_345].map(axis_top) == [2, 8, 600, 1000, 13_000]

fn compared(planned: Int, own: Int) -> Text {
  if planned > own { return "{dollars(planned - own)} more than yours" }
  if planned < own { return "{dollars(own - planned)} less than yours" }
  "The same as yours"
}
