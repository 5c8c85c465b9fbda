// What a member sees once a budget has closed.
import browser
import icons { Icon }
import locale
import ../../share/limits { no_limits }
import ../../share/money { dollars, percent }
import ../../src/budget { Outcome }
import ../../src/budgets { ShownBudget }
import ./pot_bar { PotBar }
import ./result_chart { ResultChart }
import ./working { Working }

pub view ClosedBudget(budget: ShownBudget, outcome: Outcome) {
  live pot = budget.proposal.pot
  live categories = budget.proposal.categories
  live all_limits = budget.proposal.all_limits()
  live has_limits = @all_limits != no_limits(@categories.size)
  live mine = counted_amounts(budget)

  <dl class="stats">
    <div><dt>"The pot"</dt><dd>{dollars(@pot)}</dd></div>
    <div><dt>"Divisions counted"</dt><dd>"{outcome.division_count}"</dd></div>
    <div><dt>"Closed"</dt><dd>{locale.moment_date(outcome.closed_at)}</dd></div>
  </dl>

  // Only an old store can reach this, with a budget that closed before a close needed three
  // divisions.
  if outcome.division_count == 0 {
    <p class="alert warning">"No division was in by the deadline, so the pot is split equally."</p>
  } else if outcome.tally.spreads.all(it => it.twice_middle == 0) {
    <p class="alert">
      "Every category's middle amount was $0, so the pot is split {if @has_limits { "as equally as the limits allow" } else { "equally" }}."
    </p>
  }
  <section class="card stack">
    <hgroup>
      <h2>"The club's plan"</h2>
      <p>
        if not @mine.is_empty() {
          "It spends {percent(overlap(outcome.tally.plan, @mine), @pot)} of the pot just as you would have."
        } else if budget.mine is not none {
          "The pot, the categories or their limits changed after you handed in your division, so it wasn't counted."
        } else {
          "You didn't hand in a division."
        }
      </p>
    </hgroup>
    <div class="labeled-bars">
      <strong>"Plan"</strong>
      <PotBar label="The plan" categories={@categories} amounts={outcome.tally.plan} pot={@pot}/>
      if not @mine.is_empty() {
        <span class="muted">"Yours"</span>
        <PotBar label="Your division" categories={@categories} amounts={@mine} pot={@pot}/>
      }
    </div>
    <ResultChart
      categories={@categories}
      pot={@pot}
      all_limits={@all_limits}
      tally={outcome.tally}
      mine={@mine}
    />
    <small class="muted">
      "Each range runs from the lowest answer to the highest, and its ring marks the middle one."
      if @has_limits { " A tick on the plan's line marks a limit." }
    </small>
  </section>
  <section class="card stack">
    <header class="row">
      <h2>"How it was worked out"</h2>
      <button
        class="end"
        on.click={Files.download(
          File([working.as_csv(budget.proposal, outcome.tally)], "plan.csv")
        )}
      >
        <Icon name={icons.download}/>
        "Download CSV"
      </button>
    </header>
    <Working categories={@categories} pot={@pot} all_limits={@all_limits} tally={outcome.tally}/>
  </section>
}

fn counted_amounts(budget: ShownBudget) -> List<Int> {
  if budget.mine is some(mine) and mine.is_counted { mine.amounts.map(it => Int(it)) } else { [] }
}

// The dollars that both put in the same category.
fn overlap(plan: [Int], mine: [Int]) -> Int {
  List.filled_by(plan.size, i => min(plan[i], mine[i])).sum()
}
