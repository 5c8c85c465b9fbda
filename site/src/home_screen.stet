// The first screen has the budgets that are open or have lapsed, and then the plans of those that
// have closed.
import icons { Icon }
import locale
import widgets/relative_time { RelativeTime }
import ../../share/closing_terms
import ../../share/money { dollars }
import ../../src/account
import ../../src/budget { Outcome }
import ../../src/budgets { ShownBudget }
import ./layout { Shell }
import ./pot_bar { Legend, PotBar }

view HomeScreen() at "/" in Shell {
  live all = await Server.budgets.list()
  live me = await Server.account.me()

  <main class="flow">
    <header>
      <hgroup>
        <h1>"Budgets"</h1>
        <p>"Everyone divides the whole pot. The middle becomes the plan."</p>
      </hgroup>
      if @me.is_treasurer {
        <a class="button" class.primary={@all.is_empty()} href="/budgets/new">
          <Icon name={icons.plus}/>"New budget"
        </a>
      }
    </header>
    if @all.is_empty() { <NoBudgets is_treasurer={@me.is_treasurer}/> }
    for budget in @all if budget.outcome is none { <OpenCard budget={budget}/> }
    if @all.any(budget => budget.outcome is not none) { <h2>"Agreed plans"</h2> }
    for budget in @all {
      if budget.outcome is some(outcome) { <PlanCard budget={budget} outcome={outcome}/> }
    }
  </main>
}

view NoBudgets(is_treasurer: Bool) {
  <div class="empty">
    <Icon name={icons.wallet}/>
    <h2>"No budgets yet"</h2>
    <p>
      if is_treasurer {
        "Open one with this year's pot, and invite the club from People."
      } else {
        "You'll get an email when your treasurer opens one."
      }
    </p>
  </div>
}

view OpenCard(budget: ShownBudget) {
  live asked = budget.proposal
  live is_in = budget.mine?.is_counted == true

  <article class="card open">
    <div class="about">
      <h2>{@asked.title}</h2>
      <p class="pot">{dollars(@asked.pot)}</p>
      <p>"For {locale.list(@asked.categories.map(category => Text(category.name)))}"</p>
      <p class="muted facts">
        "{budget.division_count.with_noun("division", "divisions")} in"
        if not budget.is_lapsed and @asked.closes_at is some(end) {
          " · closes " <RelativeTime at={end}/>
        }
      </p>
      if budget.is_lapsed { <p class="alert warning">{closing_terms.lapsed}</p> }
    </div>
    <div class="next">
      if @is_in {
        <span class="status success">"Your division is in"</span>
      } else if budget.mine is not none {
        <span class="status warning">"The budget changed, so yours was set aside"</span>
      } else if not budget.is_lapsed {
        <span class="status">"Yours isn't in yet"</span>
      }
      <a
        class="button"
        class.primary={not @is_in and not budget.is_lapsed}
        href="/budgets/{budget.id}"
      >
        if budget.is_lapsed {
          "See the budget"
        } else if @is_in {
          "Review your division"
        } else {
          "Divide the pot"
        }
        <Icon name={icons.arrow_right}/>
      </a>
    </div>
  </article>
}

view PlanCard(budget: ShownBudget, outcome: Outcome) {
  live asked = budget.proposal

  <a class="card stack agreed" href="/budgets/{budget.id}" aria-label="The plan for {@asked.title}">
    <div class="row">
      <h3>{@asked.title}</h3>
      <span class="muted end facts">
        "{dollars(@asked.pot)} · {outcome.division_count.with_noun("division", "divisions")} · {locale.moment_date(outcome.closed_at)}"
      </span>
    </div>
    <PotBar
      label="The plan"
      categories={@asked.categories}
      amounts={outcome.tally.plan}
      pot={@asked.pot}
    />
    <Legend categories={@asked.categories} amounts={outcome.tally.plan}/>
  </a>
}
