// One budget, which a member divides while it's open, and whose result they see once it has closed.
import icons { Icon }
import locale
import widgets/relative_time { RelativeTime }
import ../../share/closing_terms { min_divisions }
import ../../share/money { dollars }
import ../../src/account
import ../../src/budgets { ShownBudget }
import ./division_editor { DivisionEditor }
import ./layout { Shell }
import ./result { ClosedBudget }
import ./treasurer_panel { TreasurerPanel }
import ./wait_notice { WaitNotice }

view BudgetScreen(id: Text) at "/budgets/{id}" in Shell {
  live budget = await Server.budgets.one(id)
  live me = await Server.account.me()
  live asked = @budget.proposal

  <title>{@asked.title}</title>
  <main class="flow">
    <hgroup>
      <h1>{@asked.title}</h1>
      if not @asked.note.is_blank() { <p class="note">{@asked.note}</p> }
    </hgroup>
    if @budget.outcome is some(outcome) {
      <ClosedBudget budget={@budget} outcome={outcome}/>
    } else if @budget.is_lapsed {
      <LapsedBudget budget={@budget} is_treasurer={@me.is_treasurer}/>
    } else {
      <OpenBudget budget={@budget} is_treasurer={@me.is_treasurer}/>
    }
  </main>
}

view OpenBudget(budget: ShownBudget, is_treasurer: Bool) {
  <dl class="stats">
    <div><dt>"The pot"</dt><dd>{dollars(budget.proposal.pot)}</dd></div>
    <div><dt>"Divisions in"</dt><dd>"{budget.division_count}"</dd></div>
    <div>
      <dt>"Closes"</dt>
      if budget.proposal.closes_at is some(end) {
        <dd><RelativeTime at={end}/></dd>
        <dd>{locale.date_time(end)}</dd>
      } else {
        <dd>"No deadline"</dd>
        <dd>"A treasurer will close it"</dd>
      }
    </div>
  </dl>
  if budget.division_count < min_divisions { <p class="alert">{closing_terms.too_few}</p> }
  if budget.wait_end is some(end) { <WaitNotice key={end} end={end}/> }
  <div class="with-aside">
    <DivisionEditor key={budget.id} budget={budget}/>
    <aside class="stack">
      if is_treasurer { <TreasurerPanel budget={budget}/> }
      <section class="card stack">
        <h2><Icon name={icons.lock}/>" Sealed until the close"</h2>
        <p class="muted">
          "Nobody else can see your amounts, not even a treasurer, and you can change them until the close."
        </p>
        <p class="muted">
          "Then everyone sees each category's lowest, middle and highest amount, with no names. If only a few divisions are in, those can give yours away."
        </p>
      </section>
    </aside>
  </div>
}

view LapsedBudget(budget: ShownBudget, is_treasurer: Bool) {
  <dl class="stats">
    <div><dt>"The pot"</dt><dd>{dollars(budget.proposal.pot)}</dd></div>
    <div><dt>"Divisions in"</dt><dd>"{budget.division_count}"</dd></div>
    if budget.proposal.closes_at is some(end) {
      <div><dt>"Lapsed"</dt><dd>{locale.moment_date(end)}</dd></div>
    }
  </dl>
  <div class.with-aside={is_treasurer}>
    <section class="card stack">
      <h2>"No plan was made"</h2>
      <p class="alert warning">{closing_terms.lapsed}</p>
      <p>
        "{closing_terms.too_few} Any that were handed in stay in, and stay secret. A treasurer can open it again by giving it a later deadline, or none."
      </p>
    </section>
    if is_treasurer { <aside><TreasurerPanel budget={budget}/></aside> }
  </div>
}
