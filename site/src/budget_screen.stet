// One budget.
import ../../src/account
import ../../src/budgets
import ./layout { Shell }

view BudgetScreen(id: Text) at "/budgets/{id}" in Shell {
  live budget = await Server.budgets.one(id)
  live me = await Server.account.me()

  <title>{@budget.proposal.title}</title>
  <main class="flow">
    <h1>{@budget.proposal.title}</h1>
    if @me.is_treasurer {
      <a class="button" href="/budgets/{id}/edit">"Edit budget"</a>
    }
  </main>
}
