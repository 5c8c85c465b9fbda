// The first screen, which lists the club's budgets.
import ../../src/account
import ../../src/budgets
import ./layout { Shell }

view HomeScreen() at "/" in Shell {
  live all = await Server.budgets.list()
  live me = await Server.account.me()

  <main class="flow">
    <header>
      <h1>"Budgets"</h1>
      if @me.is_treasurer { <a class="button" href="/budgets/new">"New budget"</a> }
    </header>
    if @all.is_empty() { <p class="empty">"No budgets yet"</p> }
    for budget in @all { <h2>{budget.proposal.title}</h2> }
  </main>
}
