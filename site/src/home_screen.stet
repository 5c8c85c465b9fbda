// The first screen, which lists the club's budgets.
import ../../src/budgets
import ./layout { Shell }

view HomeScreen() at "/" in Shell {
  live all = await Server.budgets.list()

  <main class="flow">
    <h1>"Budgets"</h1>
    if @all.is_empty() { <p class="empty">"No budgets yet"</p> }
    for budget in @all { <h2>{budget.proposal.title}</h2> }
  </main>
}
