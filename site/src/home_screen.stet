// The first screen, which lists the club's budgets.
import ../../src/budgets
import ./layout { Layout }

view HomeScreen() at "/" in Layout {
  live all = await Server.budgets.list()

  <header>
    <h1>"Budgets"</h1>
    <button on.click={Server.sign_out("/")}>"Sign out"</button>
  </header>
  if @all.is_empty() { <p class="empty">"No budgets yet"</p> }
  for budget in @all { <h2>{budget.proposal.title}</h2> }
}
