// What a treasurer sees beside an open or lapsed budget: who has handed in, and the ways to end it.
import calls
import router
import widgets/dialog
import widgets/toasts
import ../../share/closing_terms { min_divisions }
import ../../src/treasury
import ../../src/budgets { ShownBudget }
import ../../src/closing { Standing }
import ../../src/turnout { Voter }
import ./local_time { in_local_time }

// With this many divisions or fewer, the lowest, middle and highest amounts are all of them.
const revealing_count = 3

pub view TreasurerPanel(budget: ShownBudget) {
  live voters = Server.turnout.list(budget.id)
  live count = budget.division_count
  live decision =
    calls.deciding_on(Standing { id: budget.id, revision: budget.revision, division_count: @count })

  fn remind() {
    reminded = await Server.treasury.remind(budget.id)
    if reminded == 0 {
      // This asks again, since `voters` is missing or behind if its refresh has failed, and the
      // treasurer mustn't then be told that everyone has handed in.
      has_invitee = (await Server.turnout.list(budget.id)).any(it => it.progress is :invited)
      if has_invitee { return toasts.show("There's nobody to remind.") }
      return toasts.show("Everyone else has handed in.")
    }

    toasts.show(
      "A reminder is on its way to {reminded.with_noun("member", "members")}.",
      kind: :success,
    )
  }

  fn close() {
    if await dialog.confirm(
      "Close this budget?",
      detail: closing_warning(@count),
      accept: "Close it",
    ) {
      await Server.closing.close(@decision.seen) catch refusal { fail in_local_time(refusal) }
    }
  }

  fn delete() {
    detail = "Every division of it is deleted too. This can't be undone."
    if await dialog.confirm(
      "Delete this budget?",
      detail: detail,
      accept: "Delete it",
      is_destructive: true,
    ) {
      await Server.closing.delete(@decision.seen)
      router.push("/")
    }
  }

  <section class="card stack">
    <h2>"Treasurer's desk"</h2>
    if @voters is some(voters) { <Turnout voters={voters}/> }
    if not budget.is_lapsed {
      <button on.click={await remind()}>"Remind the others"</button>
      <button disabled={@count < min_divisions} on.click={await close()}>
        "Close and show the result"
      </button>
    }
    <div class="row">
      <a class="button ghost small" href="/budgets/{budget.id}/edit">"Edit budget"</a>
      <button class="ghost small end" on.click={await delete()}>"Delete budget"</button>
    </div>
  </section>
}

fn closing_warning(count: Int) -> Text {
  counted = "The plan will be made from {count.with_noun("division", "divisions")}, and the budget can't be reopened."
  if count > revealing_count {
    counted
  } else {
    "{counted} With so few, the result will show every amount that was given."
  }
}

view Turnout(voters: List<Voter>) {
  live count = voters.count(voter => voter.progress is :handed_in)

  <label>
    "{@count} of {voters.size} handed in"
    <progress max={voters.size} value={@count}></progress>
  </label>
  <ul class="voters">
    for voter in voters {
      <li>
        <span>{voter.name}</span>
        match voter.progress {
          :set_aside => <span class="status warning">"Set aside"</span>
          :not_yet => <span class="status">"Not yet"</span>
          :invited => <span class="status">"Invited"</span>
          :handed_in => <span class="status success">"In"</span>
        }
      </li>
    }
  </ul>
}
