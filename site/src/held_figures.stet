// What a tab holds of its member's division, and the calls that change that. It stores two things
// for each budget, until it's closed or its member signs out:
// - The draft is what they've typed or withdrawn, and haven't handed in since. The editor shows it
//   over the division that the server has.
// - The withdrawal is a division that they've asked to take back. It's never shown. It joins the
//   draft if it goes through, and is dropped if a newer division takes its place.
import calls { Seen }
import json { Json }
import storage
import ../../share/proposal { Dollars }
import ../../src/budgets { ShownBudget }
import ../../src/divisions
import ./figures { Figures }

data Withdrawal { receipt: Text, figures: Figures }

Withdrawal is Json {
  is_saved = true
  version = 2

  fn upgrade(take earlier: WithdrawalV1) -> Withdrawal {
    texts: List<Text> = earlier.amounts.values().map(amount => "{amount}")
    figures = Figures(earlier.amounts.keys(), texts, earlier.revision)
    Withdrawal { receipt: earlier.receipt, figures }
  }
}

// A tab that was open under an earlier release may still hold one of these.
data WithdrawalV1 { receipt: Text, amounts: Map<Int, Int>, revision: Int }

WithdrawalV1 is Json

pub helper held_figures(budget: ShownBudget) {
  live draft = storage.slot("division-{budget.id}", Figures {}, area: :session)
  live withdrawal = storage.slot<Withdrawal?>("withdrawal-{budget.id}", none, area: :session)

  // The revision that Hand in sends: the draft's, or with no draft the one that its member last
  // saw. If the budget changes under them, this stays behind until a refusal has said so.
  var written_for = @draft.value.revision else budget.revision

  pub live is_in = budget.mine?.is_counted == true

  // A division that counts is good for the budget as it is now.
  live handed_in = if budget.mine is some(mine) {
    revision = if @is_in { budget.revision } else { @written_for }
    Figures(mine.category_ids, mine.amounts.map(amount => "{amount}"), revision)
  } else {
    Figures {}
  }

  pub live texts = @draft.value.over(@handed_in).for_fields(budget.proposal)

  // Nothing else changes the draft or `written_for`.
  fn set_draft(figures: Figures) {
    @written_for = figures.revision else @written_for
    @draft.set(figures)
  }

  // A draft has every figure, so it stays whole whatever becomes of the division that it began
  // from.
  pub fn write(figures: [Text]) {
    starts_afresh = @is_in and @draft.value.texts.is_empty()
    revision = if starts_afresh { budget.revision } else { @written_for }
    set_draft(Figures(budget.proposal.categories.map(it => it.id), figures, revision))
  }

  pub fn discard() { set_draft(Figures {}) }

  pub fn hand_in(amounts: List<Dollars>) {
    sent = copy @draft.value

    // allow(unchecked-edit): No refresh changes `written_for`, and deciding_on forgets at a reload.
    await Server.divisions.hand_in(budget.id, Seen.of(@written_for), amounts) catch refusal {
      if refusal.code == "changed_elsewhere" { await catch_up() }
      fail refusal
    }

    if @draft.value == sent { discard() }
  }

  // Makes what's shown a draft for the latest revision. This asks the server which that is, since
  // `budget` may not have heard yet.
  fn catch_up() {
    latest = await Server.budgets.one(budget.id)
    set_draft(Figures { ..@draft.value, revision: latest.revision })
    write(@texts)
  }

  // The withdrawal is stored before it's sent, since the reply may never come.
  pub fn withdraw() {
    mine = budget.mine else panic("only a division that's in can be withdrawn")
    sent = Withdrawal { receipt: mine.receipt, figures: @handed_in }
    @withdrawal.set(copy sent)

    // allow(unchecked-edit): Only this member can have replaced it, so they know of any that's shown.
    await Server.divisions.withdraw(budget.id, Seen.of(mine.receipt))
    went_through(sent)
  }

  task follow_withdrawal {
    restart on budget.mine?.receipt

    sent = copy @withdrawal.value else return
    if budget.mine?.receipt == sent.receipt { return }
    if budget.mine is none { went_through(sent) }
    @withdrawal.set(none)
  }

  // The tab learns this from the reply or from the budget, and needs both. The reply can be lost,
  // and the budget never shows the division gone if a newer one comes from another device first.
  // Anything that has been typed stays as it is, so hearing it twice does no harm.
  fn went_through(sent: Withdrawal) { set_draft(@draft.value.over(sent.figures)) }
}
