// The mail that tells members what has happened to a budget. No mail has anyone's amounts in it.
import error
import json { Json }
import smtp
import server/jobs
import server/mail
import server/members { Member }
import server/saved_state { Tx }
import ../share/money { dollars }
import ../share/proposal { Proposal }
import ./budget { Budget, Stage }
import ./mail_settings { Mailer }
import ./roles { Role }
import ./state { database, State }
import ./turnout { Progress }

pub type News = opened | set_aside | reminder | closed | lapsed | reopened | kept

// Until an invitation is accepted, its address may be a stranger's.
table concerns(news: News, progress: Progress, stage: Stage) -> Bool {
  _                      | :invited               | _          => false
  :closed or :lapsed     | _                      | _          => true
  :opened                | :not_yet               | :under_way => true
  :set_aside             | :set_aside             | :under_way => true
  :kept                  | :handed_in             | :under_way => true
  :reminder or :reopened | :not_yet or :set_aside | :under_way => true
  _                      | _                      | _          => false
}

data Letter { news: News, budget_id: Text, member_id: Text }

Letter is Json { is_saved = true }

data Letters {}

Letters is jobs.Queue {
  name = "announcements"
  Value = Letter
}

// Queues a mail to each member whom the news concerns, and returns how many that is.
pub fn announce(db: State, edit tx: Tx, budget_id: Str, news: News) -> ignorable Int {
  told = tx.members.list().items.filter(member => {
    is_in_audience(news, member, tx.user_id)
      and budget_to_tell_of(db, budget_id, news, member) is not none
  })

  for member in told {
    Letters {}.add(edit tx, budget_id, Letter { news, budget_id, member_id: member.id })
  }

  told.size
}

// A lapse is for the treasurers. Any other news is for everyone but whoever made it.
fn is_in_audience(news: News, member: Member, maker_id: Str) -> Bool {
  if news is :lapsed { member.role >= Role.treasurer.rank() } else { member.id != maker_id }
}

// The budget that the news is of, or none if there's no reason to tell this member. That's asked
// when a mail is queued, and again when it's sent, which may be much later.
fn budget_to_tell_of(db: State, budget_id: Str, news: News, member: Member) -> Budget? {
  if not turnout.has_a_say(member) { return none }
  budget = try db.budgets.get(budget_id)
  progress = turnout.progress_of(db, budget_id, budget, member)
  if concerns(news, progress, budget.stage()) { budget } else { none }
}

// Runs until the server stops. account_mail logs what's wrong with the settings.
pub fn send_queued() {
  mailer = mail_settings.mailer() catch _ { return }
  site_url = mail_settings.site_url() catch _ { return }
  Letters {}.run_calls(database, :one_peer, job => send(mailer, site_url, job.value))
}

fn send(mailer: Mailer, site_url: Href, letter: Letter) {
  member = database.members().get(letter.member_id) else return
  budget = budget_to_tell_of(database.state(), letter.budget_id, letter.news, member) else return
  (subject, text) = wording(letter.news, budget.proposal)
  link: Href = "{site_url}/budgets/{letter.budget_id}"
  deliver(mailer, member, subject, "{text}\n\n{link}\n")
}

// A claim in main.stet has all mail go through this, apart from the codes in account_mail.
fn deliver(mailer: Mailer, member: Member, subject: Str, text: Str) {
  proved require not member.invited and not member.disabled and member.role >= Role.member.rank()

  address =
    smtp.Address.parse_international(member.name) else fail jobs.give_up(error.other("bad address"))
  message = smtp.Mail {
    sender: smtp.Mailbox { name: "The Middle Budget", address: mailer.sender },
    to: [smtp.Mailbox { name: "", address }],
    subject,
    text,
  }

  jobs.require_sent(mail.try_send_smtp(mailer.relay, "", message))
}

// Returns the subject and the text.
fn wording(news: News, asked: Proposal) -> (Text, Text) {
  (title, pot) = (asked.title, dollars(asked.pot))
  match news {
    :opened | :reopened => ("A new budget is open", "{title} is open. How would you divide {pot}?")
    :set_aside => (
      "Please hand in your division again",
      "{title} has changed, so your division of it no longer counts.\nThe pot is {pot}.",
    )
    :kept => (
      "Your division still counts",
      "The limits for {title} have changed, and your division still counts.\nYou needn't do anything, but you may change it until the close.",
    )
    :reminder =>
      ("Your division isn't in yet", "{title} is still open. How would you divide {pot}?")
    :closed => ("The club's plan is ready", "{title} has closed. See how the club divided {pot}.")
    :lapsed => (
      "A budget has lapsed",
      "{title} lapsed, because fewer than three divisions counted at its deadline.\nEdit it to open it again, or delete it.",
    )
  }
}
