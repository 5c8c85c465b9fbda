// The refusals that the wait brings. The server doesn't know the reader's time zone, so each names
// a time in UTC, which the page writes out again. They can be reworded in any way that keeps that
// time in.
import calls { CallError }
import time
import ./closing_terms { time_to_answer, too_few }

pub type NamedTime = wait_end | suggested_deadline

fn wording(named: NamedTime, at: Str) -> Text {
  match named {
    :wait_end => "This budget can't close until {at}, so that members whose divisions are set aside have time to hand in again."
    :suggested_deadline => "This edit gives members whose divisions are set aside 48 hours to hand in again, and the budget can't close sooner. The 48 hours run from when the edit is saved, so try a deadline of {at}, and save within the hour."
  }
}

// ## On the server

pub fn of_close(wait_end: Moment, has_too_few: Bool) -> CallError {
  reason = wording(:wait_end, "{wait_end}")
  calls.invalid(if has_too_few { "{reason} {too_few}" } else { reason })
}

// A wait that a refused edit would have started moves with each try, so its end is no use to name.
pub fn of_deadline(wait_end: Moment, starts_wait: Bool, now: Moment) -> CallError {
  reason = if starts_wait {
    wording(:suggested_deadline, "{suggested_deadline(now)}")
  } else {
    wording(:wait_end, "{wait_end}")
  }

  calls.invalid(reason, field: "closes_at")
}

// The spare hour is for saving the edit again, and the form only takes whole minutes.
fn suggested_deadline(tried_at: Moment) -> Moment {
  claim every saved_at: Moment {
    if saved_at <= tried_at + 1h { saved_at + 48h <= result }
  }

  (tried_at + time_to_answer + 1h).round_up(1m)
}

// ## On the page

// Puts `write`'s words in place of the time in a refusal from above. Any other is left as it is,
// even if it quotes a category's name that looks like a time.
pub fn rewrite_time(refusal: CallError, write: fn(NamedTime, Moment) -> Text) -> CallError {
  (sent, at) = find_time(refusal.message) else return refusal
  named =
    NamedTime.all.first_where(it => refusal.message.contains(wording(it, sent))) else return refusal
  CallError { ..refusal, message: refusal.message.replace(sent, write(named, at)) }
}

const digits = ascii_set("0123456789")

// A time is found by its own form, as in 2027-03-03T10:00:00.000Z, whatever is around it.
fn find_time(text: Str) -> (Text, Moment)? {
  for word in text.words() {
    start = word.find_in(digits) else continue
    sent: Text = "{word[start..].cut('Z').0}Z"
    if time.parse(sent) is some(at) { return (sent, at) }
  }

  none
}
