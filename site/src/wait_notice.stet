// Says when a budget can close, in the reader's own time.
import calls { CallError }
import locale
import ../../share/closing_terms

// Give it `key={end}`, so that it starts over with each new wait.
pub view WaitNotice(end: Moment) {
  var is_over = end <= Clock.now()

  // This looks at the clock each minute, since a timer stops while the device sleeps.
  task watch_clock {
    while Clock.now() < end { await sleep(min(end - Clock.now(), 1m)) }
    @is_over = true
  }

  if not @is_over {
    <p class="alert" role="status">
      "The pot, the categories or their limits have changed, so this budget can't close until {in_full(end)}, unless every division that was set aside is handed in again or withdrawn."
    </p>
  }
}

pub fn in_local_time(refusal: CallError) -> CallError {
  CallError { ..refusal, message: closing_terms.with_time_written(refusal.message, in_full) }
}

// This rounds up, so that it never names a time that's too soon.
fn in_full(end: Moment) -> Text {
  locale.date_time(end.round_up(1s), date_style: :full, time_style: :medium)
}
