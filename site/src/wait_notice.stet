// Says when a budget can close, in the reader's own time.
import calls { CallError }
import locale
import time
import ../../share/closing_terms { before_suggestion, before_wait_end, with_time_written }

// Give it `key={end}`, so that it starts over with each new wait.
pub view WaitNotice(end: Moment) {
  var is_over = end <= Clock.now()

  // This looks at the clock each minute, since a timer stops while the device sleeps.
  task watch_clock {
    while Clock.now() < end { await sleep(min(end - Clock.now(), 1m)) }
    @is_over = true
  }

  if not @is_over {
    <p class="alert" role="status">
      "The pot, the categories or their limits have changed, so this budget can't close until {in_full(end)}, unless every division that was set aside is handed in again or withdrawn."
    </p>
  }
}

pub fn in_local_time(refusal: CallError) -> CallError {
  message = with_time_written(refusal.message, before_wait_end, in_full)
  CallError { ..refusal, message: with_time_written(message, before_suggestion, as_deadline) }
}

// This rounds up, so that it never names a time that's too soon.
fn in_full(end: Moment) -> Text {
  locale.date_time(end.round_up(1s), date_style: :full, time_style: :medium)
}

// When the clocks go back, the form takes a time that they repeat as the first of the two, which
// would be too soon. So this moves on to the next minute that the form can take.
fn as_deadline(suggestion: Moment) -> Text {
  var deadline = suggestion
  while as_entered(deadline) < deadline { deadline += 1m }
  locale.date_time(deadline, date_style: :full)
}

// What a form makes of the date and time that the reader's clocks show at this moment.
fn as_entered(at: Moment) -> Moment {
  shown = at + (locale.utc_offset(at) else panic("a browser knows its own zone"))
  locale.moment_at(time.date(shown), time.time_of_day(shown))
    else panic("a browser knows its own zone")
}
