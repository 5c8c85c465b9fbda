// The wait's times, as the reader's own clocks show them.
import calls { CallError }
import locale
import time
import ../../share/wait_refusals

pub fn in_local_time(refusal: CallError) -> CallError {
  wait_refusals.rewrite_time(refusal, (named, at) => match named {
    :wait_end => in_full(at)
    :suggested_deadline => as_deadline(at)
  })
}

// This rounds up, so that it never names a time that's too soon.
pub fn in_full(end: Moment) -> Text {
  locale.date_time(end.round_up(1s), date_style: :full, time_style: :medium)
}

// When the clocks go back, the form takes a time that they repeat as the first of the two, which
// would be too soon. So this moves on to the next minute that the form can take.
fn as_deadline(suggestion: Moment) -> Text {
  var deadline = suggestion
  while as_entered(deadline) < deadline { deadline += 1m }
  locale.date_time(deadline, date_style: :full)
}

// What a form makes of the date and time that the reader's clocks show at this moment.
fn as_entered(at: Moment) -> Moment {
  shown = at + (locale.utc_offset(at) else panic("a browser knows its own zone"))
  locale.moment_at(time.date(shown), time.time_of_day(shown))
    else panic("a browser knows its own zone")
}
