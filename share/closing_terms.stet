// What a budget needs before it can close, in the words that the server and the page both use.
import time

pub const min_divisions = 3
pub const too_few = "A budget needs at least three divisions that count before it can close."
pub const lapsed = "This budget lapsed, because fewer than three divisions counted at its deadline."

const until = "This budget can't close until "

pub fn too_soon(wait_end: Moment) -> Text {
  "{until}{wait_end}, so that members whose divisions are set aside have time to hand in again."
}

// The server doesn't know the reader's time zone, so the page writes the time out again. Any other
// refusal is left as it is.
pub fn with_time_written(refusal: Str, write: fn(Moment) -> Text) -> Text {
  rest = refusal.strip_prefix(until) else return refusal
  sent = rest.cut(',').0
  refusal.replace(sent, write(time.parse(sent) else panic("too_soon gives a time")))
}

expect with_time_written(too_soon(Moment.from_seconds(5)), it => "{it.seconds()}")
  .contains("until 5,")

expect with_time_written("No, not now.", _ => "") == "No, not now."
