// What a budget needs before it can close, in the words that the server and the page both use.
import time

pub const min_divisions = 3
pub const too_few = "A budget needs at least three divisions that count before it can close."
pub const lapsed = "This budget lapsed, because fewer than three divisions counted at its deadline."

// A refusal that begins with one of these goes on with a time and a comma.
pub const before_wait_end = "This budget can't close until "
pub const before_suggestion = "This edit gives members whose divisions are set aside 48 hours to hand in again, and the budget can't close sooner. The 48 hours run from when the edit is saved, so try a deadline of "

pub fn too_soon(wait_end: Moment) -> Text {
  "{before_wait_end}{wait_end}, so that members whose divisions are set aside have time to hand in again."
}

// For an edit that would start the wait itself, which has no end to name yet.
pub fn too_soon_after_edit(suggestion: Moment) -> Text {
  "{before_suggestion}{suggestion}, and save within the hour."
}

// The server doesn't know the reader's time zone, so the page writes the time that follows `lead`
// out again. Any other refusal is left as it is.
pub fn with_time_written(refusal: Str, lead: Str, write: fn(Moment) -> Text) -> Text {
  rest = refusal.strip_prefix(lead) else return refusal
  sent = rest.cut(',').0
  refusal.replace(sent, write(time.parse(sent) else panic("a time follows each lead")))
}

expect with_time_written(too_soon(Moment.from_seconds(5)), before_wait_end, it => "{it.seconds()}")
  .contains("until 5,")

expect with_time_written("No, not now.", before_wait_end, _ => "") == "No, not now."
