const noon = Moment.epoch() + 12h

fn in_hours(refusal: CallError) -> CallError {
  rewrite_time(refusal, (named, at) => "<{named.name} {at.seconds() / 3600}>")
}

test "each refusal's time can be written again, and its field stays" {
  expect in_hours(of_close(noon, false)).message.contains("until <wait_end 12>,")
  expect in_hours(of_close(noon, true)).message.ends_with("hand in again. {too_few}")

  starts_wait = each(false, true)
  refusal = in_hours(of_deadline(noon + 1h, starts_wait, noon))
  expect refusal.field == "closes_at"
  expect refusal.message.contains(
    if starts_wait { "<suggested_deadline 61>" } else { "<wait_end 13>" }
  )
}

test "a time is found whatever words are around it" {
  at = noon + each(0s, 5ms, 1.5ms)
  sentence: Text = each("{at}", "Not until {at}.", "In 48 hours, or so ({at}), Zoe can.")
  expect find_time(sentence) == ("{at}", at)
}

test "any other refusal is left as it is" {
  other = calls.invalid(each("No, not now.", "The least for {noon}, $2, is above its most, $1."))
  expect in_hours(other) == other
}
