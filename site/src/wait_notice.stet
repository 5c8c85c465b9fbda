// Says when a budget can close, in the reader's own time.
import ./local_time { in_full }

// Give it `key={end}`, so that it starts over with each new wait.
pub view WaitNotice(end: Moment) {
  var is_over = end <= Clock.now()

  // This looks at the clock each minute, since a timer stops while the device sleeps.
  task watch_clock {
    while Clock.now() < end { await sleep(min(end - Clock.now(), 1m)) }
    @is_over = true
  }

  if not @is_over {
    <p class="alert" role="status">
      "The pot, the categories or their limits have changed, so this budget can't close until {in_full(end)}, unless every division that was set aside is handed in again or withdrawn."
    </p>
  }
}
