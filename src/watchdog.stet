// A line's timers. They only make the relay act sooner or give up, and never decide whose reply is
// whose. All are fractions or multiples of the time that a clerk waits, which is `timeout`.

pub type Alarm =
  | probe    // Send a marker, since the last may have been skipped, or an idle line may have died.
  | overdue  // The open questions are overdue.
  | dead     // The line is no use any more.

pub type Watchdog {
  timeout: Duration,
  since: MonotonicTime,                 // when the line last became ready, or stopped being so
  pub readonly is_ready: Bool = false,  // whether the line has had the echo that it was waiting for
  probe_after: Duration,
  pub readonly is_overdue: Bool = false,  // whether it has owed that echo for too long
}

// How long the host may take over a batch before its replies are overdue.
pub fn overdue_after(timeout: Duration) -> Duration { timeout * 3 / 10 }

// Starts by waiting for an echo.
pub fn Watchdog.new(timeout: Duration, now: MonotonicTime) -> Watchdog {
  Watchdog { timeout, since: now, probe_after: timeout / 10 }
}

pub fn Watchdog.expect_echo(edit self, now: MonotonicTime) { self = Watchdog(@timeout, now) }

pub fn Watchdog.rest(edit self, now: MonotonicTime) {
  @is_ready = true
  @is_overdue = false
  @since = now
}

fn Watchdog.next(self) -> (Duration, Alarm) {
  if @is_ready { return (@timeout, :probe) }
  patience = overdue_after(@timeout)
  dead_after = @timeout * 3
  if not @is_overdue and patience <= @probe_after { return (patience, :overdue) }
  if @probe_after < dead_after { (@probe_after, :probe) } else { (dead_after, :dead) }
}

pub fn Watchdog.next_alarm_at(self) -> MonotonicTime { @since + @next().0 }

// Returns the next alarm if it's due, and moves on to the one after it.
pub fn Watchdog.take_alarm(edit self, now: MonotonicTime) -> Alarm? {
  if now < @next_alarm_at() { return none }
  alarm = @next().1
  match alarm {
    :probe if @is_ready => @expect_echo(now)
    :probe => @probe_after = @probe_after * 2 + @timeout / 10  // A slow host mustn't be swamped.
    :overdue => @is_overdue = true
    :dead => {}
  }

  alarm
}
