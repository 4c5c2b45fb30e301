// Returns each alarm and its second, until the line is given up.
fn alarms(take watchdog: Watchdog, start: MonotonicTime) -> Text {
  var shown = ""
  loop {
    at = watchdog.next_alarm_at()
    expect watchdog.take_alarm(at - 1ms) is none
    alarm = watchdog.take_alarm(at) else panic("no alarm when one was due")
    shown.add("{alarm.name} {(at - start).seconds()},")
    if alarm is :dead { return shown }
  }
}

test "a silent line is probed less and less often, and then given up" {
  now = Clock.monotonic()
  expect alarms(Watchdog(10s, now), now) == "probe 1,overdue 3,probe 3,probe 7,probe 15,dead 30,"
}

test "an idle line is probed, and takes no questions until it echoes" {
  now = Clock.monotonic()
  var watchdog = Watchdog(10s, now)
  watchdog.rest(now)
  expect watchdog.take_alarm(now + 9s) is none and watchdog.is_ready
  expect watchdog.take_alarm(now + 10s) == :probe and not watchdog.is_ready
  expect alarms(watchdog, now).ends_with("dead 40,")
}
