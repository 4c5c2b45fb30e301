// Many clerks who ask at once, with no references.
import tasks
import server/scenarios { kill, send_sigterm, start, write_bytes }
import ../../demo/fake_host { FakeHost, Host }
import ./stage { Play, Progress, check_exchange, play_all, play_clerk, play_line, with_relay }

test "clerks who ask at once get only their own replies from an unreliable host"
    with scenarios, Host = FakeHost(each(0..40), 25), Play = Progress {} {
  set_time_limit(120s)
  with_relay(() => {
    exchanges = play_all(12, catch_up: 30s)
    for exchange in exchanges { check_exchange(exchange) }
    expect exchanges.any(exchange => exchange.answer.starts_with("OK"))
  })
}

test "whatever order the tasks run in, a sound host's replies all arrive"
    with scenarios, Host = FakeHost(0, 0), Play = Progress {} {
  set_time_limit(120s)
  with_relay(() => {
    for exchange in simulate(only: [], () => play_all(4, catch_up: 0s)) {
      check_exchange(exchange)
      expect exchange.answer.starts_with("OK")
    }
  })
}

test "however long the queue, a sound host's reply reaches each question that was sent"
    with scenarios, Host = FakeHost(0, 0), Play = Progress {} {
  set_time_limit(120s)
  clerk_count = each(8, 60)
  delay = each(700ms, 2500ms)
  outage = each(0s, 6500ms, 9500ms)
  with_relay(() => {
    (exchanges, _) = tasks.all(
      () => {
        by_clerk = tasks.map_index(clerk_count, number => {
          _ = tasks.sleep(50ms * number)
          play_clerk(number)
        })

        Play.finish()
        by_clerk.flat_map(each => copy each)
      },
      () => {
        _ = tasks.sleep(outage)
        play_line("line", :slow(delay))
      },
    )

    for exchange in exchanges {
      expect exchange.answer.starts_with("OK") or exchange.answer == "FAILED no_line\n"
      check_exchange(exchange)
    }

    // Few clerks lose only their first question, and only to the longest outage. Many keep the
    // queue full for three waits of 7 s, in which even the slowest host begins five batches.
    replies = exchanges.count(exchange => exchange.answer.starts_with("OK"))
    if clerk_count == 8 {
      expect replies == if outage > 7s { 16 } else { 24 }
    } else {
      expect replies >= 5 * 8
    }
  })
}

test "under overload, retries from a silent line don't each reach a sound one too late"
    with scenarios, Host = FakeHost(0, 0), Play = Progress {} {
  set_time_limit(120s)
  with_relay(() => {
    answers = tasks.all(
      () => {
        by_clerk = tasks.map_index(300, number => {
          _ = tasks.sleep(100ms * number)
          write_bytes("PAX{number}", "SEATS BA{number}\n", 11s).bytes().utf8_lossy()
        })

        Play.finish()
        by_clerk
      },
      () => play_line("sound", :slow(2500ms)),
      () => play_line("mute", :mute),
    ).0

    // The queue is full for over 30 s, in which the sound line begins twelve batches.
    expect answers.count(answer => answer.starts_with("OK")) >= 12 * 8
  })
}

test "a restart among many clerks never sends a change twice, and only a crash loses an answer"
    with scenarios, Host = FakeHost(each(0..3), 25), Play = Progress {} {
  set_time_limit(120s)
  is_crash = each(false, true)
  stop_after = each(100ms, 450ms, 1s, 2500ms)
  with_relay(() => {
    (exchanges, _) = tasks.all(
      () => play_all(8, catch_up: 15s),
      () => {
        _ = tasks.sleep(stop_after)
        if is_crash { kill() } else { send_sigterm() }
        start([])
      },
    )

    for exchange in exchanges {
      if exchange.answer != "" {
        check_exchange(exchange)
      } else if exchange.question.starts_with("BOOK") {
        expect Host.times_booked(exchange.clerk) <= if is_crash { 1 } else { 0 }
      }
    }

    expect exchanges.any(exchange => not exchange.answer.starts_with("OK"))
  })
}
