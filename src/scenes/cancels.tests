// Calling off a change. A cancel on a bad disk is in disk.tests, and in a shutdown, shutdown.tests.
import server/scenarios { checkpoint, kill, power_loss, start, wait }
import ../../demo/fake_host { FakeHost, Host }
import ../helpers { airline_json }
import ./stage {
  answer_on_new_line, book, book_and_cancel, cancel_booking, cancel_booking_typed_twice,
  check_reference, order, order_and_wait, ready_line, receive, restart_each_way,
  restart_with_catalog, send, with_host, with_ledger, with_relay,
}

test "a cancel answers all who wait, and frees the reference for the corrected booking"
    with scenarios {
  with_ledger(() => {
    _ = order("ann", "ONCE A1 BOOK BA117 ANN")
    wait(200ms)
    _ = order("bob", "OUTCOME A1")
    wait(200ms)
    expect send("cat", "relay cancel a1\n") == "OK CANCELED\n"
    for clerk in ["ann", "bob"] { expect receive(clerk) == "FAILED canceled\n" }
    expect order("cat", "OUTCOME A1") == "FAILED not_sent\n"
    expect order("cat", "DOUBT 1") == "OK 0\n"
    line = ready_line("line")

    _ = order("ann", "ONCE A1 BOOK BA117 ANNE")
    expect line.respond(is_mute: false) == ["BOOK BA117 ANNE"]
    expect receive("ann") == "OK BOOKED ANNE\n"
    expect order("cat", "CANCEL A1") == "FAILED too_late\n"
    expect order("cat", "OUTCOME A1") == "OK BOOKED ANNE\n"
    expect line.receive() == ""
  })
}

test "a cancel takes one change out of the queue, and the rest keep their order" with scenarios {
  with_ledger(() => {
    line = ready_line("line")
    _ = send("dan", "STATUS BA117\n")
    expect line.receive() == "STATUS BA117|ECHO 2|"
    for at, name in ["ANN", "BOB", "CAT"] {
      _ = order(name, "ONCE A{at + 1} BOOK BA117 {name}")
      wait(200ms)
    }

    expect order("eve", "CANCEL A2") == "OK CANCELED\n"
    expect receive("BOB") == "FAILED canceled\n"
    wait(1s)
    expect line.respond(is_mute: false, first_says: "FLT BA117 ON TIME|ECHO 2|")
      == ["BOOK BA117 ANN", "BOOK BA117 CAT"]
    expect receive("dan") == "OK FLT BA117 ON TIME\n"
    for name in ["ANN", "CAT"] { expect receive(name) == "OK BOOKED {name}\n" }
  })
}

test "a cancel spares the same booking under another reference, or under none" with scenarios {
  with_ledger(() => {
    _ = order("ann", "ONCE A1 BOOK BA117 ANN")
    _ = order("bob", "ONCE A2 BOOK BA117 ANN")
    _ = send("cat", "BOOK BA117 ANN\n")
    expect order("dan", "CANCEL A2") == "OK CANCELED\n"
    expect answer_on_new_line("line") == ["BOOK BA117 ANN", "BOOK BA117 ANN"]
    for clerk in ["ann", "cat"] { expect receive(clerk) == "OK BOOKED ANN\n" }
    expect receive("bob") == "FAILED canceled\n"
  })
}

test "a cancel of a change that a line has had is refused at once, and its reply still counts"
    with scenarios {
  with_ledger(() => {
    line = ready_line("line")
    _ = order("ann", "ONCE A1 BOOK BA117 ANN")
    expect line.receive() == "BOOK BA117 ANN|ECHO 2|"
    is_late = each(false, true)
    if is_late { wait(11s) }
    for _ in 0..2 { expect order("bob", "CANCEL A1") == "FAILED too_late\n" }
    expect receive("ann") == if is_late { "UNCERTAIN timeout\n" } else { "" }

    _ = line.say("BOOKED ANN|ECHO 2|")
    expect receive("ann") == if is_late { "" } else { "OK BOOKED ANN\n" }
    expect order("bob", "OUTCOME A1") == "OK BOOKED ANN\n"
  })
}

test "a cancel needs a ledger, and one reference that's taken" with scenarios {
  has_ledger = each(false, true)
  with_relay(if has_ledger { "--ledger ledger" } else { "" }, () => {
    for words in ["CANCEL", "CANCEL A_1", "CANCEL A1 A2"] {
      expect order("ann", words) == "FAILED unknown_question\n"
    }

    expect order("ann", "CANCEL A9")
      == if has_ledger { "FAILED not_sent\n" } else { "FAILED unknown_question\n" }
  })
}

test "a cancel survives a restart, as does the reference's next use" with scenarios {
  with_ledger(() => {
    _ = order("ann", "ONCE A1 BOOK BA117 ANN")
    wait(500ms)
    expect order_and_wait("bob", "CANCEL A1") == "OK CANCELED\n"
    restart_each_way()
    expect order("cat", "OUTCOME A1") == "FAILED not_sent\n"
    expect order("cat", "DOUBT 1") == "OK 0\n"
    line = ready_line("line")

    _ = order("cat", "ONCE A1 BOOK BA117 ANNE")
    expect line.receive() == "BOOK BA117 ANNE|ECHO 2|"
    kill()
    start([])
    expect order("dan", "CANCEL A1") == "FAILED too_late\n"
    expect order("dan", "DOUBT 1") == "OK 1 A1 BOOK BA117 ANNE\n"
  })
}

test "a canceled booking stays canceled, though it was typed twice" with scenarios {
  with_ledger(cancel_booking_typed_twice)
}

test "after a restart, a cancel still stops just the same words under the same reference"
    with scenarios {
  with_ledger(() => {
    cancel_booking_typed_twice()
    restart_each_way()
    line = ready_line("new line")
    expect send("cat", "relay once a1 book ba117 ann\n") == "FAILED canceled\n"
    _ = order("cat", "ONCE A1 BOOK BA117 ANNE")
    expect line.respond(is_mute: false) == ["BOOK BA117 ANNE"]
    expect receive("cat") == "OK BOOKED ANNE\n"
    expect order("cat", "ONCE A1 BOOK BA117 ANN") == "FAILED reference_in_use\n"
    _ = order("cat", "ONCE A2 BOOK BA117 ANN")
    expect line.respond(is_mute: false) == ["BOOK BA117 ANN"]
    expect receive("cat") == "OK BOOKED ANN\n"
  })
}

test "all the words that were canceled under a reference stay so, and those that failed don't"
    with scenarios {
  with_ledger(timeout: 2s, () => {
    for name in ["ANN", "ANNE"] {
      _ = order("ann", "ONCE A1 BOOK BA117 {name}")
      wait(200ms)
      expect order("bob", "CANCEL A1") == "OK CANCELED\n"
      expect receive("ann") == "FAILED canceled\n"
    }

    expect order_and_wait("ann", "ONCE A1 BOOK BA117 BOB") == "FAILED no_line\n"
    line = ready_line("line")
    for name in ["ANN", "ANNE"] {
      expect order("ann", "ONCE A1 BOOK BA117 {name}") == "FAILED canceled\n"
    }

    _ = order("ann", "ONCE A1 BOOK BA117 BOB")
    expect line.respond(is_mute: false) == ["BOOK BA117 BOB"]
    expect receive("ann") == "OK BOOKED BOB\n"
  })
}

test "a repeated cancel stops the corrected booking that's waiting" with scenarios {
  with_ledger(() => {
    cancel_booking()
    expect order("ann", "ONCE A1 BOOK BA117 ANNE") == ""
    wait(200ms)
    expect order("bob", "CANCEL A1") == "OK CANCELED\n"
    expect receive("ann") == "FAILED canceled\n"
    line = ready_line("line")
    expect order("ann", "ONCE A1 BOOK BA117 ANNE") == "FAILED canceled\n"
    expect line.receive() == ""
  })
}

test "canceled words are unknown while the catalog doesn't allow them, and then canceled again"
    with scenarios {
  with_ledger(() => {
    cancel_booking()
    restart_with_catalog(`BOOK {flight} {name}`, `BOOK {flight} {name} *`)
    expect order("cat", "ONCE A1 BOOK BA117 ANN") == "FAILED unknown_question\n"
    scenarios.write_file("catalog.json", airline_json)
    restart_each_way()
    expect order("dan", "ONCE A1 BOOK BA117 ANN") == "FAILED canceled\n"
  })
}

test "whichever wins of a cancel and a line, the clerks are told what the host saw"
    with scenarios, Host = FakeHost(0, 0) {
  set_time_limit(120s)
  with_ledger(() => {
    names = List.filled_by(4, at => "PAX{at}")
    races = simulate(only: [], () => with_host(() => book_and_cancel(names, gap: 100ms)))
    for race in races {
      name = race.booking.passenger
      expect Host.times_booked(name) == if race.is_canceled() { 0 } else { 1 }
      if race.is_canceled() {
        expect race.booking.answer == "FAILED canceled\n"
        expect race.cancels.sorted() == ["FAILED not_sent\n", "OK CANCELED\n"]
      } else {
        expect race.booking.answer == "OK BOOKED {name}\n"
        for answer in race.cancels { expect answer is "FAILED too_late\n" | "FAILED not_sent\n" }
      }
    }
  })
}

test "whatever fails, a change that a clerk was told is canceled never reaches the host"
    with scenarios, Host = FakeHost(0, 0) {
  set_time_limit(120s)
  with_ledger(() => {
    since = checkpoint()
    races = simulate(() => with_host(() => book_and_cancel(["ANN", "BOB", "CAT"], gap: 100ms)))
    with_host(() => wait(11s))  // Any change that's still under way is sent now.
    has_disk_failed = since.was_logged("the ledger can't be saved")
    power_loss()
    start([])
    with_host(() => wait(1s))

    for race in races {
      check_reference(race.booking, has_disk_failed)
      if not race.is_canceled() { continue }
      expect Host.times_booked(race.booking.passenger) == 0
      expect race.booking.answer is "FAILED canceled\n" | ""
      now = order_and_wait("auditor", "OUTCOME {race.booking.passenger}")
      expect now == "FAILED not_sent\n" or (has_disk_failed and now == "UNCERTAIN restarted\n")
      expect book("auditor", race.booking.passenger).answer
        == if now == "FAILED not_sent\n" { "FAILED canceled\n" } else { now }
    }
  })
}
