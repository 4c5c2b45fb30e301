// These tests run the real main on a simulated network and clock.
import tasks
import server/scenarios {
  checkpoint, close, kill, power_loss, run_command, send_sigterm, set_disk_fault, start, wait,
  write_bytes,
}
import ../demo/fake_host { FakeHost, Host }
import ./helpers { airline_json }
import ./scenes/stage {
  Exchange, Play, Progress, answer_on_new_line, book_and_cancel, book_in_pairs, cancel_booking,
  cancel_booking_typed_twice, check_one_of_two, check_plain_questions, check_reference, dial, order,
  order_and_wait, play_line, ready_line, receive, restart_each_way, restart_with_catalog,
  second_relay, send, time_out_booking, usual_arguments, with_host, with_ledger, with_relay,
}

test "a timeout that's too short stops the relay from starting" with scenarios {
  scenarios.run(main, autostart: false, files: [("catalog.json", airline_json)], () => {
    result = run_command(
      "--catalog catalog.json --clerks 127.0.0.1:8090 --lines 127.0.0.1:9000 --timeout 9ms"
    )
    expect result.exit_code == 2 and result.stderr.contains("10ms or more")
  })
}

test "a bad catalog stops the relay from starting" with scenarios {
  bad = airline_json.replace(`STATUS {flight}`, `STATUS {flight`)
  scenarios.run(main, autostart: false, files: [("bad.json", bad)], () => {
    result = run_command("--catalog bad.json --clerks 127.0.0.1:8090 --lines 127.0.0.1:9000")
    expect result.exit_code == 2
    expect result.stderr.contains("can't stand there")
  })
}

test "a reference books once, whoever repeats it" with scenarios {
  with_ledger(() => {
    line = ready_line("line")
    _ = order("ann", "ONCE A1 BOOK BA117 ANN")
    expect line.say("BOOKED ANN|ECHO 2|") == "BOOK BA117 ANN|ECHO 2|"
    expect receive("ann") == "OK BOOKED ANN\n"
    expect send("bob", "relay once a1 book ba117 ann\nRELAY OUTCOME A1\n")
      == "OK BOOKED ANN\n".repeat(2)
    expect order("bob", "ONCE A1 BOOK BA117 BOB") == "FAILED reference_in_use\n"
    expect order("bob", "OUTCOME A2") == "FAILED not_sent\n"
    expect order("bob", "CHECKED A1") == "FAILED not_uncertain\n"
    expect line.receive() == ""
  })
}

test "a change outlives its connection, and all who ask meanwhile get its answer" with scenarios {
  with_ledger(() => {
    _ = order("ann", "ONCE A1 BOOK BA117 ANN")
    close("ann")
    for at in 0..20 {
      expect order("clerk-{at}", if at < 10 { "OUTCOME A1" } else { "ONCE A1 BOOK BA117 ANN" })
        == ""
    }

    expect answer_on_new_line("line") == ["BOOK BA117 ANN"]
    for at in 0..20 { expect receive("clerk-{at}") == "OK BOOKED ANN\n" }
  })
}

test "a change that fails frees its reference, even across a restart" with scenarios {
  with_ledger(timeout: 1s, () => {
    _ = order("ann", "ONCE A1 BOOK BA117 ANN")
    wait(700ms)
    expect receive("ann") == "FAILED no_line\n"
    if each(false, true) { restart_each_way() }
    expect order("bob", "OUTCOME A1") == "FAILED not_sent\n"
    line = dial("line")
    expect line.respond(is_mute: false, first_says: "ECHO 1|").is_empty()
    _ = order("bob", "ONCE A1 BOOK BA117 BOB")
    expect line.respond(is_mute: false) == ["BOOK BA117 BOB"]
    expect receive("bob") == "OK BOOKED BOB\n"
  })
}

test "a malformed command fails in its turn, and a plain change isn't recorded" with scenarios {
  with_ledger(() => {
    line = ready_line("line")
    malformed: List<Text> = [
      "",
      "ONCE A1",
      "ONCE A1 STATUS BA117",
      "ONCE A_1 BOOK BA117 ANN",
      "OUTCOME {"A".repeat(33)}",
      "DOUBT 0",
    ]
    for words in malformed { expect order("ann", words) == "FAILED unknown_question\n" }
    _ = send("ann", "BOOK BA117 ANN\nRELAY\nBOOK BA117 ANN\n")
    expect line.respond(is_mute: false) == ["BOOK BA117 ANN", "BOOK BA117 ANN"]
    expect receive("ann") == "OK BOOKED ANN\nFAILED unknown_question\nOK BOOKED ANN\n"
    expect scenarios.count_files_containing("ANN") == 0
  })
}

test "RELAY begins a command just if there's a ledger, whatever the catalog says" with scenarios {
  has_ledger = each(false, true)
  options = if has_ledger { "--ledger ledger" } else { "" }
  with_relay(options, airline_json.replace(`SEATS {flight}`, `RELAY {flight}`), () => {
    line = ready_line("line")
    expect order("ann", "OUTCOME A1")
      == if has_ledger { "FAILED not_sent\n" } else { "FAILED unknown_question\n" }
    expect order("ann", "BA1") == if has_ledger { "FAILED unknown_question\n" } else { "" }
    expect line.receive() == if has_ledger { "" } else { "RELAY BA1|ECHO 2|" }
  })
}

test "a late reply is recorded and logged, and no clerk is sent an extra line" with scenarios {
  with_ledger(timeout: 1s, () => {
    since = checkpoint()
    line = time_out_booking()
    expect order("bob", "DOUBT 1") == "OK 1 A1 BOOK BA117 ANN\n"
    _ = line.say("BOOKED ANN|")
    expect order("bob", "OUTCOME A1") == "UNCERTAIN timeout\n"
    if each(false, true) { close("line") } else { _ = line.say("ECHO 3|") }
    expect order("bob", "OUTCOME A1") == "OK BOOKED ANN\n"
    expect order("bob", "DOUBT 1") == "OK 0\n"
    expect receive("ann") == ""
    expect since.was_logged("reference A1 got a late reply") and not since.was_logged("ANN")

    restart_each_way()
    expect order("cat", "ONCE A1 BOOK BA117 ANN") == "OK BOOKED ANN\n"
  })
}

test "a late reply that may be either of two changes' is recorded for neither" with scenarios {
  with_ledger(timeout: 1s, () => {
    _ = order("ann", "ONCE A1 BOOK BA117 ANN")
    _ = order("bob", "ONCE A2 BOOK BA117 BOB")
    line = dial("line")
    expect line.say("ECHO 1|") == "ECHO 2|BOOK BA117 ANN|ECHO 3|BOOK BA117 BOB|ECHO 4|"
    wait(1500ms)
    for clerk in ["ann", "bob"] { expect receive(clerk) == "UNCERTAIN timeout\n" }
    _ = line.respond(is_mute: false, first_says: "BOOKED BOB|ECHO 4|")
    for reference in ["A1", "A2"] {
      expect order("cat", "OUTCOME {reference}") == "UNCERTAIN timeout\n"
    }
  })
}

test "a supervisor goes through the uncertain changes, and checks them off" with scenarios {
  with_ledger(() => check_one_of_two(ready_line("line")))
}

test "outcomes and checks survive a crash, and a change under way becomes uncertain"
    with scenarios {
  with_ledger(() => {
    line = ready_line("line")
    check_one_of_two(line)
    _ = order("cat", "ONCE A3 BOOK BA117 CAT")
    _ = line.respond(is_mute: false)
    expect receive("cat") == "OK BOOKED CAT\n"
    _ = order("dan", "ONCE A4 BOOK BA117 DAN")
    expect line.receive() == "BOOK BA117 DAN|ECHO 5|"
    if each(false, true) { kill() } else { power_loss() }
    start([])

    new_line = ready_line("new line")
    expect order("eve", "OUTCOME A3") == "OK BOOKED CAT\n"
    expect order("eve", "OUTCOME A1") == "UNCERTAIN unmatched\n"
    expect order("eve", "ONCE A4 BOOK BA117 DAN") == "UNCERTAIN restarted\n"
    expect order("eve", "DOUBT 2") == "OK 2 A4 BOOK BA117 DAN\n"
    expect new_line.receive() == ""

    expect order("eve", "CHECKED A4") == "OK CHECKED\n"
    restart_each_way()
    expect order("fay", "DOUBT 1") == "OK 1 A2 BOOK BA117 BOB\n"
    expect order("fay", "OUTCOME A4") == "UNCERTAIN restarted\n"
  })
}

test "a reference or a check that can't be saved fails, and leaves no trace" with scenarios {
  with_ledger(() => {
    line = ready_line("line")
    check_one_of_two(line)
    since = checkpoint()
    set_disk_fault(each(:full, :error))
    for words in ["ONCE A3 BOOK BA117 CAT", "CHECKED A2"] {
      expect write_bytes("ann", "RELAY {words}\n", 2s).bytes() == "FAILED ledger\n"
    }

    _ = send("bob", "BOOK BA117 BOB\n")
    expect line.respond(is_mute: false) == ["BOOK BA117 BOB"]
    expect order("ann", "CHECKED A1") == "OK CHECKED\n"
    expect order("ann", "OUTCOME A3") == "FAILED not_sent\n"
    expect order("ann", "DOUBT 1") == "OK 1 A2 BOOK BA117 BOB\n"

    set_disk_fault(:ok)
    wait(3s)
    expect order("ann", "ONCE A4 BOOK BA117 DAN") == ""
    expect line.respond(is_mute: false) == ["BOOK BA117 DAN"]
    expect since.log_lines().filter(text => text.starts_with("the ledger"))
      == ["the ledger can't be saved", "the ledger is being saved again"]

    restart_each_way()
    expect order("cat", "OUTCOME A3") == "FAILED not_sent\n"
    expect order("cat", "DOUBT 1") == "OK 1 A2 BOOK BA117 BOB\n"
  })
}

test "an outcome that can't be saved is still given, and is saved once the disk works"
    with scenarios {
  with_ledger(() => {
    line = ready_line("line")
    _ = order("ann", "ONCE A1 BOOK BA117 ANN")
    set_disk_fault(each(:full, :error))
    _ = line.respond(is_mute: false)
    expect write_bytes("ann", "", 2s).bytes() == "OK BOOKED ANN\n"
    expect order("bob", "ONCE A1 BOOK BA117 ANN") == "OK BOOKED ANN\n"

    has_recovered = each(false, true)
    if has_recovered {
      set_disk_fault(:ok)
      wait(3s)
    }

    power_loss()
    set_disk_fault(:ok)
    start([])
    expect order("cat", "ONCE A1 BOOK BA117 ANN")
      == if has_recovered { "OK BOOKED ANN\n" } else { "UNCERTAIN restarted\n" }
  })
}

test "a slow disk holds up a change with a reference, and no other question" with scenarios {
  with_ledger(() => {
    line = ready_line("line")
    set_disk_fault(:slow(2s))
    _ = order("ann", "ONCE A1 BOOK BA117 ANN")
    _ = send("bob", "BOOK BA117 BOB\n")
    expect line.respond(is_mute: false) == ["BOOK BA117 BOB"]
    expect receive("bob") == "OK BOOKED BOB\n"
    wait(2s)
    expect line.respond(is_mute: false) == ["BOOK BA117 ANN"]
    expect receive("ann") == ""
    wait(2s)
    expect receive("ann") == "OK BOOKED ANN\n"
  })
}

test "a second relay on the same ledger refuses to start" with scenarios {
  with_ledger(() => {
    result = run_command(second_relay)
    expect result.exit_code == 1 and result.stderr.contains("another process is using")
    expect order("ann", "OUTCOME A1") == "FAILED not_sent\n"
  })
}

test "a damaged ledger stops the relay from starting" with scenarios {
  with_ledger(() => {
    check_one_of_two(ready_line("line"))
    if each(false, true) { kill() } else { send_sigterm() }
    saved = scenarios.read_file_bytes("desk/ledger/ledger.0") else panic("the ledger has its file")
    scenarios.write_file("desk/ledger/ledger.0", saved.replace(each("ANN", "BOB"), "EVE"))
    result = run_command(second_relay)
    expect result.exit_code == 1 and result.stderr.contains("damaged")
  })
}

test "a last write that a crash cut short isn't damage" with scenarios {
  with_ledger(() => {
    line = ready_line("line")
    _ = order("ann", "ONCE A1 BOOK BA117 ANN")
    _ = line.respond(is_mute: false)
    kill()
    saved = scenarios.read_file_bytes("desk/ledger/ledger.0") else panic("the ledger has its file")
    reply_at = saved.find_bytes("BOOKED ANN") else panic("the reply was saved")
    scenarios.write_file("desk/ledger/ledger.0", saved[..reply_at + each(-12, 0, 8)])
    start([])
    expect order("bob", "OUTCOME A1") == "UNCERTAIN restarted\n"
  })
}

test "clerks who repeat their references across restarts book once with an unreliable host"
    with scenarios, Host = FakeHost(each(0..6), 25), Play = Progress {} {
  set_time_limit(120s)
  stop_after = each(0ms, 150ms, 1s, 11s)
  with_ledger(() => {
    names = List.filled_by(6, at => "PAX{at}")
    (exchanges, _, _) = tasks.all(
      () => {
        var told = List<Exchange>()
        for round in 0..3 {
          told.append(book_in_pairs(names[..2 * round + 2], round))
          _ = tasks.sleep(500ms)
        }

        _ = tasks.sleep(15s)
        Play.finish()
        told
      },
      () => tasks.each_index(2, line => play_line("line-{line}")),
      () => {
        _ = tasks.sleep(stop_after)
        restart_each_way()
      },
    )

    for told in exchanges { check_reference(told, has_disk_failed: false) }
    expect exchanges.any(told => told.answer.starts_with("OK"))
  })
}

test "whatever fails, a reference books once at most, and what a clerk was told survives"
    with scenarios, Host = FakeHost(0, 0) {
  set_time_limit(120s)
  with_ledger(() => {
    names: List<Text> = ["ANN", "BOB"]
    since = checkpoint()
    first = simulate(() => with_host(() => book_in_pairs(names, round: 0)))
    wait(11s)  // A change whose connections were reset may still be under way.
    has_disk_failed = since.was_logged("the ledger can't be saved")
    for told in first { check_reference(told, has_disk_failed) }

    second = with_host(() => book_in_pairs(names, round: 1))
    expect second.all(told => told.answer.starts_with("OK") or told.answer.starts_with("UNCERTAIN"))
    close("auditor")
    power_loss()
    start([])
    for told in first { check_reference(told, has_disk_failed) }
    for told in second { check_reference(told, has_disk_failed: false) }
  })
}

test "a cancel answers all who wait, and frees the reference for the corrected booking"
    with scenarios {
  with_ledger(() => {
    _ = order("ann", "ONCE A1 BOOK BA117 ANN")
    wait(200ms)
    _ = order("bob", "OUTCOME A1")
    wait(200ms)
    expect send("cat", "relay cancel a1\n") == "OK CANCELED\n"
    for clerk in ["ann", "bob"] { expect receive(clerk) == "FAILED canceled\n" }
    expect order("cat", "OUTCOME A1") == "FAILED not_sent\n"
    expect order("cat", "DOUBT 1") == "OK 0\n"
    line = ready_line("line")

    _ = order("ann", "ONCE A1 BOOK BA117 ANNE")
    expect line.respond(is_mute: false) == ["BOOK BA117 ANNE"]
    expect receive("ann") == "OK BOOKED ANNE\n"
    expect order("cat", "CANCEL A1") == "FAILED too_late\n"
    expect order("cat", "OUTCOME A1") == "OK BOOKED ANNE\n"
    expect line.receive() == ""
  })
}

test "a cancel takes one change out of the queue, and the rest keep their order" with scenarios {
  with_ledger(() => {
    line = ready_line("line")
    _ = send("dan", "STATUS BA117\n")
    expect line.receive() == "STATUS BA117|ECHO 2|"
    for at, name in ["ANN", "BOB", "CAT"] {
      _ = order(name, "ONCE A{at + 1} BOOK BA117 {name}")
      wait(200ms)
    }

    expect order("eve", "CANCEL A2") == "OK CANCELED\n"
    expect receive("BOB") == "FAILED canceled\n"
    wait(1s)
    expect line.respond(is_mute: false, first_says: "FLT BA117 ON TIME|ECHO 2|")
      == ["BOOK BA117 ANN", "BOOK BA117 CAT"]
    expect receive("dan") == "OK FLT BA117 ON TIME\n"
    for name in ["ANN", "CAT"] { expect receive(name) == "OK BOOKED {name}\n" }
  })
}

test "a cancel spares the same booking under another reference, or under none" with scenarios {
  with_ledger(() => {
    _ = order("ann", "ONCE A1 BOOK BA117 ANN")
    _ = order("bob", "ONCE A2 BOOK BA117 ANN")
    _ = send("cat", "BOOK BA117 ANN\n")
    expect order("dan", "CANCEL A2") == "OK CANCELED\n"
    expect answer_on_new_line("line") == ["BOOK BA117 ANN", "BOOK BA117 ANN"]
    for clerk in ["ann", "cat"] { expect receive(clerk) == "OK BOOKED ANN\n" }
    expect receive("bob") == "FAILED canceled\n"
  })
}

test "a cancel of a change that a line has had is refused at once, and its reply still counts"
    with scenarios {
  with_ledger(() => {
    line = ready_line("line")
    _ = order("ann", "ONCE A1 BOOK BA117 ANN")
    expect line.receive() == "BOOK BA117 ANN|ECHO 2|"
    is_late = each(false, true)
    if is_late { wait(11s) }
    for _ in 0..2 { expect order("bob", "CANCEL A1") == "FAILED too_late\n" }
    expect receive("ann") == if is_late { "UNCERTAIN timeout\n" } else { "" }

    _ = line.say("BOOKED ANN|ECHO 2|")
    expect receive("ann") == if is_late { "" } else { "OK BOOKED ANN\n" }
    expect order("bob", "OUTCOME A1") == "OK BOOKED ANN\n"
  })
}

test "a cancel survives a restart, as does the reference's next use" with scenarios {
  with_ledger(() => {
    _ = order("ann", "ONCE A1 BOOK BA117 ANN")
    wait(500ms)
    expect order_and_wait("bob", "CANCEL A1") == "OK CANCELED\n"
    restart_each_way()
    expect order("cat", "OUTCOME A1") == "FAILED not_sent\n"
    expect order("cat", "DOUBT 1") == "OK 0\n"
    line = ready_line("line")

    _ = order("cat", "ONCE A1 BOOK BA117 ANNE")
    expect line.receive() == "BOOK BA117 ANNE|ECHO 2|"
    kill()
    start([])
    expect order("dan", "CANCEL A1") == "FAILED too_late\n"
    expect order("dan", "DOUBT 1") == "OK 1 A1 BOOK BA117 ANNE\n"
  })
}

test "a cancel needs a ledger, and one reference that's taken" with scenarios {
  has_ledger = each(false, true)
  with_relay(if has_ledger { "--ledger ledger" } else { "" }, () => {
    for words in ["CANCEL", "CANCEL A_1", "CANCEL A1 A2"] {
      expect order("ann", words) == "FAILED unknown_question\n"
    }

    expect order("ann", "CANCEL A9")
      == if has_ledger { "FAILED not_sent\n" } else { "FAILED unknown_question\n" }
  })
}

test "a change that's canceled while its reference is being saved never reaches a ready line"
    with scenarios {
  with_ledger(() => {
    line = ready_line("line")
    set_disk_fault(:slow(1s))
    is_behind_another = each(false, true)
    if is_behind_another { _ = order("bob", "ONCE A2 BOOK BA117 BOB") }
    _ = order("ann", "ONCE A1 BOOK BA117 ANN")
    expect order_and_wait("cat", "CANCEL A1") == "OK CANCELED\n"
    expect receive("ann") == "FAILED canceled\n"
    expect line.respond(is_mute: false) == if is_behind_another { ["BOOK BA117 BOB"] } else { [] }

    set_disk_fault(:ok)
    restart_each_way()
    expect order("dan", "OUTCOME A1") == "FAILED not_sent\n"
  })
}

test "a cancel that can't be saved still stops the change, and is saved once the disk works"
    with scenarios {
  with_ledger(() => {
    _ = order("ann", "ONCE A1 BOOK BA117 ANN")
    set_disk_fault(each(:full, :error))
    expect order_and_wait("bob", "CANCEL A1") == "OK CANCELED\n"
    expect receive("ann") == "FAILED canceled\n"
    expect answer_on_new_line("line").is_empty()

    has_recovered = each(false, true)
    if has_recovered {
      set_disk_fault(:ok)
      wait(3s)
    }

    power_loss()
    set_disk_fault(:ok)
    start([])
    expect order("cat", "OUTCOME A1")
      == if has_recovered { "FAILED not_sent\n" } else { "UNCERTAIN restarted\n" }
    expect answer_on_new_line("new line").is_empty()
  })
}

test "whichever wins of a cancel and a line, the clerks are told what the host saw"
    with scenarios, Host = FakeHost(0, 0) {
  set_time_limit(120s)
  with_ledger(() => {
    names = List.filled_by(4, at => "PAX{at}")
    races = simulate(only: [], () => with_host(() => book_and_cancel(names, gap: 100ms)))
    for race in races {
      name = race.booking.clerk
      expect Host.times_booked(name) == if race.is_canceled() { 0 } else { 1 }
      if race.is_canceled() {
        expect race.booking.answer == "FAILED canceled\n"
        expect race.cancels.sorted() == ["FAILED not_sent\n", "OK CANCELED\n"]
      } else {
        expect race.booking.answer == "OK BOOKED {name}\n"
        for answer in race.cancels { expect answer is "FAILED too_late\n" | "FAILED not_sent\n" }
      }
    }
  })
}

test "whatever fails, a change that a clerk was told is canceled never reaches the host"
    with scenarios, Host = FakeHost(0, 0) {
  set_time_limit(120s)
  with_ledger(() => {
    since = checkpoint()
    races = simulate(() => with_host(() => book_and_cancel(["ANN", "BOB", "CAT"], gap: 100ms)))
    with_host(() => wait(11s))  // Any change that's still under way is sent now.
    has_disk_failed = since.was_logged("the ledger can't be saved")
    power_loss()
    start([])
    with_host(() => wait(1s))

    for race in races {
      check_reference(race.booking, has_disk_failed)
      if not race.is_canceled() { continue }
      expect Host.times_booked(race.booking.clerk) == 0
      expect race.booking.answer is "FAILED canceled\n" | ""
      now = order_and_wait("auditor", "OUTCOME {race.booking.clerk}")
      expect now == "FAILED not_sent\n" or (has_disk_failed and now == "UNCERTAIN restarted\n")
      expect order_and_wait("auditor", race.booking.question)
        == if now == "FAILED not_sent\n" { "FAILED canceled\n" } else { now }
    }
  })
}

test "a canceled booking stays canceled, though it was typed twice" with scenarios {
  with_ledger(cancel_booking_typed_twice)
}

test "after a restart, a cancel still stops just the same words under the same reference"
    with scenarios {
  with_ledger(() => {
    cancel_booking_typed_twice()
    restart_each_way()
    line = ready_line("new line")
    expect send("cat", "relay once a1 book ba117 ann\n") == "FAILED canceled\n"
    _ = order("cat", "ONCE A1 BOOK BA117 ANNE")
    expect line.respond(is_mute: false) == ["BOOK BA117 ANNE"]
    expect receive("cat") == "OK BOOKED ANNE\n"
    expect order("cat", "ONCE A1 BOOK BA117 ANN") == "FAILED reference_in_use\n"
    _ = order("cat", "ONCE A2 BOOK BA117 ANN")
    expect line.respond(is_mute: false) == ["BOOK BA117 ANN"]
    expect receive("cat") == "OK BOOKED ANN\n"
  })
}

test "all the words that were canceled under a reference stay so, and those that failed don't"
    with scenarios {
  with_ledger(timeout: 2s, () => {
    for name in ["ANN", "ANNE"] {
      _ = order("ann", "ONCE A1 BOOK BA117 {name}")
      wait(200ms)
      expect order("bob", "CANCEL A1") == "OK CANCELED\n"
      expect receive("ann") == "FAILED canceled\n"
    }

    expect order_and_wait("ann", "ONCE A1 BOOK BA117 BOB") == "FAILED no_line\n"
    line = ready_line("line")
    for name in ["ANN", "ANNE"] {
      expect order("ann", "ONCE A1 BOOK BA117 {name}") == "FAILED canceled\n"
    }

    _ = order("ann", "ONCE A1 BOOK BA117 BOB")
    expect line.respond(is_mute: false) == ["BOOK BA117 BOB"]
    expect receive("ann") == "OK BOOKED BOB\n"
  })
}

test "a repeat gets its booking's answer, though the catalog no longer allows it" with scenarios {
  with_ledger(() => {
    _ = order("ann", "ONCE A1 BOOK BA117 ANN")
    expect answer_on_new_line("line") == ["BOOK BA117 ANN"]
    expect receive("ann") == "OK BOOKED ANN\n"
    restart_with_catalog(`BOOK {flight} {name}`, `BOOK {flight} {name} *`)

    line = ready_line("new line")
    expect order("bob", "ONCE A1 BOOK BA117 ANN") == "OK BOOKED ANN\n"
    for words in ["ONCE A1 BOOK BA117 BOB", "ONCE A2 BOOK BA117 ANN"] {
      expect order("bob", words) == "FAILED unknown_question\n"
    }

    expect line.receive() == ""
  })
}

test "whatever the catalog and the outcome, just a repeat is answered like RELAY OUTCOME"
    with scenarios {
  set_time_limit(120s)
  (before, after) = each(
    (`BOOK {flight}`, `RESERVE {flight}`),
    (`BOOK {flight} {name}`, `BOOK {flight} #`),
    (`"changes"`, `"harmless"`),
    (`"request": "ECHO {marker}"`, `"request": "BOOK BA117 {marker}"`),
  )
  with_ledger(() => {
    _ = order("dan", "ONCE A4 BOOK BA117 DAN")
    expect order("eve", "CANCEL A4") == "OK CANCELED\n"
    line = ready_line("line")
    check_one_of_two(line)
    _ = order("cat", "ONCE A3 BOOK BA117 CAT")
    _ = line.respond(is_mute: false)
    restart_with_catalog(before, after)

    for (reference, name, answer) in [
      ("A1", "ANN", "UNCERTAIN unmatched\n"),
      ("A2", "BOB", "UNCERTAIN unmatched\n"),
      ("A3", "CAT", "OK BOOKED CAT\n"),
    ] {
      expect order("fay", "OUTCOME {reference}") == answer
      expect order("fay", "ONCE {reference} BOOK BA117 {name}") == answer
      expect order("fay", "once {reference}\tbook  BA117 {name} ".lower_ascii()) == answer
      for other in [
        "",
        "BOOK BA117",
        "BOOK BA117 EVE",
        "BOOK BA117 {name} X",
        "BOOK\rBA117 {name}",
      ] {
        expect order("fay", "ONCE {reference} {other}") == "FAILED unknown_question\n"
      }
    }

    for free in ["A4 BOOK BA117 DAN", "A5 BOOK BA117 CAT"] {
      expect order("fay", "ONCE {free}") == "FAILED unknown_question\n"
    }
  })
}

test "a sync that takes a minute fails its change at 30 s, and holds up no other question"
    with scenarios {
  with_ledger(() => {
    line = ready_line("line")
    set_disk_fault(:slow(60s))
    _ = order("ann", "ONCE A1 BOOK BA117 ANN")
    line.idle(29s)
    expect receive("ann") == ""
    line.idle(2s)
    expect receive("ann") == "FAILED ledger\n"
    line.idle(4s)
    check_plain_questions(line)
    set_disk_fault(:ok)
    line.idle(30s)
    expect order("ann", "OUTCOME A1") == "FAILED not_sent\n"
  })
}

test "whichever save the disk stalls on, it ends up agreeing with what the clerks were told"
    with scenarios {
  set_time_limit(120s)
  is_sent_first = each(false, true)
  with_ledger(() => {
    line = ready_line("line")
    if not is_sent_first { set_disk_fault(:slow(100s)) }
    _ = order("ann", "ONCE A1 BOOK BA117 ANN")
    if is_sent_first {
      set_disk_fault(:slow(100s))
      expect line.respond(is_mute: false) == ["BOOK BA117 ANN"]
    }

    _ = order("cat", "ONCE A2 BOOK BA117 CAT")
    for turn in 0..10 {
      line.idle(5s)
      check_plain_questions(line)
      if turn == 5 {
        expect receive("ann") == if is_sent_first { "OK BOOKED ANN\n" } else { "FAILED ledger\n" }
        expect receive("cat") == "FAILED ledger\n"
      }
    }

    set_disk_fault(:ok)
    line.idle(90s)
    _ = order("dan", "ONCE A3 BOOK BA117 DAN")
    expect line.respond(is_mute: false) == ["BOOK BA117 DAN"]
    expect receive("dan") == "OK BOOKED DAN\n"
    restart_each_way()
    expect order("eve", "OUTCOME A1")
      == if is_sent_first { "OK BOOKED ANN\n" } else { "FAILED not_sent\n" }
    expect order("eve", "OUTCOME A2") == "FAILED not_sent\n"
    expect order("eve", "OUTCOME A3") == "OK BOOKED DAN\n"
  })
}

// An earlier build wrote these files, so never make them again. A1 was canceled, A2 was answered,
// A3 and A4 were skipped, A3 was checked, and that relay was killed. The zeros that followed the
// records are left out here.
const earlier_records: [u8] = embed "golden/ledger.0"
const earlier_spare: [u8] = embed "golden/ledger.1"

test "a ledger that an earlier build wrote means what it did" with scenarios {
  with_ledger(() => {
    kill()
    zeros = List.filled((68 << 10) - earlier_records.size, u8(0))
    scenarios.write_file("desk/ledger/ledger.0", concat([earlier_records, zeros]))
    scenarios.write_file("desk/ledger/ledger.1", earlier_spare)
    start([])
    expect order("ann", "ONCE A1 BOOK BA117 ANN") == "FAILED canceled\n"
    expect order("ann", "OUTCOME A2") == "OK BOOKED BOB\n"
    expect order("ann", "OUTCOME A3") == "UNCERTAIN unmatched\n"
    expect order("ann", "DOUBT 1") == "OK 1 A4 BOOK BA117 DAN\n"
  })
}

test "canceled words are unknown while the catalog doesn't allow them, and then canceled again"
    with scenarios {
  with_ledger(() => {
    cancel_booking()
    restart_with_catalog(`BOOK {flight} {name}`, `BOOK {flight} {name} *`)
    expect order("cat", "ONCE A1 BOOK BA117 ANN") == "FAILED unknown_question\n"
    scenarios.write_file("catalog.json", airline_json)
    restart_each_way()
    expect order("dan", "ONCE A1 BOOK BA117 ANN") == "FAILED canceled\n"
  })
}

test "a repeated cancel stops the corrected booking that's waiting" with scenarios {
  with_ledger(() => {
    cancel_booking()
    expect order("ann", "ONCE A1 BOOK BA117 ANNE") == ""
    wait(200ms)
    expect order("bob", "CANCEL A1") == "OK CANCELED\n"
    expect receive("ann") == "FAILED canceled\n"
    line = ready_line("line")
    expect order("ann", "ONCE A1 BOOK BA117 ANNE") == "FAILED canceled\n"
    expect line.receive() == ""
  })
}

test "a change can be checked off before its late reply, which is still recorded" with scenarios {
  with_ledger(timeout: 2s, () => {
    line = ready_line("line")
    _ = order("ann", "ONCE A1 BOOK BA117 ANN")
    expect line.receive() == "BOOK BA117 ANN|ECHO 2|"
    wait(2s)
    expect receive("ann") == "UNCERTAIN timeout\n"
    expect order("boss", "CHECKED A1") == "OK CHECKED\n"
    wait(1500ms)
    expect line.respond(is_mute: false, first_says: "BOOKED ANN|ECHO 2|").is_empty()
    wait(1s)
    expect order("boss", "OUTCOME A1") == "OK BOOKED ANN\n"
    expect order("boss", "CHECKED A1") == "FAILED not_uncertain\n"
    expect order("boss", "DOUBT 1") == "OK 0\n"
  })
}

test "a port that's in use stops the relay from starting, and leaves its ledger sound"
    with scenarios {
  (clerk_port, line_port) = each((8090, 9001), (8091, 9000))
  with_relay(() => {
    ports = "--clerks 127.0.0.1:{clerk_port} --lines 127.0.0.1:{line_port}"
    expect run_command("--catalog catalog.json {ports} --ledger ledger").exit_code == 1
    start("{usual_arguments} --ledger ledger".words().map(word => copy word))
    expect order("boss", "DOUBT 1") == "OK 0\n"
  })
}

test "a plain file in the ledger's place stops the relay from starting, and is left alone"
    with scenarios {
  with_relay(() => {
    scenarios.write_file("desk/ledger", "hello")
    result = run_command(second_relay)
    expect result.exit_code == 1 and result.stderr.contains("the ledger can't be opened")
    expect scenarios.read_file("desk/ledger") == "hello"
  })
}

test "a RELAY ONCE that's unknown is refused like any other line, without waiting for the disk"
    with scenarios {
  with_ledger(() => {
    set_disk_fault(:slow(2s))
    _ = order("ann", "ONCE A1 BOOK BA117 ANN")
    expect order("bob", "ONCE {each("A1", "A2")} STATUS BA117") == "FAILED unknown_question\n"
    reply = write_bytes("cat", "RELAY ONCE A1 GET / HTTP/1.1\nBOOK BA117 CAT\n", 10ms)
    expect reply.is_closed()
  })
}
