// Changes that have a reference, and their repeats.
import tasks
import server/scenarios { checkpoint, close, power_loss, set_disk_fault, start, wait, write_bytes }
import ../../demo/fake_host { FakeHost, Host }
import ../helpers { airline_json }
import ./stage {
  Booking, Play, Progress, answer_on_new_line, book_in_pairs, check_one_of_two, check_reference,
  dial, order, play_line, ready_line, receive, restart_each_way, restart_with_catalog, send,
  with_host, with_ledger, with_relay,
}

test "a reference books once, whoever repeats it" with scenarios {
  with_ledger(() => {
    line = ready_line("line")
    _ = order("ann", "ONCE A1 BOOK BA117 ANN")
    expect line.say("BOOKED ANN|ECHO 2|") == "BOOK BA117 ANN|ECHO 2|"
    expect receive("ann") == "OK BOOKED ANN\n"
    expect send("bob", "relay once a1 book ba117 ann\nRELAY OUTCOME A1\n")
      == "OK BOOKED ANN\n".repeat(2)
    expect order("bob", "ONCE A1 BOOK BA117 BOB") == "FAILED reference_in_use\n"
    expect order("bob", "OUTCOME A2") == "FAILED not_sent\n"
    expect order("bob", "CHECKED A1") == "FAILED not_uncertain\n"
    expect line.receive() == ""
  })
}

test "a change outlives its connection, and all who ask meanwhile get its answer" with scenarios {
  with_ledger(() => {
    _ = order("ann", "ONCE A1 BOOK BA117 ANN")
    close("ann")
    for at in 0..20 {
      expect order("clerk-{at}", if at < 10 { "OUTCOME A1" } else { "ONCE A1 BOOK BA117 ANN" })
        == ""
    }

    expect answer_on_new_line("line") == ["BOOK BA117 ANN"]
    for at in 0..20 { expect receive("clerk-{at}") == "OK BOOKED ANN\n" }
  })
}

test "a change that fails frees its reference, even across a restart" with scenarios {
  with_ledger(timeout: 1s, () => {
    _ = order("ann", "ONCE A1 BOOK BA117 ANN")
    wait(700ms)
    expect receive("ann") == "FAILED no_line\n"
    if each(false, true) { restart_each_way() }
    expect order("bob", "OUTCOME A1") == "FAILED not_sent\n"
    line = dial("line")
    expect line.respond(is_mute: false, first_says: "ECHO 1|").is_empty()
    _ = order("bob", "ONCE A1 BOOK BA117 BOB")
    expect line.respond(is_mute: false) == ["BOOK BA117 BOB"]
    expect receive("bob") == "OK BOOKED BOB\n"
  })
}

test "a malformed command fails in its turn, and a plain change isn't recorded" with scenarios {
  with_ledger(() => {
    line = ready_line("line")
    malformed: List<Text> = [
      "",
      "ONCE A1",
      "ONCE A1 STATUS BA117",
      "ONCE A_1 BOOK BA117 ANN",
      "OUTCOME {"A".repeat(33)}",
      "DOUBT 0",
    ]
    for words in malformed { expect order("ann", words) == "FAILED unknown_question\n" }
    _ = send("ann", "BOOK BA117 ANN\nRELAY\nBOOK BA117 ANN\n")
    expect line.respond(is_mute: false) == ["BOOK BA117 ANN", "BOOK BA117 ANN"]
    expect receive("ann") == "OK BOOKED ANN\nFAILED unknown_question\nOK BOOKED ANN\n"
    expect scenarios.count_files_containing("ANN") == 0
  })
}

test "RELAY begins a command just if there's a ledger, whatever the catalog says" with scenarios {
  has_ledger = each(false, true)
  options = if has_ledger { "--ledger ledger" } else { "" }
  with_relay(options, airline_json.replace(`SEATS {flight}`, `RELAY {flight}`), () => {
    line = ready_line("line")
    expect order("ann", "OUTCOME A1")
      == if has_ledger { "FAILED not_sent\n" } else { "FAILED unknown_question\n" }
    expect order("ann", "BA1") == if has_ledger { "FAILED unknown_question\n" } else { "" }
    expect line.receive() == if has_ledger { "" } else { "RELAY BA1|ECHO 2|" }
  })
}

test "a RELAY ONCE that's unknown is refused like any other line, without waiting for the disk"
    with scenarios {
  with_ledger(() => {
    set_disk_fault(:slow(2s))
    _ = order("ann", "ONCE A1 BOOK BA117 ANN")
    expect order("bob", "ONCE {each("A1", "A2")} STATUS BA117") == "FAILED unknown_question\n"
    reply = write_bytes("cat", "RELAY ONCE A1 GET / HTTP/1.1\nBOOK BA117 CAT\n", 10ms)
    expect reply.is_closed()
  })
}

test "a repeat gets its booking's answer, though the catalog no longer allows it" with scenarios {
  with_ledger(() => {
    _ = order("ann", "ONCE A1 BOOK BA117 ANN")
    expect answer_on_new_line("line") == ["BOOK BA117 ANN"]
    expect receive("ann") == "OK BOOKED ANN\n"
    restart_with_catalog(`BOOK {flight} {name}`, `BOOK {flight} {name} *`)

    line = ready_line("new line")
    expect order("bob", "ONCE A1 BOOK BA117 ANN") == "OK BOOKED ANN\n"
    for words in ["ONCE A1 BOOK BA117 BOB", "ONCE A2 BOOK BA117 ANN"] {
      expect order("bob", words) == "FAILED unknown_question\n"
    }

    expect line.receive() == ""
  })
}

test "whatever the catalog and the outcome, just a repeat is answered like RELAY OUTCOME"
    with scenarios {
  set_time_limit(120s)
  (before, after) = each(
    (`BOOK {flight}`, `RESERVE {flight}`),
    (`BOOK {flight} {name}`, `BOOK {flight} #`),
    (`"changes"`, `"harmless"`),
    (`"request": "ECHO {marker}"`, `"request": "BOOK BA117 {marker}"`),
  )
  with_ledger(() => {
    _ = order("dan", "ONCE A4 BOOK BA117 DAN")
    expect order("eve", "CANCEL A4") == "OK CANCELED\n"
    line = ready_line("line")
    check_one_of_two(line)
    _ = order("cat", "ONCE A3 BOOK BA117 CAT")
    _ = line.respond(is_mute: false)
    restart_with_catalog(before, after)

    for (reference, name, answer) in [
      ("A1", "ANN", "UNCERTAIN unmatched\n"),
      ("A2", "BOB", "UNCERTAIN unmatched\n"),
      ("A3", "CAT", "OK BOOKED CAT\n"),
    ] {
      expect order("fay", "OUTCOME {reference}") == answer
      expect order("fay", "ONCE {reference} BOOK BA117 {name}") == answer
      expect order("fay", "once {reference}\tbook  BA117 {name} ".lower_ascii()) == answer
      for other in [
        "",
        "BOOK BA117",
        "BOOK BA117 EVE",
        "BOOK BA117 {name} X",
        "BOOK\rBA117 {name}",
      ] {
        expect order("fay", "ONCE {reference} {other}") == "FAILED unknown_question\n"
      }
    }

    for free in ["A4 BOOK BA117 DAN", "A5 BOOK BA117 CAT"] {
      expect order("fay", "ONCE {free}") == "FAILED unknown_question\n"
    }
  })
}

test "clerks who repeat their references across restarts book once with an unreliable host"
    with scenarios, Host = FakeHost(each(0..6), 25), Play = Progress {} {
  set_time_limit(120s)
  stop_after = each(0ms, 150ms, 1s, 11s)
  with_ledger(() => {
    names = List.filled_by(6, at => "PAX{at}")
    (bookings, _, _) = tasks.all(
      () => {
        var told = List<Booking>()
        for round in 0..3 {
          told.append(book_in_pairs(names[..2 * round + 2], round))
          _ = tasks.sleep(500ms)
        }

        _ = tasks.sleep(15s)
        Play.finish()
        told
      },
      () => tasks.each_index(2, line => play_line("line-{line}")),
      () => {
        _ = tasks.sleep(stop_after)
        restart_each_way()
      },
    )

    for told in bookings { check_reference(told, has_disk_failed: false) }
    expect bookings.any(told => told.answer.starts_with("OK"))
  })
}

test "whatever fails, a reference books once at most, and what a clerk was told survives"
    with scenarios, Host = FakeHost(0, 0) {
  set_time_limit(120s)
  with_ledger(() => {
    names: List<Text> = ["ANN", "BOB"]
    since = checkpoint()
    first = simulate(() => with_host(() => book_in_pairs(names, round: 0)))
    wait(11s)  // A change whose connections were reset may still be under way.
    has_disk_failed = since.was_logged("the ledger can't be saved")
    for told in first { check_reference(told, has_disk_failed) }

    second = with_host(() => book_in_pairs(names, round: 1))
    expect second.all(told => told.answer.starts_with("OK") or told.answer.starts_with("UNCERTAIN"))
    close("auditor")
    power_loss()
    start([])
    for told in first { check_reference(told, has_disk_failed) }
    for told in second { check_reference(told, has_disk_failed: false) }
  })
}
