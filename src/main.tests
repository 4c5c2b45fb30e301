// These tests run the real main on a simulated network and clock.
import tasks
import server/scenarios {
  checkpoint, close, connect_to, kill, power_loss, run_command, send_sigterm, set_disk_fault, start,
  wait, write_bytes,
}
import ../demo/fake_host { FakeHost, Host }
import ./helpers { airline_json }
import ./scenes/stage {
  Exchange, Play, Progress, answer_on_new_line, ask_of_two, book_and_cancel, book_in_pairs,
  cancel_booking, cancel_booking_typed_twice, check_exchange, check_first_line, check_one_of_two,
  check_plain_questions, check_reference, dial, make_doubts, order, order_and_wait, play_all,
  play_clerk, play_line, play_mute_line, play_slow_line, ready_line, receive, restart_each_way,
  restart_with_catalog, second_relay, send, silent_line, time_out_booking, usual_arguments,
  with_host, with_ledger, with_relay,
}

test "clerks share a line, and each gets the reply to their own question" with scenarios {
  with_relay(() => {
    line = dial("line")
    _ = send("ann", "SEATS BA1\n")
    _ = send("bob", "SEATS BA2\n")
    expect line.say("9 SEATS|ECHO 1|") == "SEATS BA1|SEATS BA2|ECHO 2|"
    expect line.say("1 SEATS|NOTICE CLOSING SOON|2 SE") == ""
    expect line.say("ATS|ECHO 2|") == ""
    expect receive("ann") == "OK 1 SEATS\n"
    expect receive("bob") == "OK 2 SEATS\n"
  })
}

test "where several matchings fit, harmless questions are asked again" with scenarios {
  with_relay(() => {
    line = dial("line")
    _ = send("ann", "SEATS BA1\n")
    _ = send("bob", "SEATS BA2\n")
    _ = line.say("ECHO 1|")
    expect line.say("2 SEATS|ECHO 2|") == "SEATS BA1|ECHO 3|SEATS BA2|ECHO 4|"
    expect line.say("1 SEATS|ECHO 3|2 SEATS|ECHO 4|") == ""
    expect receive("ann") == "OK 1 SEATS\n"
    expect receive("bob") == "OK 2 SEATS\n"
  })
}

test "where several matchings fit, changes are uncertain and aren't sent again" with scenarios {
  with_relay(() => {
    line = dial("line")
    _ = send("ann", "BOOK BA1 ANN\n")
    _ = send("bob", "BOOK BA1 BOB\n")
    expect line.say("ECHO 1|") == "BOOK BA1 ANN|ECHO 2|BOOK BA1 BOB|ECHO 3|"
    expect line.say("BOOKED X1|ECHO 3|") == ""
    expect receive("ann") == "UNCERTAIN unmatched\n"
    expect receive("bob") == "UNCERTAIN unmatched\n"
  })
}

test "when a line is lost, only its harmless questions move to another" with scenarios {
  with_relay(() => {
    first = dial("first")
    _ = send("ann", "BOOK BA1 ANN\n")
    _ = send("bob", "SEATS BA2\n")
    _ = first.say("ECHO 1|")
    second = ready_line("second")
    match each(0..3) {
      0 => close("first")
      1 => _ = first.say("BOOKED X1|ECHO 1|")
      else => _ = first.say("A".repeat(20_000))
    }

    expect receive("ann") == "UNCERTAIN line_lost\n"
    expect second.receive() == "SEATS BA2|ECHO 2|"
  })
}

test "when a line closes, a whole reply is delivered and part of one isn't" with scenarios {
  with_relay(() => {
    line = dial("line")
    _ = send("ann", "BOOK BA1 ANN\n")
    _ = send("bob", "STATUS BA2\n")
    _ = send("cat", "BOOK BA1 CAT\n")
    _ = line.say("ECHO 1|")
    _ = line.say("ECHO 2|FLT BA2 LATE|BOOKED X")
    close("line")
    expect receive("ann") == "UNCERTAIN unmatched\n"
    expect receive("bob") == "OK FLT BA2 LATE\n"
    expect receive("cat") == "UNCERTAIN line_lost\n"
  })
}

test "a harmless question that's skipped three times fails, and the next is answered"
    with scenarios {
  with_relay(() => {
    line = ready_line("line")
    _ = send("ann", "SEATS BA1\nSEATS BA2\n")
    expect line.receive() == "SEATS BA1|ECHO 2|"
    expect line.say("ECHO 2|") == "SEATS BA1|ECHO 3|"
    expect line.say("ECHO 3|") == "SEATS BA1|ECHO 4|"
    expect line.say("ECHO 4|") == "SEATS BA2|ECHO 5|"
    _ = line.say("2 SEATS|ECHO 5|")
    expect receive("ann") == "FAILED unmatched\nOK 2 SEATS\n"
  })
}

test "the log says once that a line is silent, and once that it's answering again" with scenarios {
  with_relay(() => {
    since = checkpoint()
    line = silent_line("a")
    _ = send("ann", "BOOK BA117 ANN\n")
    expect line.say("BOOKED ANN|ECHO 5|") == "BOOK BA117 ANN|ECHO 5|"
    expect receive("ann") == "OK BOOKED ANN\n"
    expect since.log_lines().filter(text => text.contains("line 1 is"))
      == ["line 1 is silent", "line 1 is answering again"]
  })
}

test "beside a line that answers nothing, every status is answered" with scenarios {
  with_relay(() => {
    (a, b) = (ready_line("a"), ready_line("b"))
    for _ in 0..100 {
      route = ask_of_two(a, b, "STATUS BA117")
      expect route.on_mute.size <= 1 and route.answer == "OK FLT BA117 ON TIME\n"
    }
  })
}

test "beside a line that answers nothing, three bookings at most are uncertain" with scenarios {
  with_relay(() => {
    (a, b) = (ready_line("a"), ready_line("b"))
    var uncertain = 0
    for number in 0..100 {
      booking = "BOOK BA117 PAX{number}"
      route = ask_of_two(a, b, booking)
      expect route.on_mute + route.on_sound == [booking]
      if route.answer == "UNCERTAIN unmatched\n" {
        uncertain += 1
      } else {
        expect route.answer == "OK BOOKED PAX{number}\n"
      }
    }

    expect uncertain <= 3
  })
}

test "a booking waits for a sound line, and doesn't hold up what a silent one may take"
    with scenarios {
  with_relay(() => {
    a = silent_line("a")
    b = ready_line("b")
    _ = send("ann", "BOOK BA117 ANN\n")
    expect b.receive() == "BOOK BA117 ANN|ECHO 2|"
    _ = send("bob", "BOOK BA117 BOB\n")
    _ = send("cat", "SEATS BA42\n")
    expect a.say("ECHO 5|") == "SEATS BA42|ECHO 5|"
    wait(1s)
    expect b.say("BOOKED ANN|ECHO 2|") == "ECHO 3|BOOK BA117 BOB|ECHO 4|SEATS BA42|ECHO 5|"
    _ = b.say("ECHO 3|BOOKED BOB|ECHO 4|42 SEATS|ECHO 5|")
    expect receive("ann") == "OK BOOKED ANN\n"
    expect receive("bob") == "OK BOOKED BOB\n"
    expect receive("cat") == "OK 42 SEATS\n"
    expect a.receive() == ""
  })
}

test "a retry waits for a busy line that hasn't had it, until that line is overdue" with scenarios {
  with_relay(() => {
    b = ready_line("b")
    taken_at = checkpoint().at
    _ = send("ann", "BOOK BA117 ANN\n")
    expect b.receive() == "BOOK BA117 ANN|ECHO 2|"
    a = ready_line("a")
    _ = send("bob", "STATUS BA117\n")
    expect a.say("ECHO 2|") == "STATUS BA117|ECHO 2|"

    // This call returns 100 ms after the retry arrives.
    expect write_bytes("a", "", 5s).bytes() == "STATUS BA117\n{a.marker_prefix}3\n"
    expect 3100 <= checkpoint().at - taken_at < 3200
    _ = a.say("FLT BA117 ON TIME|ECHO 3|")
    expect receive("bob") == "OK FLT BA117 ON TIME\n"
  })
}

test "a booking goes to a silent line as soon as no line is sound" with scenarios {
  with_relay(() => {
    a = silent_line("a")
    b = ready_line("b")
    _ = send("ann", "BOOK BA1 ANN\n")
    expect b.receive() == "BOOK BA1 ANN|ECHO 2|"
    _ = send("bob", "BOOK BA1 BOB\n")
    expect a.receive() == ""
    if each(false, true) { close("b") } else { wait(3s) }
    expect a.receive() == "BOOK BA1 BOB|ECHO 5|"
  })
}

test "a retry stops waiting for a line that falls silent partway through a batch" with scenarios {
  with_relay(() => {
    b = dial("b")
    for clerk in ["W", "X", "Y", "Z"] { _ = send(clerk, "BOOK BA1 {clerk}\n") }
    _ = b.say("ECHO 1|")
    a = ready_line("a")
    _ = send("bob", "SEATS BA1\n")
    expect a.say("ECHO 2|") == "SEATS BA1|ECHO 2|"
    _ = b.say("ECHO 2|ECHO 3|ECHO 4|")
    expect a.receive() == "SEATS BA1|ECHO 3|"
  })
}

test "a silent line is given the chance to recover, though a sound one is idle" with scenarios {
  with_relay(() => {
    since = checkpoint()
    (a, b) = (silent_line("a"), ready_line("b"))
    for _ in 0..3 {
      _ = send("ann", "STATUS BA117\n")
      for line in [a, b] { _ = line.respond(is_mute: false) }
    }

    expect since.was_logged("line 1 is answering again")
  })
}

test "where no matching fits, nothing is delivered and the line carries on" with scenarios {
  with_relay(() => {
    line = dial("line")
    _ = send("ann", "BOOK BA1 ANN\n")
    _ = send("bob", "SEATS BA2\n")
    _ = line.say("ECHO 1|")
    expect line.say("BOOKED X1|FULL|ECHO 2|2 SEATS|3 SEATS|ECHO 3|") == "SEATS BA2|ECHO 4|"
    _ = line.say("2 SEATS|ECHO 4|")
    expect receive("ann") == "UNCERTAIN unmatched\n"
    expect receive("bob") == "OK 2 SEATS\n"
  })
}

test "a notice is logged, and nothing else that the host or a clerk says" with scenarios {
  with_relay(() => {
    since = checkpoint()
    line = ready_line("line")
    _ = line.say("BOOKED SMITH|")
    _ = send("ann", "BOOK BA1 SMITH\nBOOK BA2 SMITH\nSMITH\n")
    _ = line.say("NOTICE CLOSING|FLT BA1 DIVERTED SMITH|PAX SMITH|BOOKED SMITH|ECHO 2|")
    _ = line.say("BOOKED SMITH|BOOKED SMITH|ECHO 3|")
    expect receive("ann") == "OK BOOKED SMITH\nUNCERTAIN unmatched\nFAILED unknown_question\n"
    expect since.was_logged("NOTICE CLOSING") and since.was_logged("no matching fits")
    expect not since.was_logged("SMITH")
  })
}

test "what the host owed on an earlier call doesn't reach the next, even after a crash"
    with scenarios {
  with_relay(() => {
    earlier = ready_line("earlier")
    _ = send("ann", "BOOK BA1 ANN\n")
    expect earlier.receive() == "BOOK BA1 ANN|ECHO 2|"
    if each(false, true) {
      kill()
      start([])
    } else {
      close("earlier")
    }

    line = dial("line")
    _ = send("bob", "BOOK BA1 BOB\n")
    owed = "{earlier.marker_prefix}1\nBOOKED ANN\n{earlier.marker_prefix}2\n"
    expect send("line", owed) == ""
    expect line.say("ECHO 1|") == "BOOK BA1 BOB|ECHO 2|"
    _ = line.say("BOOKED BOB|ECHO 2|")
    expect receive("bob") == "OK BOOKED BOB\n"
  })
}

test "a skipped marker is followed by another" with scenarios {
  with_relay(() => {
    line = ready_line("line")
    _ = send("ann", "BOOK BA1 ANN\n")
    expect line.say("BOOKED X1|") == "BOOK BA1 ANN|ECHO 2|"
    wait(1s)
    expect line.receive() == "ECHO 3|"
    _ = line.say("ECHO 3|")
    expect receive("ann") == "OK BOOKED X1\n"
  })
}

test "a late reply is delivered if its clerk is still waiting" with scenarios {
  with_relay(() => {
    line = ready_line("line")
    _ = send("ann", each("SEATS XX1\n", "BOOK XX1 ANN\n"))
    _ = line.receive()
    wait(8s)
    expect line.say("NO SUCH FLIGHT|ECHO 2|") == "ECHO 3|ECHO 4|ECHO 5|"
    expect receive("ann") == "OK NO SUCH FLIGHT\n"
  })
}

test "a reply that's too late doesn't go to the clerk's next question" with scenarios {
  with_relay(() => {
    line = ready_line("line")
    _ = send("ann", "BOOK BA1 ANN\nBOOK BA2 ANN\n")
    wait(11s)
    expect receive("ann") == "UNCERTAIN timeout\n"
    expect line.receive() == "BOOK BA1 ANN|ECHO 2|ECHO 3|ECHO 4|ECHO 5|"
    expect line.say("BOOKED X1|ECHO 2|ECHO 3|ECHO 4|ECHO 5|") == "BOOK BA2 ANN|ECHO 6|"
    _ = line.say("BOOKED X2|ECHO 6|")
    expect receive("ann") == "OK BOOKED X2\n"
  })
}

test "an overdue harmless question is tried on another line, and answered once" with scenarios {
  with_relay(() => {
    slow = dial("slow")
    _ = send("ann", "SEATS BA1\n")
    _ = send("bob", "BOOK BA1 BOB\n")
    _ = slow.say("ECHO 1|")
    quick = ready_line("quick")
    wait(3s)
    expect quick.receive() == "SEATS BA1|ECHO 2|"
    _ = quick.say("2 SEATS|ECHO 2|")
    _ = slow.say("1 SEATS|ECHO 2|FULL|ECHO 3|")
    expect receive("ann") == "OK 2 SEATS\n"
    expect receive("bob") == "OK FULL\n"
  })
}

test "a line that has died while idle is given no change, and is hung up" with scenarios {
  with_relay(() => {
    line = ready_line("line")
    wait(10s)
    _ = send("ann", "BOOK BA1 ANN\n")
    wait(28s)
    expect receive("ann") == "FAILED no_line\n"
    expect line.receive() == "ECHO 2|ECHO 3|ECHO 4|ECHO 5|ECHO 6|"
    expect write_bytes("line", "", 3s).is_closed()
  })
}

test "a change that found no line fails, and isn't sent afterward" with scenarios {
  with_relay(() => {
    _ = send("ann", "BOOK BA1 ANN\n")
    wait(10s)
    expect receive("ann") == "FAILED no_line\n"
    _ = ready_line("line")
  })
}

test "a change isn't sent when too little of its time is left for the reply" with scenarios {
  with_relay(() => {
    line = dial("line")
    _ = send("ann", "BOOK BA1 ANN\n")
    wait(9500ms)
    expect not line.say("ECHO 1|").contains("BOOK")
    expect receive("ann") == "FAILED no_line\n"
  })
}

test "a retry that's still waiting after 7 s goes behind the others, and is still sent"
    with scenarios {
  with_relay(() => {
    _ = send("ann", "SEATS BA1\n")
    wait(4s)
    _ = send("bob", "SEATS BA2\n")
    expect dial("lost").say("ECHO 1|") == "SEATS BA1|SEATS BA2|ECHO 2|"
    close("lost")
    wait(4s)

    line = dial("line")
    expect line.say("ECHO 1|") == "SEATS BA2|ECHO 2|SEATS BA1|ECHO 3|"
    _ = line.say("2 SEATS|ECHO 2|1 SEATS|ECHO 3|")
    expect receive("ann") == "OK 1 SEATS\n"
  })
}

test "a shutdown lets the host finish, and gives every question an answer" with scenarios {
  with_relay(() => {
    line = dial("line")
    _ = send("ann", "BOOK BA1 ANN\n")
    _ = send("bob", "BOOK BA1 BOB\n")
    _ = send("cat", "SEATS BA1\n")
    _ = line.say("ECHO 1|")
    _ = send("dan", "BOOK BA1 DAN\nBOOK BA2 DAN\n")
    since = checkpoint()
    _ = tasks.all(send_sigterm, () => {
      wait(1s)
      _ = line.say("BOOKED X1|ECHO 2|")
    })

    expect since.exit_codes() == [0]
    expect 2000 <= checkpoint().at - since.at < 2500
    expect receive("ann") == "OK BOOKED X1\n"
    expect receive("bob") == "UNCERTAIN line_lost\n"
    expect receive("cat") == "FAILED stopping\n"
    expect receive("dan") == "FAILED stopping\nFAILED stopping\n"
  })
}

test "in a shutdown, a question that becomes overdue still gets its two seconds" with scenarios {
  with_relay(() => {
    line = ready_line("line")
    _ = send("ann", "SEATS BA1\n")
    wait(2s)
    _ = tasks.all(send_sigterm, () => {
      wait(1500ms)
      _ = line.say("1 SEATS|ECHO 2|")
    })

    expect receive("ann") == "OK 1 SEATS\n"
  })
}

test "a shutdown doesn't wait for idle clerks or lines" with scenarios {
  with_relay(() => {
    line = ready_line("line")
    _ = send("ann", "SEATS BA1\n")
    _ = line.say("1 SEATS|ECHO 2|")
    since = checkpoint()
    send_sigterm()
    expect since.exit_codes() == [0]
    expect checkpoint().at - since.at < 1000
  })
}

test "an unknown question fails in its turn, and the next is asked" with scenarios {
  with_relay(() => {
    _ = send("ann", "STATUS BA1\nHELLO\nSTATUS BA2\n")
    wait(21s)
    expect receive("ann") == "FAILED no_line\nFAILED unknown_question\nFAILED no_line\n"
  })
}

test "a typo in a first line leaves the connection open, and an HTTP request closes it"
    with scenarios {
  with_relay(() => {
    line = ready_line("line")
    expect send("ann", "\nSTATSU BA117\nSTATUS BA117\n") == "FAILED unknown_question\n".repeat(2)
    expect line.say("FLT BA117 ON TIME|ECHO 2|") == "STATUS BA117|ECHO 2|"
    expect receive("ann") == "OK FLT BA117 ON TIME\n"

    reply = write_bytes("bob", "POST / HTTP/1.1\n\nBOOK BA117 ANN\n", 1s)
    expect reply.is_closed() and reply.bytes() == ""
    expect line.receive() == ""
  })
}

test "of all the bytes in a first line, only a control character closes the connection"
    with scenarios {
  set_time_limit(120s)
  byte = u8(each(0..256))
  if byte == '\n' { return }
  check_first_line(concat(["HEL", [byte], "LO"]), is_foreign: byte is 0..=8 | 11..=31 | 127)
}

test "a first line that a clerk might mistype leaves the connection open" with scenarios {
  text =
    each("", " ", "\t", "STATUS", "STATUS BA1 BA2", "ECHO 1", "GET BA1", "POST / HTTP", "HTTP/1.1")
  check_first_line(text, is_foreign: false)
}

test "a first line that's an HTTP request closes the connection, however loosely it's written"
    with scenarios {
  request = each("GET /", "OPTIONS *", "CONNECT host:443", "post  /a b", "PUT\t/é")
  check_first_line("{request} {each("HTTP/1.1", "HTTP/2.0", "http/1.0 ")}", is_foreign: true)
}

test "a later line never closes the connection for being another protocol's" with scenarios {
  with_relay(() => {
    reply = write_bytes("ann", "HELLO\n{each("POST / HTTP/1.1", "A\0")}\nHELLO\n", 10ms)
    expect reply.bytes() == "FAILED unknown_question\n".repeat(3) and not reply.is_closed()
  })
}

test "a question with a byte over 127 is refused, and a reply with one is passed on"
    with scenarios {
  with_relay(() => {
    line = ready_line("line")
    hidden_booking =
      concat(["STATUS BA1", [u8(0x8a)], "BOOK", [u8(0xa0)], "BA1", [u8(0xa0)], "ANN\n"])
    expect write_bytes("ann", hidden_booking, 10ms).bytes() == "FAILED unknown_question\n"
    expect send("ann", "BOOK BA117 MÜLLER\n") == "FAILED unknown_question\n"
    _ = send("ann", "STATUS BA117\n")
    expect line.receive() == "STATUS BA117|ECHO 2|"
    _ = line.say("FLT BA117 ZÜRICH|ECHO 2|")
    expect receive("ann") == "OK FLT BA117 ZÜRICH\n"
  })
}

test "a question that's too long fails, and ends the connection" with scenarios {
  with_relay(() => {
    reply = write_bytes("ann", "STATUS {"A".repeat(1018)}\n", 1s)
    expect reply.bytes() == "FAILED too_long\n"
    expect reply.is_closed()
  })
}

test "a goodbye comes after the answers that were due" with scenarios {
  with_relay(() => {
    line = ready_line("line")
    _ = send("ann", "BOOK BA1 ANN\n{"A".repeat(2000)}\n")
    _ = line.say("BOOKED X1|ECHO 2|")
    expect receive("ann") == "OK BOOKED X1\nFAILED too_long\n"
  })
}

test "a reply of the largest size is passed on unchanged" with scenarios {
  with_relay(() => {
    line = ready_line("line")
    _ = send("ann", "STATUS BA1\n")
    reply = "flt  BA1 ".pad_end(16 << 10, 'x')
    _ = line.say("{reply}|ECHO 2|")
    expect receive("ann") == "OK {reply}\n"
  })
}

test "a reply that's a byte too long isn't delivered" with scenarios {
  with_relay(() => {
    line = ready_line("line")
    _ = send("ann", "BOOK BA1 ANN\n")
    _ = line.say("{"BOOKED ".pad_end((16 << 10) + 1, 'X')}|ECHO 2|")
    expect receive("ann") == "UNCERTAIN line_lost\n"
  })
}

test "a clerk who's silent for an hour, or slow to finish a line, is disconnected" with scenarios {
  with_relay(() => {
    (begun, limit) = each(("", 1h), ("BOOK BA1 AN", 1m))
    _ = send("ann", "STATUS BA1\n")
    wait(10s)
    expect send("ann", begun) == "FAILED no_line\n"
    wait(limit - 5s, jumps: 10)
    expect not write_bytes("ann", "", 10ms).is_closed()
    goodbye = write_bytes("ann", "", 10s)
    expect goodbye.is_closed() and goodbye.bytes() == ""
  })
}

test "no more than 256 lines are dialed in at once" with scenarios {
  with_relay(() => {
    _ = tasks.map_index(256, at => ready_line("line-{at}"))
    connect_to("extra", 9000)
    refusal = write_bytes("extra", "", 3s)
    expect refusal.is_closed() and refusal.bytes() == ""
    expect not tasks.map_index(256, at => write_bytes("line-{at}", "", 10ms).is_closed()).has(true)
  })
}

test "a timeout that's too short stops the relay from starting" with scenarios {
  scenarios.run(main, autostart: false, files: [("catalog.json", airline_json)], () => {
    result = run_command(
      "--catalog catalog.json --clerks 127.0.0.1:8090 --lines 127.0.0.1:9000 --timeout 9ms"
    )
    expect result.exit_code == 2 and result.stderr.contains("10ms or more")
  })
}

test "a bad catalog stops the relay from starting" with scenarios {
  bad = airline_json.replace(`STATUS {flight}`, `STATUS {flight`)
  scenarios.run(main, autostart: false, files: [("bad.json", bad)], () => {
    result = run_command("--catalog bad.json --clerks 127.0.0.1:8090 --lines 127.0.0.1:9000")
    expect result.exit_code == 2
    expect result.stderr.contains("can't stand there")
  })
}

test "clerks who ask at once get only their own replies from an unreliable host"
    with scenarios, Host = FakeHost(each(0..40), 25), Play = Progress {} {
  set_time_limit(120s)
  with_relay(() => {
    exchanges = play_all(12, catch_up: 30s)
    for exchange in exchanges { check_exchange(exchange) }
    expect exchanges.any(exchange => exchange.answer.starts_with("OK"))
  })
}

test "whatever order the tasks run in, a sound host's replies all arrive"
    with scenarios, Host = FakeHost(0, 0), Play = Progress {} {
  set_time_limit(120s)
  with_relay(() => {
    for exchange in simulate(only: [], () => play_all(4, catch_up: 0s)) {
      check_exchange(exchange)
      expect exchange.answer.starts_with("OK")
    }
  })
}

test "however long the queue, a sound host's reply reaches each question that was sent"
    with scenarios, Host = FakeHost(0, 0), Play = Progress {} {
  set_time_limit(120s)
  clerk_count = each(8, 60)
  delay = each(700ms, 2500ms)
  outage = each(0s, 6500ms, 9500ms)
  with_relay(() => {
    (exchanges, _) = tasks.all(
      () => {
        by_clerk = tasks.map_index(clerk_count, number => {
          _ = tasks.sleep(50ms * number)
          play_clerk(number)
        })

        Play.finish()
        by_clerk.flat_map(each => copy each)
      },
      () => {
        _ = tasks.sleep(outage)
        play_slow_line("line", delay)
      },
    )

    for exchange in exchanges {
      expect exchange.answer.starts_with("OK") or exchange.answer == "FAILED no_line\n"
      check_exchange(exchange)
    }

    // Few clerks lose only their first question, and only to the longest outage. Many keep the
    // queue full for three waits of 7 s, in which even the slowest host begins five batches.
    replies = exchanges.count(exchange => exchange.answer.starts_with("OK"))
    if clerk_count == 8 {
      expect replies == if outage > 7s { 16 } else { 24 }
    } else {
      expect replies >= 5 * 8
    }
  })
}

test "under overload, retries from a silent line don't each reach a sound one too late"
    with scenarios, Host = FakeHost(0, 0), Play = Progress {} {
  set_time_limit(120s)
  with_relay(() => {
    answers = tasks.all(
      () => {
        by_clerk = tasks.map_index(300, number => {
          _ = tasks.sleep(100ms * number)
          write_bytes("PAX{number}", "SEATS BA{number}\n", 11s).bytes().utf8_lossy()
        })

        Play.finish()
        by_clerk
      },
      () => play_slow_line("sound", 2500ms),
      () => play_mute_line("mute"),
    ).0

    // The queue is full for over 30 s, in which the sound line begins twelve batches.
    expect answers.count(answer => answer.starts_with("OK")) >= 12 * 8
  })
}

test "a restart among many clerks never sends a change twice, and only a crash loses an answer"
    with scenarios, Host = FakeHost(each(0..3), 25), Play = Progress {} {
  set_time_limit(120s)
  is_crash = each(false, true)
  stop_after = each(100ms, 450ms, 1s, 2500ms)
  with_relay(() => {
    (exchanges, _) = tasks.all(
      () => play_all(8, catch_up: 15s),
      () => {
        _ = tasks.sleep(stop_after)
        if is_crash { kill() } else { send_sigterm() }
        start([])
      },
    )

    for exchange in exchanges {
      if exchange.answer != "" {
        check_exchange(exchange)
      } else if exchange.question.starts_with("BOOK") {
        expect Host.times_booked(exchange.clerk) <= if is_crash { 1 } else { 0 }
      }
    }

    expect exchanges.any(exchange => not exchange.answer.starts_with("OK"))
  })
}

test "a reference books once, whoever repeats it" with scenarios {
  with_ledger(() => {
    line = ready_line("line")
    _ = order("ann", "ONCE A1 BOOK BA117 ANN")
    expect line.say("BOOKED ANN|ECHO 2|") == "BOOK BA117 ANN|ECHO 2|"
    expect receive("ann") == "OK BOOKED ANN\n"
    expect send("bob", "relay once a1 book ba117 ann\nRELAY OUTCOME A1\n")
      == "OK BOOKED ANN\n".repeat(2)
    expect order("bob", "ONCE A1 BOOK BA117 BOB") == "FAILED reference_in_use\n"
    expect order("bob", "OUTCOME A2") == "FAILED not_sent\n"
    expect order("bob", "CHECKED A1") == "FAILED not_uncertain\n"
    expect line.receive() == ""
  })
}

test "a change outlives its connection, and all who ask meanwhile get its answer" with scenarios {
  with_ledger(() => {
    _ = order("ann", "ONCE A1 BOOK BA117 ANN")
    close("ann")
    for at in 0..20 {
      expect order("clerk-{at}", if at < 10 { "OUTCOME A1" } else { "ONCE A1 BOOK BA117 ANN" })
        == ""
    }

    expect answer_on_new_line("line") == ["BOOK BA117 ANN"]
    for at in 0..20 { expect receive("clerk-{at}") == "OK BOOKED ANN\n" }
  })
}

test "a change that fails frees its reference, even across a restart" with scenarios {
  with_ledger(timeout: 1s, () => {
    _ = order("ann", "ONCE A1 BOOK BA117 ANN")
    wait(700ms)
    expect receive("ann") == "FAILED no_line\n"
    if each(false, true) { restart_each_way() }
    expect order("bob", "OUTCOME A1") == "FAILED not_sent\n"
    line = dial("line")
    expect line.respond(is_mute: false, first_says: "ECHO 1|").is_empty()
    _ = order("bob", "ONCE A1 BOOK BA117 BOB")
    expect line.respond(is_mute: false) == ["BOOK BA117 BOB"]
    expect receive("bob") == "OK BOOKED BOB\n"
  })
}

test "a malformed command fails in its turn, and a plain change isn't recorded" with scenarios {
  with_ledger(() => {
    line = ready_line("line")
    malformed: List<Text> = [
      "",
      "ONCE A1",
      "ONCE A1 STATUS BA117",
      "ONCE A_1 BOOK BA117 ANN",
      "OUTCOME {"A".repeat(33)}",
      "DOUBT 0",
    ]
    for words in malformed { expect order("ann", words) == "FAILED unknown_question\n" }
    _ = send("ann", "BOOK BA117 ANN\nRELAY\nBOOK BA117 ANN\n")
    expect line.respond(is_mute: false) == ["BOOK BA117 ANN", "BOOK BA117 ANN"]
    expect receive("ann") == "OK BOOKED ANN\nFAILED unknown_question\nOK BOOKED ANN\n"
    expect scenarios.count_files_containing("ANN") == 0
  })
}

test "RELAY begins a command just if there's a ledger, whatever the catalog says" with scenarios {
  has_ledger = each(false, true)
  options = if has_ledger { "--ledger ledger" } else { "" }
  with_relay(options, airline_json.replace(`SEATS {flight}`, `RELAY {flight}`), () => {
    line = ready_line("line")
    expect order("ann", "OUTCOME A1")
      == if has_ledger { "FAILED not_sent\n" } else { "FAILED unknown_question\n" }
    expect order("ann", "BA1") == if has_ledger { "FAILED unknown_question\n" } else { "" }
    expect line.receive() == if has_ledger { "" } else { "RELAY BA1|ECHO 2|" }
  })
}

test "a late reply is recorded and logged, and no clerk is sent an extra line" with scenarios {
  with_ledger(timeout: 1s, () => {
    since = checkpoint()
    line = time_out_booking()
    expect order("bob", "DOUBT 1") == "OK 1 A1 BOOK BA117 ANN\n"
    _ = line.say("BOOKED ANN|")
    expect order("bob", "OUTCOME A1") == "UNCERTAIN timeout\n"
    if each(false, true) { close("line") } else { _ = line.say("ECHO 3|") }
    expect order("bob", "OUTCOME A1") == "OK BOOKED ANN\n"
    expect order("bob", "DOUBT 1") == "OK 0\n"
    expect receive("ann") == ""
    expect since.was_logged("reference A1 got a late reply") and not since.was_logged("ANN")

    restart_each_way()
    expect order("cat", "ONCE A1 BOOK BA117 ANN") == "OK BOOKED ANN\n"
  })
}

test "a late reply that comes in a shutdown is saved" with scenarios {
  with_ledger(timeout: 1s, () => {
    line = time_out_booking()
    _ = tasks.all(send_sigterm, () => {
      wait(500ms)
      _ = line.say("BOOKED ANN|ECHO 3|")
    })

    start([])
    expect order("bob", "OUTCOME A1") == "OK BOOKED ANN\n"
  })
}

test "a late reply that may be either of two changes' is recorded for neither" with scenarios {
  with_ledger(timeout: 1s, () => {
    _ = order("ann", "ONCE A1 BOOK BA117 ANN")
    _ = order("bob", "ONCE A2 BOOK BA117 BOB")
    line = dial("line")
    expect line.say("ECHO 1|") == "ECHO 2|BOOK BA117 ANN|ECHO 3|BOOK BA117 BOB|ECHO 4|"
    wait(1500ms)
    for clerk in ["ann", "bob"] { expect receive(clerk) == "UNCERTAIN timeout\n" }
    _ = line.respond(is_mute: false, first_says: "BOOKED BOB|ECHO 4|")
    for reference in ["A1", "A2"] {
      expect order("cat", "OUTCOME {reference}") == "UNCERTAIN timeout\n"
    }
  })
}

test "a supervisor goes through the uncertain changes, and checks them off" with scenarios {
  with_ledger(() => check_one_of_two(ready_line("line")))
}

test "outcomes and checks survive a crash, and a change under way becomes uncertain"
    with scenarios {
  with_ledger(() => {
    line = ready_line("line")
    check_one_of_two(line)
    _ = order("cat", "ONCE A3 BOOK BA117 CAT")
    _ = line.respond(is_mute: false)
    expect receive("cat") == "OK BOOKED CAT\n"
    _ = order("dan", "ONCE A4 BOOK BA117 DAN")
    expect line.receive() == "BOOK BA117 DAN|ECHO 5|"
    if each(false, true) { kill() } else { power_loss() }
    start([])

    new_line = ready_line("new line")
    expect order("eve", "OUTCOME A3") == "OK BOOKED CAT\n"
    expect order("eve", "OUTCOME A1") == "UNCERTAIN unmatched\n"
    expect order("eve", "ONCE A4 BOOK BA117 DAN") == "UNCERTAIN restarted\n"
    expect order("eve", "DOUBT 2") == "OK 2 A4 BOOK BA117 DAN\n"
    expect new_line.receive() == ""

    expect order("eve", "CHECKED A4") == "OK CHECKED\n"
    restart_each_way()
    expect order("fay", "DOUBT 1") == "OK 1 A2 BOOK BA117 BOB\n"
    expect order("fay", "OUTCOME A4") == "UNCERTAIN restarted\n"
  })
}

test "a reference or a check that can't be saved fails, and leaves no trace" with scenarios {
  with_ledger(() => {
    line = ready_line("line")
    check_one_of_two(line)
    since = checkpoint()
    set_disk_fault(each(:full, :error))
    for words in ["ONCE A3 BOOK BA117 CAT", "CHECKED A2"] {
      expect write_bytes("ann", "RELAY {words}\n", 2s).bytes() == "FAILED ledger\n"
    }

    _ = send("bob", "BOOK BA117 BOB\n")
    expect line.respond(is_mute: false) == ["BOOK BA117 BOB"]
    expect order("ann", "CHECKED A1") == "OK CHECKED\n"
    expect order("ann", "OUTCOME A3") == "FAILED not_sent\n"
    expect order("ann", "DOUBT 1") == "OK 1 A2 BOOK BA117 BOB\n"

    set_disk_fault(:ok)
    wait(3s)
    expect order("ann", "ONCE A4 BOOK BA117 DAN") == ""
    expect line.respond(is_mute: false) == ["BOOK BA117 DAN"]
    expect since.log_lines().filter(text => text.starts_with("the ledger"))
      == ["the ledger can't be saved", "the ledger is being saved again"]

    restart_each_way()
    expect order("cat", "OUTCOME A3") == "FAILED not_sent\n"
    expect order("cat", "DOUBT 1") == "OK 1 A2 BOOK BA117 BOB\n"
  })
}

test "an outcome that can't be saved is still given, and is saved once the disk works"
    with scenarios {
  with_ledger(() => {
    line = ready_line("line")
    _ = order("ann", "ONCE A1 BOOK BA117 ANN")
    set_disk_fault(each(:full, :error))
    _ = line.respond(is_mute: false)
    expect write_bytes("ann", "", 2s).bytes() == "OK BOOKED ANN\n"
    expect order("bob", "ONCE A1 BOOK BA117 ANN") == "OK BOOKED ANN\n"

    has_recovered = each(false, true)
    if has_recovered {
      set_disk_fault(:ok)
      wait(3s)
    }

    power_loss()
    set_disk_fault(:ok)
    start([])
    expect order("cat", "ONCE A1 BOOK BA117 ANN")
      == if has_recovered { "OK BOOKED ANN\n" } else { "UNCERTAIN restarted\n" }
  })
}

test "a slow disk holds up a change with a reference, and no other question" with scenarios {
  with_ledger(() => {
    line = ready_line("line")
    set_disk_fault(:slow(2s))
    _ = order("ann", "ONCE A1 BOOK BA117 ANN")
    _ = send("bob", "BOOK BA117 BOB\n")
    expect line.respond(is_mute: false) == ["BOOK BA117 BOB"]
    expect receive("bob") == "OK BOOKED BOB\n"
    wait(2s)
    expect line.respond(is_mute: false) == ["BOOK BA117 ANN"]
    expect receive("ann") == ""
    wait(2s)
    expect receive("ann") == "OK BOOKED ANN\n"
  })
}

test "a shutdown answers every command, however slow the disk" with scenarios {
  with_ledger(() => {
    line = ready_line("line")
    _ = order("ann", "ONCE A1 BOOK BA117 ANN")
    _ = order("bob", "ONCE A2 BOOK BA117 BOB")
    _ = order("cat", "OUTCOME A2")
    is_slow = each(false, true)
    if is_slow { set_disk_fault(:slow(10s)) }
    _ = order("dan", "ONCE A3 BOOK BA117 DAN")
    since = checkpoint()
    send_sigterm()
    expect since.exit_codes() == [0]
    expect line.receive().starts_with("BOOK BA117 ANN|ECHO 2|")
    expect receive("ann") == "UNCERTAIN line_lost\n"
    for clerk in ["bob", "cat"] { expect receive(clerk) == "FAILED stopping\n" }
    expect receive("dan") == if is_slow { "FAILED ledger\n" } else { "FAILED stopping\n" }

    set_disk_fault(:ok)
    start([])
    expect order("eve", "OUTCOME A1") == "UNCERTAIN line_lost\n"
    for reference in ["A2", "A3"] {
      expect order("eve", "OUTCOME {reference}") == "FAILED not_sent\n"
    }
  })
}

test "a second relay on the same ledger refuses to start" with scenarios {
  with_ledger(() => {
    result = run_command(second_relay)
    expect result.exit_code == 1 and result.stderr.contains("another process is using")
    expect order("ann", "OUTCOME A1") == "FAILED not_sent\n"
  })
}

test "a damaged ledger stops the relay from starting" with scenarios {
  with_ledger(() => {
    check_one_of_two(ready_line("line"))
    if each(false, true) { kill() } else { send_sigterm() }
    saved = scenarios.read_file_bytes("desk/ledger/ledger.0") else panic("the ledger has its file")
    scenarios.write_file("desk/ledger/ledger.0", saved.replace(each("ANN", "BOB"), "EVE"))
    result = run_command(second_relay)
    expect result.exit_code == 1 and result.stderr.contains("damaged")
  })
}

test "a last write that a crash cut short isn't damage" with scenarios {
  with_ledger(() => {
    line = ready_line("line")
    _ = order("ann", "ONCE A1 BOOK BA117 ANN")
    _ = line.respond(is_mute: false)
    kill()
    saved = scenarios.read_file_bytes("desk/ledger/ledger.0") else panic("the ledger has its file")
    reply_at = saved.find_bytes("BOOKED ANN") else panic("the reply was saved")
    scenarios.write_file("desk/ledger/ledger.0", saved[..reply_at + each(-12, 0, 8)])
    start([])
    expect order("bob", "OUTCOME A1") == "UNCERTAIN restarted\n"
  })
}

test "clerks who repeat their references across restarts book once with an unreliable host"
    with scenarios, Host = FakeHost(each(0..6), 25), Play = Progress {} {
  set_time_limit(120s)
  stop_after = each(0ms, 150ms, 1s, 11s)
  with_ledger(() => {
    names = List.filled_by(6, at => "PAX{at}")
    (exchanges, _, _) = tasks.all(
      () => {
        var told = List<Exchange>()
        for round in 0..3 {
          told.append(book_in_pairs(names[..2 * round + 2], round))
          _ = tasks.sleep(500ms)
        }

        _ = tasks.sleep(15s)
        Play.finish()
        told
      },
      () => tasks.each_index(2, line => play_line("line-{line}")),
      () => {
        _ = tasks.sleep(stop_after)
        restart_each_way()
      },
    )

    for told in exchanges { check_reference(told, has_disk_failed: false) }
    expect exchanges.any(told => told.answer.starts_with("OK"))
  })
}

test "whatever fails, a reference books once at most, and what a clerk was told survives"
    with scenarios, Host = FakeHost(0, 0) {
  set_time_limit(120s)
  with_ledger(() => {
    names: List<Text> = ["ANN", "BOB"]
    since = checkpoint()
    first = simulate(() => with_host(() => book_in_pairs(names, round: 0)))
    wait(11s)  // A change whose connections were reset may still be under way.
    has_disk_failed = since.was_logged("the ledger can't be saved")
    for told in first { check_reference(told, has_disk_failed) }

    second = with_host(() => book_in_pairs(names, round: 1))
    expect second.all(told => told.answer.starts_with("OK") or told.answer.starts_with("UNCERTAIN"))
    close("auditor")
    power_loss()
    start([])
    for told in first { check_reference(told, has_disk_failed) }
    for told in second { check_reference(told, has_disk_failed: false) }
  })
}

test "a cancel answers all who wait, and frees the reference for the corrected booking"
    with scenarios {
  with_ledger(() => {
    _ = order("ann", "ONCE A1 BOOK BA117 ANN")
    wait(200ms)
    _ = order("bob", "OUTCOME A1")
    wait(200ms)
    expect send("cat", "relay cancel a1\n") == "OK CANCELED\n"
    for clerk in ["ann", "bob"] { expect receive(clerk) == "FAILED canceled\n" }
    expect order("cat", "OUTCOME A1") == "FAILED not_sent\n"
    expect order("cat", "DOUBT 1") == "OK 0\n"
    line = ready_line("line")

    _ = order("ann", "ONCE A1 BOOK BA117 ANNE")
    expect line.respond(is_mute: false) == ["BOOK BA117 ANNE"]
    expect receive("ann") == "OK BOOKED ANNE\n"
    expect order("cat", "CANCEL A1") == "FAILED too_late\n"
    expect order("cat", "OUTCOME A1") == "OK BOOKED ANNE\n"
    expect line.receive() == ""
  })
}

test "a cancel takes one change out of the queue, and the rest keep their order" with scenarios {
  with_ledger(() => {
    line = ready_line("line")
    _ = send("dan", "STATUS BA117\n")
    expect line.receive() == "STATUS BA117|ECHO 2|"
    for at, name in ["ANN", "BOB", "CAT"] {
      _ = order(name, "ONCE A{at + 1} BOOK BA117 {name}")
      wait(200ms)
    }

    expect order("eve", "CANCEL A2") == "OK CANCELED\n"
    expect receive("BOB") == "FAILED canceled\n"
    wait(1s)
    expect line.respond(is_mute: false, first_says: "FLT BA117 ON TIME|ECHO 2|")
      == ["BOOK BA117 ANN", "BOOK BA117 CAT"]
    expect receive("dan") == "OK FLT BA117 ON TIME\n"
    for name in ["ANN", "CAT"] { expect receive(name) == "OK BOOKED {name}\n" }
  })
}

test "a cancel spares the same booking under another reference, or under none" with scenarios {
  with_ledger(() => {
    _ = order("ann", "ONCE A1 BOOK BA117 ANN")
    _ = order("bob", "ONCE A2 BOOK BA117 ANN")
    _ = send("cat", "BOOK BA117 ANN\n")
    expect order("dan", "CANCEL A2") == "OK CANCELED\n"
    expect answer_on_new_line("line") == ["BOOK BA117 ANN", "BOOK BA117 ANN"]
    for clerk in ["ann", "cat"] { expect receive(clerk) == "OK BOOKED ANN\n" }
    expect receive("bob") == "FAILED canceled\n"
  })
}

test "a cancel of a change that a line has had is refused at once, and its reply still counts"
    with scenarios {
  with_ledger(() => {
    line = ready_line("line")
    _ = order("ann", "ONCE A1 BOOK BA117 ANN")
    expect line.receive() == "BOOK BA117 ANN|ECHO 2|"
    is_late = each(false, true)
    if is_late { wait(11s) }
    for _ in 0..2 { expect order("bob", "CANCEL A1") == "FAILED too_late\n" }
    expect receive("ann") == if is_late { "UNCERTAIN timeout\n" } else { "" }

    _ = line.say("BOOKED ANN|ECHO 2|")
    expect receive("ann") == if is_late { "" } else { "OK BOOKED ANN\n" }
    expect order("bob", "OUTCOME A1") == "OK BOOKED ANN\n"
  })
}

test "a cancel survives a restart, as does the reference's next use" with scenarios {
  with_ledger(() => {
    _ = order("ann", "ONCE A1 BOOK BA117 ANN")
    wait(500ms)
    expect order_and_wait("bob", "CANCEL A1") == "OK CANCELED\n"
    restart_each_way()
    expect order("cat", "OUTCOME A1") == "FAILED not_sent\n"
    expect order("cat", "DOUBT 1") == "OK 0\n"
    line = ready_line("line")

    _ = order("cat", "ONCE A1 BOOK BA117 ANNE")
    expect line.receive() == "BOOK BA117 ANNE|ECHO 2|"
    kill()
    start([])
    expect order("dan", "CANCEL A1") == "FAILED too_late\n"
    expect order("dan", "DOUBT 1") == "OK 1 A1 BOOK BA117 ANNE\n"
  })
}

test "a cancel needs a ledger, and one reference that's taken" with scenarios {
  has_ledger = each(false, true)
  with_relay(if has_ledger { "--ledger ledger" } else { "" }, () => {
    for words in ["CANCEL", "CANCEL A_1", "CANCEL A1 A2"] {
      expect order("ann", words) == "FAILED unknown_question\n"
    }

    expect order("ann", "CANCEL A9")
      == if has_ledger { "FAILED not_sent\n" } else { "FAILED unknown_question\n" }
  })
}

test "a change that's canceled while its reference is being saved never reaches a ready line"
    with scenarios {
  with_ledger(() => {
    line = ready_line("line")
    set_disk_fault(:slow(1s))
    is_behind_another = each(false, true)
    if is_behind_another { _ = order("bob", "ONCE A2 BOOK BA117 BOB") }
    _ = order("ann", "ONCE A1 BOOK BA117 ANN")
    expect order_and_wait("cat", "CANCEL A1") == "OK CANCELED\n"
    expect receive("ann") == "FAILED canceled\n"
    expect line.respond(is_mute: false) == if is_behind_another { ["BOOK BA117 BOB"] } else { [] }

    set_disk_fault(:ok)
    restart_each_way()
    expect order("dan", "OUTCOME A1") == "FAILED not_sent\n"
  })
}

test "a cancel that can't be saved still stops the change, and is saved once the disk works"
    with scenarios {
  with_ledger(() => {
    _ = order("ann", "ONCE A1 BOOK BA117 ANN")
    set_disk_fault(each(:full, :error))
    expect order_and_wait("bob", "CANCEL A1") == "OK CANCELED\n"
    expect receive("ann") == "FAILED canceled\n"
    expect answer_on_new_line("line").is_empty()

    has_recovered = each(false, true)
    if has_recovered {
      set_disk_fault(:ok)
      wait(3s)
    }

    power_loss()
    set_disk_fault(:ok)
    start([])
    expect order("cat", "OUTCOME A1")
      == if has_recovered { "FAILED not_sent\n" } else { "UNCERTAIN restarted\n" }
    expect answer_on_new_line("new line").is_empty()
  })
}

test "a shutdown answers a cancel, however slow the disk" with scenarios {
  with_ledger(() => {
    line = ready_line("line")
    set_disk_fault(:slow(10s))
    _ = order("ann", "ONCE A1 BOOK BA117 ANN")
    _ = order("bob", "CANCEL A1")
    since = checkpoint()
    send_sigterm()
    expect since.exit_codes() == [0] and line.receive() == ""
    expect receive("ann") == "FAILED canceled\n" and receive("bob") == "FAILED ledger\n"

    set_disk_fault(:ok)
    start([])
    expect order("cat", "OUTCOME A1") == "FAILED not_sent\n"
    expect order("cat", "ONCE A1 BOOK BA117 ANN") == "FAILED canceled\n"
  })
}

test "whichever wins of a cancel and a line, the clerks are told what the host saw"
    with scenarios, Host = FakeHost(0, 0) {
  set_time_limit(120s)
  with_ledger(() => {
    names = List.filled_by(4, at => "PAX{at}")
    races = simulate(only: [], () => with_host(() => book_and_cancel(names, gap: 100ms)))
    for race in races {
      name = race.booking.clerk
      expect Host.times_booked(name) == if race.is_canceled() { 0 } else { 1 }
      if race.is_canceled() {
        expect race.booking.answer == "FAILED canceled\n"
        expect race.cancels.sorted() == ["FAILED not_sent\n", "OK CANCELED\n"]
      } else {
        expect race.booking.answer == "OK BOOKED {name}\n"
        for answer in race.cancels { expect answer is "FAILED too_late\n" | "FAILED not_sent\n" }
      }
    }
  })
}

test "whatever fails, a change that a clerk was told is canceled never reaches the host"
    with scenarios, Host = FakeHost(0, 0) {
  set_time_limit(120s)
  with_ledger(() => {
    since = checkpoint()
    races = simulate(() => with_host(() => book_and_cancel(["ANN", "BOB", "CAT"], gap: 100ms)))
    with_host(() => wait(11s))  // Any change that's still under way is sent now.
    has_disk_failed = since.was_logged("the ledger can't be saved")
    power_loss()
    start([])
    with_host(() => wait(1s))

    for race in races {
      check_reference(race.booking, has_disk_failed)
      if not race.is_canceled() { continue }
      expect Host.times_booked(race.booking.clerk) == 0
      expect race.booking.answer is "FAILED canceled\n" | ""
      now = order_and_wait("auditor", "OUTCOME {race.booking.clerk}")
      expect now == "FAILED not_sent\n" or (has_disk_failed and now == "UNCERTAIN restarted\n")
      expect order_and_wait("auditor", race.booking.question)
        == if now == "FAILED not_sent\n" { "FAILED canceled\n" } else { now }
    }
  })
}

test "a canceled booking stays canceled, though it was typed twice" with scenarios {
  with_ledger(cancel_booking_typed_twice)
}

test "after a restart, a cancel still stops just the same words under the same reference"
    with scenarios {
  with_ledger(() => {
    cancel_booking_typed_twice()
    restart_each_way()
    line = ready_line("new line")
    expect send("cat", "relay once a1 book ba117 ann\n") == "FAILED canceled\n"
    _ = order("cat", "ONCE A1 BOOK BA117 ANNE")
    expect line.respond(is_mute: false) == ["BOOK BA117 ANNE"]
    expect receive("cat") == "OK BOOKED ANNE\n"
    expect order("cat", "ONCE A1 BOOK BA117 ANN") == "FAILED reference_in_use\n"
    _ = order("cat", "ONCE A2 BOOK BA117 ANN")
    expect line.respond(is_mute: false) == ["BOOK BA117 ANN"]
    expect receive("cat") == "OK BOOKED ANN\n"
  })
}

test "all the words that were canceled under a reference stay so, and those that failed don't"
    with scenarios {
  with_ledger(timeout: 2s, () => {
    for name in ["ANN", "ANNE"] {
      _ = order("ann", "ONCE A1 BOOK BA117 {name}")
      wait(200ms)
      expect order("bob", "CANCEL A1") == "OK CANCELED\n"
      expect receive("ann") == "FAILED canceled\n"
    }

    expect order_and_wait("ann", "ONCE A1 BOOK BA117 BOB") == "FAILED no_line\n"
    line = ready_line("line")
    for name in ["ANN", "ANNE"] {
      expect order("ann", "ONCE A1 BOOK BA117 {name}") == "FAILED canceled\n"
    }

    _ = order("ann", "ONCE A1 BOOK BA117 BOB")
    expect line.respond(is_mute: false) == ["BOOK BA117 BOB"]
    expect receive("ann") == "OK BOOKED BOB\n"
  })
}

test "a repeat gets its booking's answer, though the catalog no longer allows it" with scenarios {
  with_ledger(() => {
    _ = order("ann", "ONCE A1 BOOK BA117 ANN")
    expect answer_on_new_line("line") == ["BOOK BA117 ANN"]
    expect receive("ann") == "OK BOOKED ANN\n"
    restart_with_catalog(`BOOK {flight} {name}`, `BOOK {flight} {name} *`)

    line = ready_line("new line")
    expect order("bob", "ONCE A1 BOOK BA117 ANN") == "OK BOOKED ANN\n"
    for words in ["ONCE A1 BOOK BA117 BOB", "ONCE A2 BOOK BA117 ANN"] {
      expect order("bob", words) == "FAILED unknown_question\n"
    }

    expect line.receive() == ""
  })
}

test "whatever the catalog and the outcome, just a repeat is answered like RELAY OUTCOME"
    with scenarios {
  set_time_limit(120s)
  (before, after) = each(
    (`BOOK {flight}`, `RESERVE {flight}`),
    (`BOOK {flight} {name}`, `BOOK {flight} #`),
    (`"changes"`, `"harmless"`),
    (`"request": "ECHO {marker}"`, `"request": "BOOK BA117 {marker}"`),
  )
  with_ledger(() => {
    _ = order("dan", "ONCE A4 BOOK BA117 DAN")
    expect order("eve", "CANCEL A4") == "OK CANCELED\n"
    line = ready_line("line")
    check_one_of_two(line)
    _ = order("cat", "ONCE A3 BOOK BA117 CAT")
    _ = line.respond(is_mute: false)
    restart_with_catalog(before, after)

    for (reference, name, answer) in [
      ("A1", "ANN", "UNCERTAIN unmatched\n"),
      ("A2", "BOB", "UNCERTAIN unmatched\n"),
      ("A3", "CAT", "OK BOOKED CAT\n"),
    ] {
      expect order("fay", "OUTCOME {reference}") == answer
      expect order("fay", "ONCE {reference} BOOK BA117 {name}") == answer
      expect order("fay", "once {reference}\tbook  BA117 {name} ".lower_ascii()) == answer
      for other in [
        "",
        "BOOK BA117",
        "BOOK BA117 EVE",
        "BOOK BA117 {name} X",
        "BOOK\rBA117 {name}",
      ] {
        expect order("fay", "ONCE {reference} {other}") == "FAILED unknown_question\n"
      }
    }

    for free in ["A4 BOOK BA117 DAN", "A5 BOOK BA117 CAT"] {
      expect order("fay", "ONCE {free}") == "FAILED unknown_question\n"
    }
  })
}

test "a sync that takes a minute fails its change at 30 s, and holds up no other question"
    with scenarios {
  with_ledger(() => {
    line = ready_line("line")
    set_disk_fault(:slow(60s))
    _ = order("ann", "ONCE A1 BOOK BA117 ANN")
    line.idle(29s)
    expect receive("ann") == ""
    line.idle(2s)
    expect receive("ann") == "FAILED ledger\n"
    line.idle(4s)
    check_plain_questions(line)
    set_disk_fault(:ok)
    line.idle(30s)
    expect order("ann", "OUTCOME A1") == "FAILED not_sent\n"
  })
}

test "whichever save the disk stalls on, it ends up agreeing with what the clerks were told"
    with scenarios {
  set_time_limit(120s)
  is_sent_first = each(false, true)
  with_ledger(() => {
    line = ready_line("line")
    if not is_sent_first { set_disk_fault(:slow(100s)) }
    _ = order("ann", "ONCE A1 BOOK BA117 ANN")
    if is_sent_first {
      set_disk_fault(:slow(100s))
      expect line.respond(is_mute: false) == ["BOOK BA117 ANN"]
    }

    _ = order("cat", "ONCE A2 BOOK BA117 CAT")
    for turn in 0..10 {
      line.idle(5s)
      check_plain_questions(line)
      if turn == 5 {
        expect receive("ann") == if is_sent_first { "OK BOOKED ANN\n" } else { "FAILED ledger\n" }
        expect receive("cat") == "FAILED ledger\n"
      }
    }

    set_disk_fault(:ok)
    line.idle(90s)
    _ = order("dan", "ONCE A3 BOOK BA117 DAN")
    expect line.respond(is_mute: false) == ["BOOK BA117 DAN"]
    expect receive("dan") == "OK BOOKED DAN\n"
    restart_each_way()
    expect order("eve", "OUTCOME A1")
      == if is_sent_first { "OK BOOKED ANN\n" } else { "FAILED not_sent\n" }
    expect order("eve", "OUTCOME A2") == "FAILED not_sent\n"
    expect order("eve", "OUTCOME A3") == "OK BOOKED DAN\n"
  })
}

test "a shutdown doesn't blame a healthy disk, whatever commands keep it busy" with scenarios {
  set_time_limit(120s)
  (words, answers) = each(
    ("ONCE N# BOOK BA117 ANN", "FAILED stopping"),
    ("ONCE D# BOOK BA117 ANN", "UNCERTAIN restarted"),
    ("CHECKED D#", "OK CHECKED"),
  )
  sync_time = each(45ms, 70ms, 95ms)
  with_ledger(() => {
    make_doubts(100)
    set_disk_fault(:slow(sync_time), optional: true)
    since = checkpoint()
    at_once =
      send("ann", List.filled_by(100, at => "RELAY {words.replace("#", "{at}")}\n").join(""))
    send_sigterm()
    took = checkpoint().at - since.at
    said = at_once + receive("ann")
    told = said.lines()
    expect since.exit_codes() == [0] and not since.was_logged("the ledger can't be saved")

    // Checks are saved for 2.8 s at least. The rest are refused, and leave no trace.
    in_time = told.count(answer => answer == answers)
    expect told.size == 100
    expect if words.starts_with("CHECKED") { in_time > 0 and took >= 2800 } else { in_time == 100 }
    expect told[in_time..].all(answer => answer == "FAILED stopping")
    set_disk_fault(:ok)
    start([])
    checked = told.count(answer => answer == "OK CHECKED")
    expect order("boss", "DOUBT 101") == "OK {100 - checked}\n"
  })
}

// An earlier build wrote these files, so never make them again. A1 was canceled, A2 was answered,
// A3 and A4 were skipped, A3 was checked, and that relay was killed. The zeros that followed the
// records are left out here.
const earlier_records: [u8] = embed "golden/ledger.0"
const earlier_spare: [u8] = embed "golden/ledger.1"

test "a ledger that an earlier build wrote means what it did" with scenarios {
  with_ledger(() => {
    kill()
    zeros = List.filled((68 << 10) - earlier_records.size, u8(0))
    scenarios.write_file("desk/ledger/ledger.0", concat([earlier_records, zeros]))
    scenarios.write_file("desk/ledger/ledger.1", earlier_spare)
    start([])
    expect order("ann", "ONCE A1 BOOK BA117 ANN") == "FAILED canceled\n"
    expect order("ann", "OUTCOME A2") == "OK BOOKED BOB\n"
    expect order("ann", "OUTCOME A3") == "UNCERTAIN unmatched\n"
    expect order("ann", "DOUBT 1") == "OK 1 A4 BOOK BA117 DAN\n"
  })
}

test "canceled words are unknown while the catalog doesn't allow them, and then canceled again"
    with scenarios {
  with_ledger(() => {
    cancel_booking()
    restart_with_catalog(`BOOK {flight} {name}`, `BOOK {flight} {name} *`)
    expect order("cat", "ONCE A1 BOOK BA117 ANN") == "FAILED unknown_question\n"
    scenarios.write_file("catalog.json", airline_json)
    restart_each_way()
    expect order("dan", "ONCE A1 BOOK BA117 ANN") == "FAILED canceled\n"
  })
}

test "a repeated cancel stops the corrected booking that's waiting" with scenarios {
  with_ledger(() => {
    cancel_booking()
    expect order("ann", "ONCE A1 BOOK BA117 ANNE") == ""
    wait(200ms)
    expect order("bob", "CANCEL A1") == "OK CANCELED\n"
    expect receive("ann") == "FAILED canceled\n"
    line = ready_line("line")
    expect order("ann", "ONCE A1 BOOK BA117 ANNE") == "FAILED canceled\n"
    expect line.receive() == ""
  })
}

test "a change can be checked off before its late reply, which is still recorded" with scenarios {
  with_ledger(timeout: 2s, () => {
    line = ready_line("line")
    _ = order("ann", "ONCE A1 BOOK BA117 ANN")
    expect line.receive() == "BOOK BA117 ANN|ECHO 2|"
    wait(2s)
    expect receive("ann") == "UNCERTAIN timeout\n"
    expect order("boss", "CHECKED A1") == "OK CHECKED\n"
    wait(1500ms)
    expect line.respond(is_mute: false, first_says: "BOOKED ANN|ECHO 2|").is_empty()
    wait(1s)
    expect order("boss", "OUTCOME A1") == "OK BOOKED ANN\n"
    expect order("boss", "CHECKED A1") == "FAILED not_uncertain\n"
    expect order("boss", "DOUBT 1") == "OK 0\n"
  })
}

test "a status whose reply may be a notice fails, unlogged, and its line isn't silent"
    with scenarios {
  with_ledger(() => {
    since = checkpoint()
    line = ready_line("line")
    _ = send("ann", "STATUS BA117\n")
    expect line.receive() == "STATUS BA117|ECHO 2|"
    expect line.say("FLT BA117 DIVERTED TO LGW|ECHO 2|") == "STATUS BA117|ECHO 3|"
    expect line.say("FLT BA117 DIVERTED TO LGW|ECHO 3|") == "STATUS BA117|ECHO 4|"
    expect line.say("FLT BA117 DIVERTED TO LGW|ECHO 4|") == ""
    expect receive("ann") == "FAILED unmatched\n"
    expect not since.was_logged("DIVERTED") and not since.was_logged("is silent")
  })
}

test "a port that's in use stops the relay from starting, and leaves its ledger sound"
    with scenarios {
  (clerk_port, line_port) = each((8090, 9001), (8091, 9000))
  with_relay(() => {
    ports = "--clerks 127.0.0.1:{clerk_port} --lines 127.0.0.1:{line_port}"
    expect run_command("--catalog catalog.json {ports} --ledger ledger").exit_code == 1
    start("{usual_arguments} --ledger ledger".words().map(word => copy word))
    expect order("boss", "DOUBT 1") == "OK 0\n"
  })
}

test "a plain file in the ledger's place stops the relay from starting, and is left alone"
    with scenarios {
  with_relay(() => {
    scenarios.write_file("desk/ledger", "hello")
    result = run_command(second_relay)
    expect result.exit_code == 1 and result.stderr.contains("the ledger can't be opened")
    expect scenarios.read_file("desk/ledger") == "hello"
  })
}

test "a RELAY ONCE that's unknown is refused like any other line, without waiting for the disk"
    with scenarios {
  with_ledger(() => {
    set_disk_fault(:slow(2s))
    _ = order("ann", "ONCE A1 BOOK BA117 ANN")
    expect order("bob", "ONCE {each("A1", "A2")} STATUS BA117") == "FAILED unknown_question\n"
    reply = write_bytes("cat", "RELAY ONCE A1 GET / HTTP/1.1\nBOOK BA117 CAT\n", 10ms)
    expect reply.is_closed()
  })
}
