// Which line a question goes to, when one of them answers nothing.
import server/scenarios { checkpoint, close, wait, write_bytes }
import ./stage { ask_of_two, dial, ready_line, receive, send, silent_line, with_relay }

test "the log says once that a line is silent, and once that it's answering again" with scenarios {
  with_relay(() => {
    since = checkpoint()
    line = silent_line("a")
    _ = send("ann", "BOOK BA117 ANN\n")
    expect line.say("BOOKED ANN|ECHO 5|") == "BOOK BA117 ANN|ECHO 5|"
    expect receive("ann") == "OK BOOKED ANN\n"
    expect since.log_lines().filter(text => text.contains("line 1 is"))
      == ["line 1 is silent", "line 1 is answering again"]
  })
}

test "beside a line that answers nothing, every status is answered" with scenarios {
  with_relay(() => {
    (a, b) = (ready_line("a"), ready_line("b"))
    for _ in 0..100 {
      route = ask_of_two(a, b, "STATUS BA117")
      expect route.on_mute.size <= 1 and route.answer == "OK FLT BA117 ON TIME\n"
    }
  })
}

test "beside a line that answers nothing, three bookings at most are uncertain" with scenarios {
  with_relay(() => {
    (a, b) = (ready_line("a"), ready_line("b"))
    var uncertain = 0
    for number in 0..100 {
      booking = "BOOK BA117 PAX{number}"
      route = ask_of_two(a, b, booking)
      expect route.on_mute + route.on_sound == [booking]
      if route.answer == "UNCERTAIN unmatched\n" {
        uncertain += 1
      } else {
        expect route.answer == "OK BOOKED PAX{number}\n"
      }
    }

    expect uncertain <= 3
  })
}

test "a booking waits for a sound line, and doesn't hold up what a silent one may take"
    with scenarios {
  with_relay(() => {
    a = silent_line("a")
    b = ready_line("b")
    _ = send("ann", "BOOK BA117 ANN\n")
    expect b.receive() == "BOOK BA117 ANN|ECHO 2|"
    _ = send("bob", "BOOK BA117 BOB\n")
    _ = send("cat", "SEATS BA42\n")
    expect a.say("ECHO 5|") == "SEATS BA42|ECHO 5|"
    wait(1s)
    expect b.say("BOOKED ANN|ECHO 2|") == "ECHO 3|BOOK BA117 BOB|ECHO 4|SEATS BA42|ECHO 5|"
    _ = b.say("ECHO 3|BOOKED BOB|ECHO 4|42 SEATS|ECHO 5|")
    expect receive("ann") == "OK BOOKED ANN\n"
    expect receive("bob") == "OK BOOKED BOB\n"
    expect receive("cat") == "OK 42 SEATS\n"
    expect a.receive() == ""
  })
}

test "a retry waits for a busy line that hasn't had it, until that line is overdue" with scenarios {
  with_relay(() => {
    b = ready_line("b")
    taken_at = checkpoint().at
    _ = send("ann", "BOOK BA117 ANN\n")
    expect b.receive() == "BOOK BA117 ANN|ECHO 2|"
    a = ready_line("a")
    _ = send("bob", "STATUS BA117\n")
    expect a.say("ECHO 2|") == "STATUS BA117|ECHO 2|"

    // This call returns 100 ms after the retry arrives.
    expect write_bytes("a", "", 5s).bytes() == "STATUS BA117\n{a.marker_prefix}3\n"
    expect 3100 <= checkpoint().at - taken_at < 3200
    _ = a.say("FLT BA117 ON TIME|ECHO 3|")
    expect receive("bob") == "OK FLT BA117 ON TIME\n"
  })
}

test "a booking goes to a silent line as soon as no line is sound" with scenarios {
  with_relay(() => {
    a = silent_line("a")
    b = ready_line("b")
    _ = send("ann", "BOOK BA1 ANN\n")
    expect b.receive() == "BOOK BA1 ANN|ECHO 2|"
    _ = send("bob", "BOOK BA1 BOB\n")
    expect a.receive() == ""
    if each(false, true) { close("b") } else { wait(3s) }
    expect a.receive() == "BOOK BA1 BOB|ECHO 5|"
  })
}

test "a retry stops waiting for a line that falls silent partway through a batch" with scenarios {
  with_relay(() => {
    b = dial("b")
    for clerk in ["W", "X", "Y", "Z"] { _ = send(clerk, "BOOK BA1 {clerk}\n") }
    _ = b.say("ECHO 1|")
    a = ready_line("a")
    _ = send("bob", "SEATS BA1\n")
    expect a.say("ECHO 2|") == "SEATS BA1|ECHO 2|"
    _ = b.say("ECHO 2|ECHO 3|ECHO 4|")
    expect a.receive() == "SEATS BA1|ECHO 3|"
  })
}

test "a silent line is given the chance to recover, though a sound one is idle" with scenarios {
  with_relay(() => {
    since = checkpoint()
    (a, b) = (silent_line("a"), ready_line("b"))
    for _ in 0..3 {
      _ = send("ann", "STATUS BA117\n")
      for line in [a, b] { _ = line.respond(is_mute: false) }
    }

    expect since.was_logged("line 1 is answering again")
  })
}
