// Whose reply is whose, when the host skips, interrupts or hangs up.
import server/scenarios { checkpoint, close, kill, start, wait }
import ./stage { dial, ready_line, receive, send, with_ledger, with_relay }

test "clerks share a line, and each gets the reply to their own question" with scenarios {
  with_relay(() => {
    line = dial("line")
    _ = send("ann", "SEATS BA1\n")
    _ = send("bob", "SEATS BA2\n")
    expect line.say("9 SEATS|ECHO 1|") == "SEATS BA1|SEATS BA2|ECHO 2|"
    expect line.say("1 SEATS|NOTICE CLOSING SOON|2 SE") == ""
    expect line.say("ATS|ECHO 2|") == ""
    expect receive("ann") == "OK 1 SEATS\n"
    expect receive("bob") == "OK 2 SEATS\n"
  })
}

test "where several matchings fit, harmless questions are asked again" with scenarios {
  with_relay(() => {
    line = dial("line")
    _ = send("ann", "SEATS BA1\n")
    _ = send("bob", "SEATS BA2\n")
    _ = line.say("ECHO 1|")
    expect line.say("2 SEATS|ECHO 2|") == "SEATS BA1|ECHO 3|SEATS BA2|ECHO 4|"
    expect line.say("1 SEATS|ECHO 3|2 SEATS|ECHO 4|") == ""
    expect receive("ann") == "OK 1 SEATS\n"
    expect receive("bob") == "OK 2 SEATS\n"
  })
}

test "where several matchings fit, changes are uncertain and aren't sent again" with scenarios {
  with_relay(() => {
    line = dial("line")
    _ = send("ann", "BOOK BA1 ANN\n")
    _ = send("bob", "BOOK BA1 BOB\n")
    expect line.say("ECHO 1|") == "BOOK BA1 ANN|ECHO 2|BOOK BA1 BOB|ECHO 3|"
    expect line.say("BOOKED X1|ECHO 3|") == ""
    expect receive("ann") == "UNCERTAIN unmatched\n"
    expect receive("bob") == "UNCERTAIN unmatched\n"
  })
}

test "where no matching fits, nothing is delivered and the line carries on" with scenarios {
  with_relay(() => {
    line = dial("line")
    _ = send("ann", "BOOK BA1 ANN\n")
    _ = send("bob", "SEATS BA2\n")
    _ = line.say("ECHO 1|")
    expect line.say("BOOKED X1|FULL|ECHO 2|2 SEATS|3 SEATS|ECHO 3|") == "SEATS BA2|ECHO 4|"
    _ = line.say("2 SEATS|ECHO 4|")
    expect receive("ann") == "UNCERTAIN unmatched\n"
    expect receive("bob") == "OK 2 SEATS\n"
  })
}

test "a harmless question that's skipped three times fails, and the next is answered"
    with scenarios {
  with_relay(() => {
    line = ready_line("line")
    _ = send("ann", "SEATS BA1\nSEATS BA2\n")
    expect line.receive() == "SEATS BA1|ECHO 2|"
    expect line.say("ECHO 2|") == "SEATS BA1|ECHO 3|"
    expect line.say("ECHO 3|") == "SEATS BA1|ECHO 4|"
    expect line.say("ECHO 4|") == "SEATS BA2|ECHO 5|"
    _ = line.say("2 SEATS|ECHO 5|")
    expect receive("ann") == "FAILED unmatched\nOK 2 SEATS\n"
  })
}

test "a skipped marker is followed by another" with scenarios {
  with_relay(() => {
    line = ready_line("line")
    _ = send("ann", "BOOK BA1 ANN\n")
    expect line.say("BOOKED X1|") == "BOOK BA1 ANN|ECHO 2|"
    wait(1s)
    expect line.receive() == "ECHO 3|"
    _ = line.say("ECHO 3|")
    expect receive("ann") == "OK BOOKED X1\n"
  })
}

test "when a line is lost, only its harmless questions move to another" with scenarios {
  with_relay(() => {
    first = dial("first")
    _ = send("ann", "BOOK BA1 ANN\n")
    _ = send("bob", "SEATS BA2\n")
    _ = first.say("ECHO 1|")
    second = ready_line("second")
    match each(0..3) {
      0 => close("first")
      1 => _ = first.say("BOOKED X1|ECHO 1|")
      else => _ = first.say("A".repeat(20_000))
    }

    expect receive("ann") == "UNCERTAIN line_lost\n"
    expect second.receive() == "SEATS BA2|ECHO 2|"
  })
}

test "when a line closes, a whole reply is delivered and part of one isn't" with scenarios {
  with_relay(() => {
    line = dial("line")
    _ = send("ann", "BOOK BA1 ANN\n")
    _ = send("bob", "STATUS BA2\n")
    _ = send("cat", "BOOK BA1 CAT\n")
    _ = line.say("ECHO 1|")
    _ = line.say("ECHO 2|FLT BA2 LATE|BOOKED X")
    close("line")
    expect receive("ann") == "UNCERTAIN unmatched\n"
    expect receive("bob") == "OK FLT BA2 LATE\n"
    expect receive("cat") == "UNCERTAIN line_lost\n"
  })
}

test "what the host owed on an earlier call doesn't reach the next, even after a crash"
    with scenarios {
  with_relay(() => {
    earlier = ready_line("earlier")
    _ = send("ann", "BOOK BA1 ANN\n")
    expect earlier.receive() == "BOOK BA1 ANN|ECHO 2|"
    if each(false, true) {
      kill()
      start([])
    } else {
      close("earlier")
    }

    line = dial("line")
    _ = send("bob", "BOOK BA1 BOB\n")
    owed = "{earlier.marker_prefix}1\nBOOKED ANN\n{earlier.marker_prefix}2\n"
    expect send("line", owed) == ""
    expect line.say("ECHO 1|") == "BOOK BA1 BOB|ECHO 2|"
    _ = line.say("BOOKED BOB|ECHO 2|")
    expect receive("bob") == "OK BOOKED BOB\n"
  })
}

test "a notice is logged, and nothing else that the host or a clerk says" with scenarios {
  with_relay(() => {
    since = checkpoint()
    line = ready_line("line")
    _ = line.say("BOOKED SMITH|")
    _ = send("ann", "BOOK BA1 SMITH\nBOOK BA2 SMITH\nSMITH\n")
    _ = line.say("NOTICE CLOSING|FLT BA1 DIVERTED SMITH|PAX SMITH|BOOKED SMITH|ECHO 2|")
    _ = line.say("BOOKED SMITH|BOOKED SMITH|ECHO 3|")
    expect receive("ann") == "OK BOOKED SMITH\nUNCERTAIN unmatched\nFAILED unknown_question\n"
    expect since.was_logged("NOTICE CLOSING") and since.was_logged("no matching fits")
    expect not since.was_logged("SMITH")
  })
}

test "a status whose reply may be a notice fails, unlogged, and its line isn't silent"
    with scenarios {
  with_ledger(() => {
    since = checkpoint()
    line = ready_line("line")
    _ = send("ann", "STATUS BA117\n")
    expect line.receive() == "STATUS BA117|ECHO 2|"
    expect line.say("FLT BA117 DIVERTED TO LGW|ECHO 2|") == "STATUS BA117|ECHO 3|"
    expect line.say("FLT BA117 DIVERTED TO LGW|ECHO 3|") == "STATUS BA117|ECHO 4|"
    expect line.say("FLT BA117 DIVERTED TO LGW|ECHO 4|") == ""
    expect receive("ann") == "FAILED unmatched\n"
    expect not since.was_logged("DIVERTED") and not since.was_logged("is silent")
  })
}
