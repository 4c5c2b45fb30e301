// What clerks and lines may send, and what closes their connections.
import tasks
import server/scenarios { connect_to, wait, write_bytes }
import ./stage { check_first_line, ready_line, receive, send, with_relay }

test "an unknown question fails in its turn, and the next is asked" with scenarios {
  with_relay(() => {
    _ = send("ann", "STATUS BA1\nHELLO\nSTATUS BA2\n")
    wait(21s)
    expect receive("ann") == "FAILED no_line\nFAILED unknown_question\nFAILED no_line\n"
  })
}

test "a typo in a first line leaves the connection open, and an HTTP request closes it"
    with scenarios {
  with_relay(() => {
    line = ready_line("line")
    expect send("ann", "\nSTATSU BA117\nSTATUS BA117\n") == "FAILED unknown_question\n".repeat(2)
    expect line.say("FLT BA117 ON TIME|ECHO 2|") == "STATUS BA117|ECHO 2|"
    expect receive("ann") == "OK FLT BA117 ON TIME\n"

    reply = write_bytes("bob", "POST / HTTP/1.1\n\nBOOK BA117 ANN\n", 1s)
    expect reply.is_closed() and reply.bytes() == ""
    expect line.receive() == ""
  })
}

test "of all the bytes in a first line, only a control character closes the connection"
    with scenarios {
  set_time_limit(120s)
  byte = u8(each(0..256))
  if byte == '\n' { return }
  check_first_line(concat(["HEL", [byte], "LO"]), is_foreign: byte is 0..=8 | 11..=31 | 127)
}

test "a first line that a clerk might mistype leaves the connection open" with scenarios {
  text =
    each("", " ", "\t", "STATUS", "STATUS BA1 BA2", "ECHO 1", "GET BA1", "POST / HTTP", "HTTP/1.1")
  check_first_line(text, is_foreign: false)
}

test "a first line that's an HTTP request closes the connection, however loosely it's written"
    with scenarios {
  request = each("GET /", "OPTIONS *", "CONNECT host:443", "post  /a b", "PUT\t/é")
  check_first_line("{request} {each("HTTP/1.1", "HTTP/2.0", "http/1.0 ")}", is_foreign: true)
}

test "a later line never closes the connection for being another protocol's" with scenarios {
  with_relay(() => {
    reply = write_bytes("ann", "HELLO\n{each("POST / HTTP/1.1", "A\0")}\nHELLO\n", 10ms)
    expect reply.bytes() == "FAILED unknown_question\n".repeat(3) and not reply.is_closed()
  })
}

test "a question with a byte over 127 is refused, and a reply with one is passed on"
    with scenarios {
  with_relay(() => {
    line = ready_line("line")
    hidden_booking =
      concat(["STATUS BA1", [u8(0x8a)], "BOOK", [u8(0xa0)], "BA1", [u8(0xa0)], "ANN\n"])
    expect write_bytes("ann", hidden_booking, 10ms).bytes() == "FAILED unknown_question\n"
    expect send("ann", "BOOK BA117 MÜLLER\n") == "FAILED unknown_question\n"
    _ = send("ann", "STATUS BA117\n")
    expect line.receive() == "STATUS BA117|ECHO 2|"
    _ = line.say("FLT BA117 ZÜRICH|ECHO 2|")
    expect receive("ann") == "OK FLT BA117 ZÜRICH\n"
  })
}

test "a question that's too long fails, and ends the connection" with scenarios {
  with_relay(() => {
    reply = write_bytes("ann", "STATUS {"A".repeat(1018)}\n", 1s)
    expect reply.bytes() == "FAILED too_long\n"
    expect reply.is_closed()
  })
}

test "a goodbye comes after the answers that were due" with scenarios {
  with_relay(() => {
    line = ready_line("line")
    _ = send("ann", "BOOK BA1 ANN\n{"A".repeat(2000)}\n")
    _ = line.say("BOOKED X1|ECHO 2|")
    expect receive("ann") == "OK BOOKED X1\nFAILED too_long\n"
  })
}

test "a reply of the largest size is passed on unchanged" with scenarios {
  with_relay(() => {
    line = ready_line("line")
    _ = send("ann", "STATUS BA1\n")
    reply = "flt  BA1 ".pad_end(16 << 10, 'x')
    _ = line.say("{reply}|ECHO 2|")
    expect receive("ann") == "OK {reply}\n"
  })
}

test "a reply that's a byte too long isn't delivered" with scenarios {
  with_relay(() => {
    line = ready_line("line")
    _ = send("ann", "BOOK BA1 ANN\n")
    _ = line.say("{"BOOKED ".pad_end((16 << 10) + 1, 'X')}|ECHO 2|")
    expect receive("ann") == "UNCERTAIN line_lost\n"
  })
}

test "a clerk who's silent for an hour, or slow to finish a line, is disconnected" with scenarios {
  with_relay(() => {
    (begun, limit) = each(("", 1h), ("BOOK BA1 AN", 1m))
    _ = send("ann", "STATUS BA1\n")
    wait(10s)
    expect send("ann", begun) == "FAILED no_line\n"
    wait(limit - 5s, jumps: 10)
    expect not write_bytes("ann", "", 10ms).is_closed()
    goodbye = write_bytes("ann", "", 10s)
    expect goodbye.is_closed() and goodbye.bytes() == ""
  })
}

test "no more than 256 lines are dialed in at once" with scenarios {
  with_relay(() => {
    _ = tasks.map_index(256, at => ready_line("line-{at}"))
    connect_to("extra", 9000)
    refusal = write_bytes("extra", "", 3s)
    expect refusal.is_closed() and refusal.bytes() == ""
    expect not tasks.map_index(256, at => write_bytes("line-{at}", "", 10ms).is_closed()).has(true)
  })
}
