// Replies that are late, lines that are slow or dead, and questions whose time runs out.
import server/scenarios { close, wait, write_bytes }
import ./stage { dial, ready_line, receive, send, with_relay }

test "a late reply is delivered if its clerk is still waiting" with scenarios {
  with_relay(() => {
    line = ready_line("line")
    _ = send("ann", each("SEATS XX1\n", "BOOK XX1 ANN\n"))
    _ = line.receive()
    wait(8s)
    expect line.say("NO SUCH FLIGHT|ECHO 2|") == "ECHO 3|ECHO 4|ECHO 5|"
    expect receive("ann") == "OK NO SUCH FLIGHT\n"
  })
}

test "a reply that's too late doesn't go to the clerk's next question" with scenarios {
  with_relay(() => {
    line = ready_line("line")
    _ = send("ann", "BOOK BA1 ANN\nBOOK BA2 ANN\n")
    wait(11s)
    expect receive("ann") == "UNCERTAIN timeout\n"
    expect line.receive() == "BOOK BA1 ANN|ECHO 2|ECHO 3|ECHO 4|ECHO 5|"
    expect line.say("BOOKED X1|ECHO 2|ECHO 3|ECHO 4|ECHO 5|") == "BOOK BA2 ANN|ECHO 6|"
    _ = line.say("BOOKED X2|ECHO 6|")
    expect receive("ann") == "OK BOOKED X2\n"
  })
}

test "an overdue harmless question is tried on another line, and answered once" with scenarios {
  with_relay(() => {
    slow = dial("slow")
    _ = send("ann", "SEATS BA1\n")
    _ = send("bob", "BOOK BA1 BOB\n")
    _ = slow.say("ECHO 1|")
    quick = ready_line("quick")
    wait(3s)
    expect quick.receive() == "SEATS BA1|ECHO 2|"
    _ = quick.say("2 SEATS|ECHO 2|")
    _ = slow.say("1 SEATS|ECHO 2|FULL|ECHO 3|")
    expect receive("ann") == "OK 2 SEATS\n"
    expect receive("bob") == "OK FULL\n"
  })
}

test "a line that has died while idle is given no change, and is hung up" with scenarios {
  with_relay(() => {
    line = ready_line("line")
    wait(10s)
    _ = send("ann", "BOOK BA1 ANN\n")
    wait(28s)
    expect receive("ann") == "FAILED no_line\n"
    expect line.receive() == "ECHO 2|ECHO 3|ECHO 4|ECHO 5|ECHO 6|"
    expect write_bytes("line", "", 3s).is_closed()
  })
}

test "a change that found no line fails, and isn't sent afterward" with scenarios {
  with_relay(() => {
    _ = send("ann", "BOOK BA1 ANN\n")
    wait(10s)
    expect receive("ann") == "FAILED no_line\n"
    _ = ready_line("line")
  })
}

test "a change isn't sent when too little of its time is left for the reply" with scenarios {
  with_relay(() => {
    line = dial("line")
    _ = send("ann", "BOOK BA1 ANN\n")
    wait(9500ms)
    expect not line.say("ECHO 1|").contains("BOOK")
    expect receive("ann") == "FAILED no_line\n"
  })
}

test "a retry that's still waiting after 7 s goes behind the others, and is still sent"
    with scenarios {
  with_relay(() => {
    _ = send("ann", "SEATS BA1\n")
    wait(4s)
    _ = send("bob", "SEATS BA2\n")
    expect dial("lost").say("ECHO 1|") == "SEATS BA1|SEATS BA2|ECHO 2|"
    close("lost")
    wait(4s)

    line = dial("line")
    expect line.say("ECHO 1|") == "SEATS BA2|ECHO 2|SEATS BA1|ECHO 3|"
    _ = line.say("2 SEATS|ECHO 2|1 SEATS|ECHO 3|")
    expect receive("ann") == "OK 1 SEATS\n"
  })
}
