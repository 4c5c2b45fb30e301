// Uncertain changes: their late replies, and the supervisor's list.
import server/scenarios { checkpoint, close, kill, power_loss, start, wait }
import ./stage {
  check_one_of_two, dial, order, ready_line, receive, restart_each_way, time_out_booking,
  with_ledger,
}

test "a late reply is recorded and logged, and no clerk is sent an extra line" with scenarios {
  with_ledger(timeout: 1s, () => {
    since = checkpoint()
    line = time_out_booking()
    expect order("bob", "DOUBT 1") == "OK 1 A1 BOOK BA117 ANN\n"
    _ = line.say("BOOKED ANN|")
    expect order("bob", "OUTCOME A1") == "UNCERTAIN timeout\n"
    if each(false, true) { close("line") } else { _ = line.say("ECHO 3|") }
    expect order("bob", "OUTCOME A1") == "OK BOOKED ANN\n"
    expect order("bob", "DOUBT 1") == "OK 0\n"
    expect receive("ann") == ""
    expect since.was_logged("reference A1 got a late reply") and not since.was_logged("ANN")

    restart_each_way()
    expect order("cat", "ONCE A1 BOOK BA117 ANN") == "OK BOOKED ANN\n"
  })
}

test "a late reply that may be either of two changes' is recorded for neither" with scenarios {
  with_ledger(timeout: 1s, () => {
    _ = order("ann", "ONCE A1 BOOK BA117 ANN")
    _ = order("bob", "ONCE A2 BOOK BA117 BOB")
    line = dial("line")
    expect line.say("ECHO 1|") == "ECHO 2|BOOK BA117 ANN|ECHO 3|BOOK BA117 BOB|ECHO 4|"
    wait(1500ms)
    for clerk in ["ann", "bob"] { expect receive(clerk) == "UNCERTAIN timeout\n" }
    _ = line.respond(is_mute: false, first_says: "BOOKED BOB|ECHO 4|")
    for reference in ["A1", "A2"] {
      expect order("cat", "OUTCOME {reference}") == "UNCERTAIN timeout\n"
    }
  })
}

test "a supervisor goes through the uncertain changes, and checks them off" with scenarios {
  with_ledger(() => check_one_of_two(ready_line("line")))
}

test "a change can be checked off before its late reply, which is still recorded" with scenarios {
  with_ledger(timeout: 2s, () => {
    line = ready_line("line")
    _ = order("ann", "ONCE A1 BOOK BA117 ANN")
    expect line.receive() == "BOOK BA117 ANN|ECHO 2|"
    wait(2s)
    expect receive("ann") == "UNCERTAIN timeout\n"
    expect order("boss", "CHECKED A1") == "OK CHECKED\n"
    wait(1500ms)
    expect line.respond(is_mute: false, first_says: "BOOKED ANN|ECHO 2|").is_empty()
    wait(1s)
    expect order("boss", "OUTCOME A1") == "OK BOOKED ANN\n"
    expect order("boss", "CHECKED A1") == "FAILED not_uncertain\n"
    expect order("boss", "DOUBT 1") == "OK 0\n"
  })
}

test "outcomes and checks survive a crash, and a change under way becomes uncertain"
    with scenarios {
  with_ledger(() => {
    line = ready_line("line")
    check_one_of_two(line)
    _ = order("cat", "ONCE A3 BOOK BA117 CAT")
    _ = line.respond(is_mute: false)
    expect receive("cat") == "OK BOOKED CAT\n"
    _ = order("dan", "ONCE A4 BOOK BA117 DAN")
    expect line.receive() == "BOOK BA117 DAN|ECHO 5|"
    if each(false, true) { kill() } else { power_loss() }
    start([])

    new_line = ready_line("new line")
    expect order("eve", "OUTCOME A3") == "OK BOOKED CAT\n"
    expect order("eve", "OUTCOME A1") == "UNCERTAIN unmatched\n"
    expect order("eve", "ONCE A4 BOOK BA117 DAN") == "UNCERTAIN restarted\n"
    expect order("eve", "DOUBT 2") == "OK 2 A4 BOOK BA117 DAN\n"
    expect new_line.receive() == ""

    expect order("eve", "CHECKED A4") == "OK CHECKED\n"
    restart_each_way()
    expect order("fay", "DOUBT 1") == "OK 1 A2 BOOK BA117 BOB\n"
    expect order("fay", "OUTCOME A4") == "UNCERTAIN restarted\n"
  })
}
