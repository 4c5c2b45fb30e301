// What clerks are told, and what's saved, once the relay gets SIGTERM.
import tasks
import server/scenarios { checkpoint, send_sigterm, set_disk_fault, start, wait }
import ./stage {
  dial, make_doubts, order, ready_line, receive, send, time_out_booking, with_ledger, with_relay,
}

test "a shutdown lets the host finish, and gives every question an answer" with scenarios {
  with_relay(() => {
    line = dial("line")
    _ = send("ann", "BOOK BA1 ANN\n")
    _ = send("bob", "BOOK BA1 BOB\n")
    _ = send("cat", "SEATS BA1\n")
    _ = line.say("ECHO 1|")
    _ = send("dan", "BOOK BA1 DAN\nBOOK BA2 DAN\n")
    since = checkpoint()
    _ = tasks.all(send_sigterm, () => {
      wait(1s)
      _ = line.say("BOOKED X1|ECHO 2|")
    })

    expect since.exit_codes() == [0]
    expect 2000 <= checkpoint().at - since.at < 2500
    expect receive("ann") == "OK BOOKED X1\n"
    expect receive("bob") == "UNCERTAIN line_lost\n"
    expect receive("cat") == "FAILED stopping\n"
    expect receive("dan") == "FAILED stopping\nFAILED stopping\n"
  })
}

test "in a shutdown, a question that becomes overdue still gets its two seconds" with scenarios {
  with_relay(() => {
    line = ready_line("line")
    _ = send("ann", "SEATS BA1\n")
    wait(2s)
    _ = tasks.all(send_sigterm, () => {
      wait(1500ms)
      _ = line.say("1 SEATS|ECHO 2|")
    })

    expect receive("ann") == "OK 1 SEATS\n"
  })
}

test "a shutdown doesn't wait for idle clerks or lines" with scenarios {
  with_relay(() => {
    line = ready_line("line")
    _ = send("ann", "SEATS BA1\n")
    _ = line.say("1 SEATS|ECHO 2|")
    since = checkpoint()
    send_sigterm()
    expect since.exit_codes() == [0]
    expect checkpoint().at - since.at < 1000
  })
}

test "a late reply that comes in a shutdown is saved" with scenarios {
  with_ledger(timeout: 1s, () => {
    line = time_out_booking()
    _ = tasks.all(send_sigterm, () => {
      wait(500ms)
      _ = line.say("BOOKED ANN|ECHO 3|")
    })

    start([])
    expect order("bob", "OUTCOME A1") == "OK BOOKED ANN\n"
  })
}

test "a shutdown answers every command, however slow the disk" with scenarios {
  with_ledger(() => {
    line = ready_line("line")
    _ = order("ann", "ONCE A1 BOOK BA117 ANN")
    _ = order("bob", "ONCE A2 BOOK BA117 BOB")
    _ = order("cat", "OUTCOME A2")
    is_slow = each(false, true)
    if is_slow { set_disk_fault(:slow(10s)) }
    _ = order("dan", "ONCE A3 BOOK BA117 DAN")
    since = checkpoint()
    send_sigterm()
    expect since.exit_codes() == [0]
    expect line.receive().starts_with("BOOK BA117 ANN|ECHO 2|")
    expect receive("ann") == "UNCERTAIN line_lost\n"
    for clerk in ["bob", "cat"] { expect receive(clerk) == "FAILED stopping\n" }
    expect receive("dan") == if is_slow { "FAILED ledger\n" } else { "FAILED stopping\n" }

    set_disk_fault(:ok)
    start([])
    expect order("eve", "OUTCOME A1") == "UNCERTAIN line_lost\n"
    for reference in ["A2", "A3"] {
      expect order("eve", "OUTCOME {reference}") == "FAILED not_sent\n"
    }
  })
}

test "a shutdown answers a cancel, however slow the disk" with scenarios {
  with_ledger(() => {
    line = ready_line("line")
    set_disk_fault(:slow(10s))
    _ = order("ann", "ONCE A1 BOOK BA117 ANN")
    _ = order("bob", "CANCEL A1")
    since = checkpoint()
    send_sigterm()
    expect since.exit_codes() == [0] and line.receive() == ""
    expect receive("ann") == "FAILED canceled\n" and receive("bob") == "FAILED ledger\n"

    set_disk_fault(:ok)
    start([])
    expect order("cat", "OUTCOME A1") == "FAILED not_sent\n"
    expect order("cat", "ONCE A1 BOOK BA117 ANN") == "FAILED canceled\n"
  })
}

test "a shutdown doesn't blame a healthy disk, whatever commands keep it busy" with scenarios {
  set_time_limit(120s)
  (words, answers) = each(
    ("ONCE N# BOOK BA117 ANN", "FAILED stopping"),
    ("ONCE D# BOOK BA117 ANN", "UNCERTAIN restarted"),
    ("CHECKED D#", "OK CHECKED"),
  )
  sync_time = each(45ms, 70ms, 95ms)
  with_ledger(() => {
    make_doubts(100)
    set_disk_fault(:slow(sync_time), optional: true)
    since = checkpoint()
    at_once =
      send("ann", List.filled_by(100, at => "RELAY {words.replace("#", "{at}")}\n").join(""))
    send_sigterm()
    took = checkpoint().at - since.at
    said = at_once + receive("ann")
    told = said.lines()
    expect since.exit_codes() == [0] and not since.was_logged("the ledger can't be saved")

    // Checks are saved for 2.8 s at least. The rest are refused, and leave no trace.
    in_time = told.count(answer => answer == answers)
    expect told.size == 100
    expect if words.starts_with("CHECKED") { in_time > 0 and took >= 2800 } else { in_time == 100 }
    expect told[in_time..].all(answer => answer == "FAILED stopping")
    set_disk_fault(:ok)
    start([])
    checked = told.count(answer => answer == "OK CHECKED")
    expect order("boss", "DOUBT 101") == "OK {100 - checked}\n"
  })
}
