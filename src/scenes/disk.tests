// A ledger whose disk is full, failing or slow.
import server/scenarios { checkpoint, power_loss, set_disk_fault, start, wait, write_bytes }
import ./stage {
  answer_on_new_line, check_one_of_two, check_plain_questions, order, order_and_wait, ready_line,
  receive, restart_each_way, send, with_ledger,
}

test "a reference or a check that can't be saved fails, and leaves no trace" with scenarios {
  with_ledger(() => {
    line = ready_line("line")
    check_one_of_two(line)
    since = checkpoint()
    set_disk_fault(each(:full, :error))
    for words in ["ONCE A3 BOOK BA117 CAT", "CHECKED A2"] {
      expect write_bytes("ann", "RELAY {words}\n", 2s).bytes() == "FAILED ledger\n"
    }

    _ = send("bob", "BOOK BA117 BOB\n")
    expect line.respond(is_mute: false) == ["BOOK BA117 BOB"]
    expect order("ann", "CHECKED A1") == "OK CHECKED\n"
    expect order("ann", "OUTCOME A3") == "FAILED not_sent\n"
    expect order("ann", "DOUBT 1") == "OK 1 A2 BOOK BA117 BOB\n"

    set_disk_fault(:ok)
    wait(3s)
    expect order("ann", "ONCE A4 BOOK BA117 DAN") == ""
    expect line.respond(is_mute: false) == ["BOOK BA117 DAN"]
    expect since.log_lines().filter(text => text.starts_with("the ledger"))
      == ["the ledger can't be saved", "the ledger is being saved again"]

    restart_each_way()
    expect order("cat", "OUTCOME A3") == "FAILED not_sent\n"
    expect order("cat", "DOUBT 1") == "OK 1 A2 BOOK BA117 BOB\n"
  })
}

test "an outcome that can't be saved is still given, and is saved once the disk works"
    with scenarios {
  with_ledger(() => {
    line = ready_line("line")
    _ = order("ann", "ONCE A1 BOOK BA117 ANN")
    set_disk_fault(each(:full, :error))
    _ = line.respond(is_mute: false)
    expect write_bytes("ann", "", 2s).bytes() == "OK BOOKED ANN\n"
    expect order("bob", "ONCE A1 BOOK BA117 ANN") == "OK BOOKED ANN\n"

    has_recovered = each(false, true)
    if has_recovered {
      set_disk_fault(:ok)
      wait(3s)
    }

    power_loss()
    set_disk_fault(:ok)
    start([])
    expect order("cat", "ONCE A1 BOOK BA117 ANN")
      == if has_recovered { "OK BOOKED ANN\n" } else { "UNCERTAIN restarted\n" }
  })
}

test "a cancel that can't be saved still stops the change, and is saved once the disk works"
    with scenarios {
  with_ledger(() => {
    _ = order("ann", "ONCE A1 BOOK BA117 ANN")
    set_disk_fault(each(:full, :error))
    expect order_and_wait("bob", "CANCEL A1") == "OK CANCELED\n"
    expect receive("ann") == "FAILED canceled\n"
    expect answer_on_new_line("line").is_empty()

    has_recovered = each(false, true)
    if has_recovered {
      set_disk_fault(:ok)
      wait(3s)
    }

    power_loss()
    set_disk_fault(:ok)
    start([])
    expect order("cat", "OUTCOME A1")
      == if has_recovered { "FAILED not_sent\n" } else { "UNCERTAIN restarted\n" }
    expect answer_on_new_line("new line").is_empty()
  })
}

test "a slow disk holds up a change with a reference, and no other question" with scenarios {
  with_ledger(() => {
    line = ready_line("line")
    set_disk_fault(:slow(2s))
    _ = order("ann", "ONCE A1 BOOK BA117 ANN")
    _ = send("bob", "BOOK BA117 BOB\n")
    expect line.respond(is_mute: false) == ["BOOK BA117 BOB"]
    expect receive("bob") == "OK BOOKED BOB\n"
    wait(2s)
    expect line.respond(is_mute: false) == ["BOOK BA117 ANN"]
    expect receive("ann") == ""
    wait(2s)
    expect receive("ann") == "OK BOOKED ANN\n"
  })
}

test "a change that's canceled while its reference is being saved never reaches a ready line"
    with scenarios {
  with_ledger(() => {
    line = ready_line("line")
    set_disk_fault(:slow(1s))
    is_behind_another = each(false, true)
    if is_behind_another { _ = order("bob", "ONCE A2 BOOK BA117 BOB") }
    _ = order("ann", "ONCE A1 BOOK BA117 ANN")
    expect order_and_wait("cat", "CANCEL A1") == "OK CANCELED\n"
    expect receive("ann") == "FAILED canceled\n"
    expect line.respond(is_mute: false) == if is_behind_another { ["BOOK BA117 BOB"] } else { [] }

    set_disk_fault(:ok)
    restart_each_way()
    expect order("dan", "OUTCOME A1") == "FAILED not_sent\n"
  })
}

test "a sync that takes a minute fails its change at 30 s, and holds up no other question"
    with scenarios {
  with_ledger(() => {
    line = ready_line("line")
    set_disk_fault(:slow(60s))
    _ = order("ann", "ONCE A1 BOOK BA117 ANN")
    line.idle(29s)
    expect receive("ann") == ""
    line.idle(2s)
    expect receive("ann") == "FAILED ledger\n"
    line.idle(4s)
    check_plain_questions(line)
    set_disk_fault(:ok)
    line.idle(30s)
    expect order("ann", "OUTCOME A1") == "FAILED not_sent\n"
  })
}

test "whichever save the disk stalls on, it ends up agreeing with what the clerks were told"
    with scenarios {
  set_time_limit(120s)
  is_sent_first = each(false, true)
  with_ledger(() => {
    line = ready_line("line")
    if not is_sent_first { set_disk_fault(:slow(100s)) }
    _ = order("ann", "ONCE A1 BOOK BA117 ANN")
    if is_sent_first {
      set_disk_fault(:slow(100s))
      expect line.respond(is_mute: false) == ["BOOK BA117 ANN"]
    }

    _ = order("cat", "ONCE A2 BOOK BA117 CAT")
    for turn in 0..10 {
      line.idle(5s)
      check_plain_questions(line)
      if turn == 5 {
        expect receive("ann") == if is_sent_first { "OK BOOKED ANN\n" } else { "FAILED ledger\n" }
        expect receive("cat") == "FAILED ledger\n"
      }
    }

    set_disk_fault(:ok)
    line.idle(90s)
    _ = order("dan", "ONCE A3 BOOK BA117 DAN")
    expect line.respond(is_mute: false) == ["BOOK BA117 DAN"]
    expect receive("dan") == "OK BOOKED DAN\n"
    restart_each_way()
    expect order("eve", "OUTCOME A1")
      == if is_sent_first { "OK BOOKED ANN\n" } else { "FAILED not_sent\n" }
    expect order("eve", "OUTCOME A2") == "FAILED not_sent\n"
    expect order("eve", "OUTCOME A3") == "OK BOOKED DAN\n"
  })
}
