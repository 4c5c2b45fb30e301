// Starting the relay: its options, its ports and the ledger that it finds. scenes/ has the rest.
import server/scenarios { kill, run_command, send_sigterm, start }
import ./helpers { airline_json }
import ./scenes/stage {
  check_one_of_two, order, ready_line, second_relay, usual_arguments, with_ledger, with_relay,
}

test "a timeout that's too short stops the relay from starting" with scenarios {
  scenarios.run(main, autostart: false, files: [("catalog.json", airline_json)], () => {
    result = run_command(
      "--catalog catalog.json --clerks 127.0.0.1:8090 --lines 127.0.0.1:9000 --timeout 9ms"
    )
    expect result.exit_code == 2 and result.stderr.contains("10ms or more")
  })
}

test "a bad catalog stops the relay from starting" with scenarios {
  bad = airline_json.replace(`STATUS {flight}`, `STATUS {flight`)
  scenarios.run(main, autostart: false, files: [("bad.json", bad)], () => {
    result = run_command("--catalog bad.json --clerks 127.0.0.1:8090 --lines 127.0.0.1:9000")
    expect result.exit_code == 2
    expect result.stderr.contains("can't stand there")
  })
}

test "a port that's in use stops the relay from starting, and leaves its ledger sound"
    with scenarios {
  (clerk_port, line_port) = each((8090, 9001), (8091, 9000))
  with_relay(() => {
    ports = "--clerks 127.0.0.1:{clerk_port} --lines 127.0.0.1:{line_port}"
    expect run_command("--catalog catalog.json {ports} --ledger ledger").exit_code == 1
    start("{usual_arguments} --ledger ledger".words().map(word => copy word))
    expect order("boss", "DOUBT 1") == "OK 0\n"
  })
}

test "a second relay on the same ledger refuses to start" with scenarios {
  with_ledger(() => {
    result = run_command(second_relay)
    expect result.exit_code == 1 and result.stderr.contains("another process is using")
    expect order("ann", "OUTCOME A1") == "FAILED not_sent\n"
  })
}

test "a plain file in the ledger's place stops the relay from starting, and is left alone"
    with scenarios {
  with_relay(() => {
    scenarios.write_file("desk/ledger", "hello")
    result = run_command(second_relay)
    expect result.exit_code == 1 and result.stderr.contains("the ledger can't be opened")
    expect scenarios.read_file("desk/ledger") == "hello"
  })
}

test "a damaged ledger stops the relay from starting" with scenarios {
  with_ledger(() => {
    check_one_of_two(ready_line("line"))
    if each(false, true) { kill() } else { send_sigterm() }
    saved = scenarios.read_file_bytes("desk/ledger/ledger.0") else panic("the ledger has its file")
    scenarios.write_file("desk/ledger/ledger.0", saved.replace(each("ANN", "BOB"), "EVE"))
    result = run_command(second_relay)
    expect result.exit_code == 1 and result.stderr.contains("damaged")
  })
}

test "a last write that a crash cut short isn't damage" with scenarios {
  with_ledger(() => {
    line = ready_line("line")
    _ = order("ann", "ONCE A1 BOOK BA117 ANN")
    _ = line.respond(is_mute: false)
    kill()
    saved = scenarios.read_file_bytes("desk/ledger/ledger.0") else panic("the ledger has its file")
    reply_at = saved.find_bytes("BOOKED ANN") else panic("the reply was saved")
    scenarios.write_file("desk/ledger/ledger.0", saved[..reply_at + each(-12, 0, 8)])
    start([])
    expect order("bob", "OUTCOME A1") == "UNCERTAIN restarted\n"
  })
}

// An earlier build wrote these files, so never make them again. A1 was canceled, A2 was answered,
// A3 and A4 were skipped, A3 was checked, and that relay was killed. The zeros that followed the
// records are left out here.
const earlier_records: [u8] = embed "golden/ledger.0"
const earlier_spare: [u8] = embed "golden/ledger.1"

test "a ledger that an earlier build wrote means what it did" with scenarios {
  with_ledger(() => {
    kill()
    zeros = List.filled((68 << 10) - earlier_records.size, u8(0))
    scenarios.write_file("desk/ledger/ledger.0", concat([earlier_records, zeros]))
    scenarios.write_file("desk/ledger/ledger.1", earlier_spare)
    start([])
    expect order("ann", "ONCE A1 BOOK BA117 ANN") == "FAILED canceled\n"
    expect order("ann", "OUTCOME A2") == "OK BOOKED BOB\n"
    expect order("ann", "OUTCOME A3") == "UNCERTAIN unmatched\n"
    expect order("ann", "DOUBT 1") == "OK 1 A4 BOOK BA117 DAN\n"
  })
}
