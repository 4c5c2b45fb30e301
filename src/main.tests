// These tests run the real main on a simulated network and clock.
import server/scenarios { run_command, write_bytes }
import ./helpers { airline_json }

fn with_relay(scenario: fn()) {
  scenarios.run(
    main,
    settings: ["--catalog", "catalog.json", "--clerks", "127.0.0.1:8090"],
    files: [("catalog.json", airline_json)],
    scenario,
  )
}

// Sends text on the named connection, which stays open, and returns what arrives at once.
fn send(connection: Str, text: Str) -> Text {
  write_bytes(connection, text, 10ms).bytes().utf8_lossy()
}

test "an unknown question fails, and ends the connection only if it comes first" with scenarios {
  with_relay(() => {
    expect send("ann", "STATUS BA1\nHELLO\nSTATUS BA2\n")
      == "FAILED no_line\nFAILED unknown_question\nFAILED no_line\n"

    reply = write_bytes("bob", "HELLO\nBOOK BA1 BOB\n", 1s)
    expect reply.bytes() == "FAILED unknown_question\n"
    expect reply.is_closed()
  })
}

test "a question that's too long fails, and ends the connection" with scenarios {
  with_relay(() => {
    reply = write_bytes("ann", "STATUS {"A".repeat(1018)}\n", 1s)
    expect reply.bytes() == "FAILED too_long\n"
    expect reply.is_closed()
  })
}

test "a bad catalog stops the relay from starting" with scenarios {
  bad = airline_json.replace(`STATUS {flight}`, `STATUS {flight`)
  scenarios.run(main, autostart: false, files: [("bad.json", bad)], () => {
    result = run_command("--catalog bad.json --clerks 127.0.0.1:8090")
    expect result.exit_code == 2
    expect result.stderr.contains("can't stand there")
  })
}
