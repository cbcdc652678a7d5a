// These tests run the real main on a simulated network, disk and clock.
import server/scenarios { power_loss, start, wait, write_bytes }

with scenarios

fn with_server(scenario: fn()) {
  scenarios.run(main, settings: ["--listen", "127.0.0.1:8090"], scenario)
}

// Sends a request on the named connection, which stays open. Returns the reply, which is empty if
// there wasn't one.
fn send(connection: Str, request: Str) -> Text {
  write_bytes(connection, "{request}\n", 10s).bytes().utf8_lossy().trim_end()
}

test "a new store gets one edition, and keeps it through a power failure" {
  with_server(() => {
    editions = send("before", "EDITIONS")
    expect editions.starts_with("OK 1\n1 ")

    power_loss()
    wait(1m)
    start([])
    expect send("after", "EDITIONS") == editions
  })
}

test "a stranger's line closes the connection, and the lines after it aren't run" {
  with_server(() => {
    reply = write_bytes("stranger", "EHLO there\nEDITIONS\n", 1s)
    expect reply.bytes() == "ERR command there's no such command\n"
    expect reply.is_closed()
  })
}

test "a line that's too long closes the connection" {
  with_server(() => {
    reply = write_bytes("client", "GET {"1".repeat(5_000)}\n", 1s)
    expect reply.bytes() == "ERR limit a line may have 4096 bytes\n"
    expect reply.is_closed()
  })
}
