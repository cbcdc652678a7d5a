// These tests run the real main on a simulated network, disk and clock.
import server/scenarios { power_loss, start, wait, write_bytes }

with scenarios

fn with_server(scenario: fn()) {
  scenarios.run(main, settings: ["--listen", "127.0.0.1:8090"], scenario)
}

// Sends a request on the named connection, which stays open. Returns the reply, which is empty if
// there wasn't one.
fn send(connection: Str, request: Str) -> Text {
  write_bytes(connection, "{request}\n", 10s).bytes().utf8_lossy().trim_end()
}

test "each caller chooses an edition and units before looking anything up" {
  with_server(() => {
    expect send("ann", "GET c")
      == "ERR state choose an edition and units first, as in USE latest SI"
    expect send("ann", "USE 2 SI") == "ERR unknown there's no edition 2"
    expect send("ann", "USE latest SI") == "OK edition 1 SI"
    expect send("bo", "USE 1 CGS") == "OK edition 1 CGS"
    expect send("ann", "GET c") == "OK 299792458 +- 0 [m s^-1]"
    expect send("bo", "GET c") == "OK 29979245800 +- 0 [cm s^-1]"
  })
}

test "a session goes on after a mistake, until it quits" {
  with_server(() => {
    expect send("ann", "USE 1 SI\r\n\nGTE c\nGET c + 1 [kg]\nGET 1 + 1").lines() == [
      "OK edition 1 SI",
      "ERR command there's no such command, and HELP lists them",
      "ERR dimension [m s^-1] and [kg] are different dimensions",
      "OK 2 +- 0 [1]",
    ]

    reply = write_bytes("ann", "QUIT\nGET c\n", 1s)
    expect reply.bytes() == "OK goodbye\n"
    expect reply.is_closed()
  })
}

test "HELP and UNITS need no edition" {
  with_server(() => {
    expect send("ann", "HELP").lines().has("SHOW name - gives a constant's definition")
    expect send("ann", "UNITS").lines().has("system CGS g cm s A K mol cd")
  })
}

test "a new store gets one edition, and keeps it through a power failure" {
  with_server(() => {
    editions = send("before", "EDITIONS")
    expect editions.starts_with("LINES 1\n1 ")

    power_loss()
    wait(1m)
    start([])
    expect send("after", "EDITIONS") == editions
  })
}

test "a stranger's line closes the connection, and the lines after it aren't run" {
  with_server(() => {
    reply = write_bytes("stranger", "EHLO there\nEDITIONS\n", 1s)
    expect reply.bytes() == "ERR command there's no such command, and HELP lists them\n"
    expect reply.is_closed()
  })
}

test "a line that's too long closes the connection" {
  with_server(() => {
    reply = write_bytes("client", "GET {"1".repeat(5_000)}\n", 1s)
    expect reply.bytes() == "ERR limit a line may have 4096 bytes\n"
    expect reply.is_closed()
  })
}
