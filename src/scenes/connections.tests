// What a caller can do on a connection, and what closes it.
import server/scenarios { write_bytes }
import ../main {
  line_too_long, measure_new_g, no_edition_chosen, old_g, send, unknown_command, with_draft,
  with_server,
}

with scenarios

test "each caller chooses an edition and units before looking anything up" {
  with_server(() => {
    expect send("ann", "GET c") == no_edition_chosen
    expect send("ann", "USE 2 SI") == "ERR unknown there's no edition 2"
    expect send("ann", "USE latest SI") == "OK edition 1 SI"
    expect send("bo", "USE 1 CGS") == "OK edition 1 CGS"
    expect send("ann", "GET c") == "OK 299792458 +- 0 [m s^-1]"
    expect send("bo", "GET c") == "OK 29979245800 +- 0 [cm s^-1]"
  })
}

test "a session goes on after a mistake, until it quits" {
  with_server(() => {
    expect send("ann", "USE 1 SI\r\n\nGTE c\nGET c + 1 [kg]\nGET 1 + 1").lines() == [
      "OK edition 1 SI",
      unknown_command,
      "ERR dimension [m s^-1] and [kg] are different dimensions",
      "OK 2 +- 0 [1]",
    ]

    reply = write_bytes("ann", "QUIT\nGET c\n", 1s)
    expect reply.bytes() == "OK goodbye\n"
    expect reply.is_closed()
  })
}

test "HELP and UNITS need no edition" {
  with_server(() => {
    expect send("ann", "HELP").lines().has("SHOW name - gives a constant's definition")
    expect send("ann", "UNITS").lines().has("system CGS g cm s A K mol cd")
  })
}

test "a stranger's line closes the connection, and the lines after it aren't run" {
  with_server(() => {
    reply = write_bytes("stranger", "EHLO there\nEDITIONS\n", 1s)
    expect reply.bytes() == "{unknown_command}\n"
    expect reply.is_closed()
  })
}

// ## Long lines

test "a line that's too long closes the connection before USE" {
  with_server(() => {
    reply = write_bytes("client", "GET {"1".repeat(5_000)}\n", 1s)
    expect reply.bytes() == "{line_too_long}\n"
    expect reply.is_closed()
  })
}

test "a line that's being skipped has 30 s in all to arrive" {
  with_draft([measure_new_g], () => {
    for _ in 0..4 {
      expect not write_bytes("ann", " ".repeat(8_192), 7s).is_closed()
    }

    expect write_bytes("ann", " ".repeat(8_192), 7s).is_closed()
  })
}

test "a line's size doesn't count its ending, and the line after it is run" {
  (size, first) = each((4_096, old_g), (4_097, line_too_long), (65_536, line_too_long))
  with_server(() => {
    _ = send("client", "USE 1 SI")
    expect write_bytes("client", "{"GET G".pad_start(size)}\r", 1s).bytes().is_empty()
    expect send("client", "\nGET 1") == "{first}\nOK 1 +- 0 [1]"
  })
}

test "a line closes the connection if it's over 65,536 bytes, or over 4,096 before USE" {
  (first, size) = each(("USE 1 SI", 65_537), ("HELP", 4_097), ("USE 9 SI", 4_097))
  with_server(() => {
    _ = send("client", first)
    reply = write_bytes("client", "{"HELP".pad_start(size)}\nHELP\n", 1s)
    expect reply.bytes() == "{line_too_long}\n"
    expect reply.is_closed()
  })
}
