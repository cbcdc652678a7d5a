// How formulas, units and names are read and worked out, in every command that takes them.
import server/scenarios { kill, start }
import ../main { outline, send, start_draft, with_draft, with_server }

with scenarios

test "a line that's malformed is refused for that, whatever else is wrong with it" {
  with_draft([], () => {
    for malformed in [
      "DEFINE x = 1e5000 y",
      "MEASURE x = 1e5000 +- 1 [m",
      "SOURCES [hbar] )",
      "HISTORY c^100 IN",
    ] {
      expect outline(send("ann", malformed)) == ["ERR syntax"]
    }
  })
}

test "the first bad number or unit is the one that's reported, ahead of any unknown constant" {
  with_server(() => {
    expect send("ann", "USE 1 SI") == "OK edition 1 SI"
    expect send("ann", "GET 1 [furlong] + 1e5000") == "ERR unknown there's no unit named furlong"
    expect outline(send("ann", "GET 1e5000 + 1 [furlong]")) == ["ERR math"]
    expect outline(send("ann", "GET nothing + 1e5000")) == ["ERR math"]
  })
}

test "a name begins with a letter, may have 64 characters, and isn't a word of the language" {
  with_draft(["DEFINE PI = 3", "DEFINE {"a".repeat(64)} = 1"], () => {
    expect send("ann", "GET PI") == "OK 3 +- 0 [1]"
    for name in ["In", "sqrt", "_x"] {
      expect outline(send("ann", "DEFINE {name} = 1")) == ["ERR syntax"]
    }
  })
}

// ## Units

test "CGS keeps the ampere, and a radian is a plain number" {
  with_server(() => {
    expect send("ann", "USE 1 CGS") == "OK edition 1 CGS"
    expect send("ann", "GET e") == "OK 1.602176634e-19 +- 0 [s A]"
    expect send("ann", "GET 1 [rad/s] IN [Hz]") == "OK 1 +- 0 [Hz]"
  })
}

test "a value that's out of range in the session's units is refused by GET, and listed in SI" {
  with_server(() => {
    start_draft("ann", ["DEFINE huge = 1e1000 [m^9]"], system: "CGS")
    expect outline(send("ann", "GET huge")) == ["ERR math"]
    expect send("ann", "LIST").lines().has("huge 1e1000 +- 0 [m^9]")
  })
}

test "hbar is refused wherever units are read, and the other units stay" {
  with_draft([], () => {
    for request in [
      "DEFINE spin = 0.5 [hbar]",
      "MEASURE spin = 0.5 +- 0.1 [hbar]",
      "GET 1 [hbar/s]",
      "GET hbar IN [hbar]",
      "CHECK hbar = 1 [hbar]",
      "SOURCES [J/(hbar)^2]",
      "HISTORY [hbar]",
    ] {
      expect send("ann", request)
        == "ERR unknown hbar is a constant and not a unit, so it goes outside the brackets"
    }

    expect send("ann", "GET 0.5 * hbar") == "OK 5.2728590882307819563e-35 +- 0 [kg m^2 s^-1]"
    expect send("ann", "GET 1 [kbar] IN [hPa]") == "OK 1000000 +- 0 [hPa]"
  })
}

// ## Roots

test "the length of an uncertain zero is refused, in lookups and in definitions" {
  with_draft(["MEASURE dx = 0 +- 1 [mm]", "MEASURE dy = 0 +- 1 [mm]"], () => {
    refusal = send("ann", "GET sqrt(dx * 1 [m])")
    expect refusal.starts_with("ERR math ")
    for request in [
      "GET sqrt(dx^2 + dy^2)",
      "GET sqrt(dx * dy)",
      "GET sqrt((dx - dy)^2)",
      "DEFINE r = sqrt(dx^2)",
      "SOURCES sqrt(dx^2)",
      "CHECK sqrt(dx^2) = 0",
      "GET 1 [m] IN 1 [m] + sqrt(dx^2)",
    ] {
      expect send("ann", request) == refusal
    }

    expect send("ann", "GET sqrt((dx - dx)^2)") == "OK 0 +- 0 [m]"
    expect send("ann", "GET sqrt(m_e^2 - m_e^2)") == "OK 0 +- 0 [kg]"
    expect send("ann", "GET sqrt(dx^2 + 1 [mm^2])") == "OK 0.001 +- 0 [m]"
    expect send("ann", "DEFINE area = dx^2\nGET dx^2\nGET sqrt(area)")
      == "OK drafted\nOK 0 +- 0 [m^2]\nOK 0 +- 0 [m]"

    _ = send("ann", "MEASURE dx = 3 +- 1 [mm]\nDEFINE r = sqrt(dx^2 + dy^2)")
    expect send("ann", "GET r") == "OK 0.003 +- 0.001 [m]"
    expect send("ann", "MEASURE dx = 0 +- 1 [mm]").starts_with("ERR dependent r ")
  })
}

test "rounding cancels in a published constant, and a tiny uncertainty is kept" {
  with_draft(["MEASURE z = 0 +- 1e-70"], () => {
    expect send("ann", "GET sqrt(2) + z - sqrt(8) / 2") == "OK 0 +- 1e-70 [1]"
    expect send("ann", "DEFINE r = sqrt(2)\nPREVIEW\nPUBLISH A root")
      .ends_with("\nOK published edition 2")

    kill()
    start([])
    expect send("after", "USE 2 SI\nGET r^2 - 2") == "OK edition 2 SI\nOK 0 +- 0 [1]"
  })
}
