// These tests run the real main on a simulated network, disk and clock.
import tasks
import server/scenarios { kill, power_loss, set_disk_fault, start, wait, write_bytes }

with scenarios

// ## Lines and replies that several tests use

const old_g = "OK 6.6743e-11 +- 1.5e-15 [kg^-1 m^3 s^-2]"
const new_g = "OK 6.6746e-11 +- 1e-15 [kg^-1 m^3 s^-2]"
const measure_new_g = "MEASURE G = 6.6746e-11 +- 1e-15 [m^3/kg/s^2]"
const older_alpha = "MEASURE alpha = 7.2973525693e-3 +- 1.1e-12"
const newer_neutron = "MEASURE Ar_n = 1.0086649165 +- 3e-10"

const unknown_command = "ERR command there's no such command, and HELP lists them"
const line_too_long = "ERR limit a line may have 4096 bytes"
const no_edition_chosen = "ERR state choose an edition and units first, as in USE latest SI"
const wrong_token = "ERR denied that isn't a curator's token"
const no_draft = "ERR state that needs a draft, which REVISE starts"
const has_draft_already = "ERR state PUBLISH or DISCARD your draft first"
const unreviewed = "ERR state PREVIEW the draft as it is now first"
const stale = "ERR stale only the latest edition can be revised, and that's now 2"

fn warning_of(count: Int) -> Text {
  lines = if count == 1 { "1 line was" } else { "{count} lines were" }
  "ERR state {lines} refused, so send PUBLISH again if the draft is right"
}

// ## Talking to the server

fn token_of(curator: Str) -> Text { "{curator}-0123456789abcdef" }

fn with_server(scenario: fn()) {
  curators = "CURATORS=ann:{token_of("ann")},bo:{token_of("bo")}"
  scenarios.run(main, settings: ["--listen", "127.0.0.1:8090", curators], scenario)
}

// Sends a request on the named connection, which stays open. Returns the reply, which is empty if
// there wasn't one.
fn send(connection: Str, request: Str) -> Text {
  write_bytes(connection, "{request}\n", 10s).bytes().utf8_lossy().trim_end()
}

// Returns the first two words of each line.
fn outline(reply: Str) -> List<Text> {
  reply.lines().map(line => line.words().list()[..2].join(" "))
}

// Returns the curator and the title of each edition after the first.
fn revisions(connection: Str) -> List<Text> {
  send(connection, "EDITIONS").lines()[2..].map(line => line.words().list()[2..].join(" "))
}

// ## Drafts

// Starts a draft that has these changes, on a connection named for the curator.
fn start_draft(curator: Str, changes: [Str], edition: Int = 1, system: Str = "SI") {
  expect send(curator, "USE {edition} {system}") == "OK edition {edition} {system}"
  expect send(curator, "REVISE {token_of(curator)}") == "OK revising edition {edition} as {curator}"
  for change in changes { expect send(curator, change) == "OK drafted" }
}

// "ann" begins with a draft of edition 1 that has these changes.
fn with_draft(changes: [Str], scenario: fn()) {
  with_server(() => {
    start_draft("ann", changes)
    scenario()
  })
}

// Leaves the curator with a draft in which G has changed, and that's ready to publish.
fn review_new_g(curator: Str) {
  start_draft(curator, [measure_new_g])
  expect send(curator, "PREVIEW").starts_with("LINES 4\n")
}

// Has ann publish the changes as the next edition, and returns their preview.
fn publish(changes: [Str]) -> Text {
  latest = revisions("ann").size + 1
  start_draft("ann", changes, edition: latest)
  shown = send("ann", "PREVIEW")
  expect send("ann", "PUBLISH next") == "OK published edition {latest + 1}"
  shown
}

// ## Connections

test "each caller chooses an edition and units before looking anything up" {
  with_server(() => {
    expect send("ann", "GET c") == no_edition_chosen
    expect send("ann", "USE 2 SI") == "ERR unknown there's no edition 2"
    expect send("ann", "USE latest SI") == "OK edition 1 SI"
    expect send("bo", "USE 1 CGS") == "OK edition 1 CGS"
    expect send("ann", "GET c") == "OK 299792458 +- 0 [m s^-1]"
    expect send("bo", "GET c") == "OK 29979245800 +- 0 [cm s^-1]"
  })
}

test "a session goes on after a mistake, until it quits" {
  with_server(() => {
    expect send("ann", "USE 1 SI\r\n\nGTE c\nGET c + 1 [kg]\nGET 1 + 1").lines() == [
      "OK edition 1 SI",
      unknown_command,
      "ERR dimension [m s^-1] and [kg] are different dimensions",
      "OK 2 +- 0 [1]",
    ]

    reply = write_bytes("ann", "QUIT\nGET c\n", 1s)
    expect reply.bytes() == "OK goodbye\n"
    expect reply.is_closed()
  })
}

test "HELP and UNITS need no edition" {
  with_server(() => {
    expect send("ann", "HELP").lines().has("SHOW name - gives a constant's definition")
    expect send("ann", "UNITS").lines().has("system CGS g cm s A K mol cd")
  })
}

test "a new store gets one edition, and keeps it through a power failure" {
  with_server(() => {
    editions = send("before", "EDITIONS")
    expect editions.starts_with("LINES 1\n1 ")

    power_loss()
    wait(1m)
    start([])
    expect send("after", "EDITIONS") == editions
  })
}

test "a stranger's line closes the connection, and the lines after it aren't run" {
  with_server(() => {
    reply = write_bytes("stranger", "EHLO there\nEDITIONS\n", 1s)
    expect reply.bytes() == "{unknown_command}\n"
    expect reply.is_closed()
  })
}

test "a line that's too long closes the connection before USE" {
  with_server(() => {
    reply = write_bytes("client", "GET {"1".repeat(5_000)}\n", 1s)
    expect reply.bytes() == "{line_too_long}\n"
    expect reply.is_closed()
  })
}

test "a line that's malformed is refused for that, whatever else is wrong with it" {
  with_draft([], () => {
    for malformed in [
      "DEFINE x = 1e5000 y",
      "MEASURE x = 1e5000 +- 1 [m",
      "SOURCES [hbar] )",
      "HISTORY c^100 IN",
    ] {
      expect outline(send("ann", malformed)) == ["ERR syntax"]
    }
  })
}

test "the first bad number or unit is the one that's reported, ahead of any unknown constant" {
  with_server(() => {
    expect send("ann", "USE 1 SI") == "OK edition 1 SI"
    expect send("ann", "GET 1 [furlong] + 1e5000") == "ERR unknown there's no unit named furlong"
    expect outline(send("ann", "GET 1e5000 + 1 [furlong]")) == ["ERR math"]
    expect outline(send("ann", "GET nothing + 1e5000")) == ["ERR math"]
  })
}

test "a name begins with a letter, may have 64 characters, and isn't a word of the language" {
  with_draft(["DEFINE PI = 3", "DEFINE {"a".repeat(64)} = 1"], () => {
    expect send("ann", "GET PI") == "OK 3 +- 0 [1]"
    for name in ["In", "sqrt", "_x"] {
      expect outline(send("ann", "DEFINE {name} = 1")) == ["ERR syntax"]
    }
  })
}

test "CGS keeps the ampere, and a radian is a plain number" {
  with_server(() => {
    expect send("ann", "USE 1 CGS") == "OK edition 1 CGS"
    expect send("ann", "GET e") == "OK 1.602176634e-19 +- 0 [s A]"
    expect send("ann", "GET 1 [rad/s] IN [Hz]") == "OK 1 +- 0 [Hz]"
  })
}

test "a value that's out of range in the session's units is refused by GET, and listed in SI" {
  with_server(() => {
    start_draft("ann", ["DEFINE huge = 1e1000 [m^9]"], system: "CGS")
    expect outline(send("ann", "GET huge")) == ["ERR math"]
    expect send("ann", "LIST").lines().has("huge 1e1000 +- 0 [m^9]")
  })
}

// ## Revising

test "only its curator sees a draft, and DISCARD drops it" {
  with_draft([measure_new_g], () => {
    expect send("ann", "REMOVE t_P") == "OK drafted"
    expect send("ann", "GET G") == new_g
    expect send("reader", "USE latest SI\nGET G") == "OK edition 1 SI\n{old_g}"

    expect send("ann", "USE 1 CGS") == has_draft_already
    expect send("ann", "REVISE {token_of("ann")}") == has_draft_already
    expect send("ann", "DISCARD") == "OK discarded"
    expect send("ann", "GET G") == old_g
  })
}

test "a preview lists the measurement, and the values that move with it" {
  with_draft([measure_new_g], () => {
    expect outline(send("ann", "PREVIEW"))
      == ["LINES 4", "edited G", "moved l_P", "moved m_P", "moved t_P"]
  })
}

test "a refused change leaves the draft as it was" {
  with_draft([measure_new_g], () => {
    before = send("ann", "LIST")
    expect send("ann", "DEFINE G = t_P^2 * c^5 / hbar")
      == "ERR cycle a constant can't depend on itself: G -> t_P -> l_P -> G"
    expect send("ann", "MEASURE G = -1 +- 1 [m^3/kg/s^2]")
      == "ERR dependent l_P couldn't be worked out: a negative number has no square root"
    expect send("ann", "MEASURE G = 1 +- 1 [m]")
      == "ERR dimension G is in [kg^-1 m^3 s^-2], not [m]"
    expect send("ann", "REMOVE G") == "ERR dependent l_P depends on G"
    expect send("ann", "LIST") == before
  })
}

test "hbar is refused wherever units are read, and the other units stay" {
  with_draft([], () => {
    for request in [
      "DEFINE spin = 0.5 [hbar]",
      "MEASURE spin = 0.5 +- 0.1 [hbar]",
      "GET 1 [hbar/s]",
      "GET hbar IN [hbar]",
      "CHECK hbar = 1 [hbar]",
      "SOURCES [J/(hbar)^2]",
      "HISTORY [hbar]",
    ] {
      expect send("ann", request)
        == "ERR unknown hbar is a constant and not a unit, so it goes outside the brackets"
    }

    expect send("ann", "GET 0.5 * hbar") == "OK 5.2728590882307819563e-35 +- 0 [kg m^2 s^-1]"
    expect send("ann", "GET 1 [kbar] IN [hPa]") == "OK 1000000 +- 0 [hPa]"
  })
}

test "the length of an uncertain zero is refused, in lookups and in definitions" {
  with_draft(["MEASURE dx = 0 +- 1 [mm]", "MEASURE dy = 0 +- 1 [mm]"], () => {
    refusal = send("ann", "GET sqrt(dx * 1 [m])")
    expect refusal.starts_with("ERR math ")
    for request in [
      "GET sqrt(dx^2 + dy^2)",
      "GET sqrt(dx * dy)",
      "GET sqrt((dx - dy)^2)",
      "DEFINE r = sqrt(dx^2)",
      "SOURCES sqrt(dx^2)",
      "CHECK sqrt(dx^2) = 0",
      "GET 1 [m] IN 1 [m] + sqrt(dx^2)",
    ] {
      expect send("ann", request) == refusal
    }

    expect send("ann", "GET sqrt((dx - dx)^2)") == "OK 0 +- 0 [m]"
    expect send("ann", "GET sqrt(m_e^2 - m_e^2)") == "OK 0 +- 0 [kg]"
    expect send("ann", "GET sqrt(dx^2 + 1 [mm^2])") == "OK 0.001 +- 0 [m]"
    expect send("ann", "DEFINE area = dx^2\nGET dx^2\nGET sqrt(area)")
      == "OK drafted\nOK 0 +- 0 [m^2]\nOK 0 +- 0 [m]"

    _ = send("ann", "MEASURE dx = 3 +- 1 [mm]\nDEFINE r = sqrt(dx^2 + dy^2)")
    expect send("ann", "GET r") == "OK 0.003 +- 0.001 [m]"
    expect send("ann", "MEASURE dx = 0 +- 1 [mm]").starts_with("ERR dependent r ")
  })
}

test "nothing can be changed without a curator's token" {
  with_server(() => {
    expect send("reader", "USE 1 SI") == "OK edition 1 SI"
    for request in [
      "DEFINE x = 1", "MEASURE x = 1 +- 1", "REMOVE t_P", "PREVIEW", "PUBLISH mine", "DISCARD",
    ] {
      expect send("reader", request) == no_draft
    }

    reply = write_bytes("reader", "REVISE {token_of("eve")}\nDEFINE x = 1\n", 1s)
    expect reply.bytes() == "{wrong_token}\n"
    expect reply.is_closed()
  })
}

test "a token has to be exact" {
  with_server(() => {
    token = token_of("ann")
    for i, guess in [
      "ann",
      "ann:{token}",
      token.first_bytes(token.size - 1),
      "{token}0",
      token.upper_ascii(),
      "{token} {token}",
    ] {
      reply = write_bytes("guesser {i}", "USE 1 SI\nREVISE {guess}\nDEFINE x = 1\n", 1s)
      expect reply.bytes() == "OK edition 1 SI\n{wrong_token}\n"
      expect reply.is_closed()
    }
  })
}

// Returns all that a caller with no token is sent, for each command and for each kind of refusal.
fn outsider_sees(connection: Str) -> List<Text> {
  [
    "HELP",
    "UNITS",
    "EDITIONS",
    "GET G",
    "USE 2 SI",
    "USE latest SI",
    "LIST",
    "SHOW G",
    "SHOW secret",
    "GET G",
    "GET secret",
    "GET t_P",
    "GET G + c",
    "SOURCES l_P",
    "CHECK G = 6.6746e-11",
    "CHECK secret = 42",
    "HISTORY G",
    "HISTORY secret",
    "COMPARE 1 latest",
    "COMPARE 1 2",
    "GET (",
    "FETCH G",
    "DEFINE secret = 1",
    "MEASURE G = 1 +- 1",
    "REMOVE secret",
    "PREVIEW",
    "PREVIEW OVER 1",
    "PUBLISH mine",
    "DISCARD",
    "REVISE {token_of("eve")}",
  ].map(request => send(connection, request))
}

test "an outsider can't tell what the tokens are, or what's in a draft" {
  with_server(() => {
    seen = outsider_sees("first")
    expect seen.all(reply => not reply.is_empty())

    start_draft("ann", [measure_new_g])
    expect send("ann", "DEFINE secret = 42\nREMOVE t_P\nPREVIEW").contains("\nadded secret 42 ")
    expect outsider_sees("second") == seen

    kill()
    start(["CURATORS=cy:{token_of("cy")}"])
    expect outsider_sees("third") == seen
    start_draft("cy", [])
    expect send("former", "REVISE {token_of("ann")}") == wrong_token
  })
}

test "a server with no curators can only be read" {
  scenarios.run(main, settings: ["--listen", "127.0.0.1:8090"], () => {
    expect send("ann", "USE 1 SI\nGET G") == "OK edition 1 SI\n{old_g}"
    expect send("ann", "REVISE {token_of("ann")}") == wrong_token
  })
}

// ## Publishing

test "a session keeps its edition when someone else publishes" {
  with_server(() => {
    expect send("reader", "USE latest SI") == "OK edition 1 SI"
    before = send("reader", "LIST")
    review_new_g("ann")
    expect send("ann", "PUBLISH New G") == "OK published edition 2"

    expect send("reader", "LIST") == before
    expect send("ann", "GET G") == new_g
    expect send("reader", "USE latest SI\nGET G") == "OK edition 2 SI\n{new_g}"
    expect send("reader", "USE 1 SI\nLIST") == "OK edition 1 SI\n{before}"
    expect send("reader", "EDITIONS").ends_with("Z ann: New G")
  })
}

test "a draft can't be published until its last change has been previewed" {
  with_draft([measure_new_g], () => {
    expect send("ann", "PUBLISH early") == unreviewed
    _ = send("ann", "PREVIEW\nDEFINE two = 2")
    expect send("ann", "PUBLISH early") == unreviewed
    expect send("ann", "PREVIEW\nPUBLISH ready").ends_with("\nOK published edition 2")

    _ = send("ann", "REVISE {token_of("ann")}")
    expect send("ann", "PREVIEW\nPUBLISH again") == "LINES 0\nERR state the draft changes nothing"
  })
}

test "a preview goes out before the edition is saved, even if PUBLISH came right behind it" {
  with_draft([measure_new_g], () => {
    set_disk_fault(:slow(3s))
    while_saving = write_bytes("ann", "PREVIEW\nPUBLISH New G\n", 1s).bytes().utf8_lossy()
    expect while_saving.starts_with("LINES 4\n") and while_saving.lines().size == 5
    expect send("ann", "") == "OK published edition 2"
  })
}

test "when two curators publish at once, one is told to start again" {
  with_server(() => {
    for curator in ["ann", "bo"] { review_new_g(curator) }
    replies = simulate(only: [], () => tasks.map(["ann", "bo"], name => send(name, "PUBLISH mine")))
    expect replies.sorted() == [stale, "OK published edition 2"]
    expect send("late", "USE 1 SI\nREVISE {token_of("bo")}") == "OK edition 1 SI\n{stale}"
  })
}

test "editions survive a power failure, and can be revised again" {
  with_server(() => {
    review_new_g("ann")
    expect send("ann", "PUBLISH New G") == "OK published edition 2"
    before = send("ann", "LIST")

    power_loss()
    start([])
    expect send("after", "USE 1 SI\nGET G") == "OK edition 1 SI\n{old_g}"
    expect send("after", "USE latest SI\nLIST") == "OK edition 2 SI\n{before}"
    start_draft("bo", ["MEASURE G = 6.6743e-11 +- 1.5e-15 [m^3/kg/s^2]"], edition: 2)
    expect send("bo", "LIST") == send("first", "USE 1 SI\nLIST").trim_prefix("OK edition 1 SI\n")
  })
}

test "rounding cancels in a published constant, and a tiny uncertainty is kept" {
  with_draft(["MEASURE z = 0 +- 1e-70"], () => {
    expect send("ann", "GET sqrt(2) + z - sqrt(8) / 2") == "OK 0 +- 1e-70 [1]"
    expect send("ann", "DEFINE r = sqrt(2)\nPREVIEW\nPUBLISH A root")
      .ends_with("\nOK published edition 2")

    kill()
    start([])
    expect send("after", "USE 2 SI\nGET r^2 - 2") == "OK edition 2 SI\nOK 0 +- 0 [1]"
  })
}

test "a draft that can't be saved is kept, and nobody else sees it" {
  with_server(() => {
    review_new_g("ann")
    set_disk_fault(:full)
    expect send("ann", "PUBLISH New G")
      == "ERR unsaved the server couldn't save the edition, but your draft is kept"
    expect send("reader", "USE latest SI") == "OK edition 1 SI"

    set_disk_fault(:ok)
    expect send("ann", "PUBLISH New G") == "OK published edition 2"
  })
}

test "whatever fails, an edition is published whole or not at all, and a confirmed one is kept" {
  with_server(() => {
    review_new_g("ann")
    draft = send("ann", "LIST")
    reply = simulate(() => send("ann", "PUBLISH New G"))

    if send("reader", "USE latest SI") == "OK edition 2 SI" {
      expect send("reader", "LIST") == draft
      expect not reply.starts_with("ERR unsaved")
    } else {
      expect send("reader", "GET G") == old_g
      expect not reply.starts_with("OK")
    }
  })
}

// ## Slips while there's a draft

test "a line that's too long isn't run, and the draft keeps its preview" {
  with_draft(["MEASURE z = 1 +- 1"], () => {
    _ = send("ann", "PREVIEW")
    for size in [4_097, 65_536] {
      expect send("ann", "DISCARD".pad_start(size)) == line_too_long
    }

    expect send("ann", "PUBLISH z") == warning_of(2)
    expect send("ann", "PUBLISH z") == "OK published edition 2"
  })
}

test "a wrong token closes the connection only if there's no draft" {
  with_draft([measure_new_g], () => {
    expect send("ann", "REVISE wrong") == has_draft_already
    expect send("ann", "PREVIEW").starts_with("LINES 4\nedited G ")
    expect send("ann", "DISCARD") == "OK discarded"

    reply = write_bytes("ann", "REVISE wrong\n", 1s)
    expect reply.bytes() == "{wrong_token}\n"
    expect reply.is_closed()
  })
}

type LongSize = Int where 4_097 <= it <= 65_536

// Each of these is refused, in a session that has a draft.
type Slip = padded(Request, LongSize) | blank(LongSize) | token(u8) | noise(List<u8>) | mistake(u8)
type Slips = List<Slip> where it.size <= 6

const mistakes: List<Text> = [
  "USE 1 CGS", "REVISE", "DISCRAD", "GET (", "GET 1 / 0", "GET c + G", "REMOVE G", "DEFINE G = l_P",
]

fn Slip.written(self) -> List<u8> {
  match self {
    :padded(request, size) => request.written(:ann).pad_end(size).into_bytes()
    :blank(size) => " ".repeat(size).into_bytes()
    :token(size) => concat(["REVISE a", token_of("nn").first_bytes(size)])
    :noise(bytes) => concat(["?", bytes.filter(byte => byte != '\n')])
    :mistake(pick) => copy mistakes[pick % mistakes.size].bytes
  }
}

test "each slip gets one refusal, and leaves the draft and its preview" (slips: Slips, crlf: Bool) {
  with_server(() => {
    review_new_g("ann")
    for slip in slips {
      reply = write_bytes("ann", concat([slip.written(), if crlf { "\r\n" } else { "\n" }]), 10s)
      [refusal] = reply.bytes().utf8_lossy().lines()[..] else panic("there isn't just one line")
      expect not reply.is_closed()
      match slip {
        :padded(_, _) | :blank(_) => expect refusal == line_too_long
        :token(_) => expect refusal == has_draft_already
        :noise(_) | :mistake(_) => expect refusal.starts_with("ERR ")
      }
    }

    if not slips.is_empty() {
      expect send("ann", "PUBLISH New G") == warning_of(slips.size)
    }

    expect send("ann", "PUBLISH New G\nGET G") == "OK published edition 2\n{new_g}"
  })
}

test "a line that's being skipped has 30 s in all to arrive" {
  with_draft([measure_new_g], () => {
    for _ in 0..4 {
      expect not write_bytes("ann", " ".repeat(8_192), 7s).is_closed()
    }

    expect write_bytes("ann", " ".repeat(8_192), 7s).is_closed()
  })
}

test "a line's size doesn't count its ending, and the line after it is run" {
  (size, first) = each((4_096, old_g), (4_097, line_too_long), (65_536, line_too_long))
  with_server(() => {
    _ = send("client", "USE 1 SI")
    expect write_bytes("client", "{"GET G".pad_start(size)}\r", 1s).bytes().is_empty()
    expect send("client", "\nGET 1") == "{first}\nOK 1 +- 0 [1]"
  })
}

test "a line closes the connection if it's over 65,536 bytes, or over 4,096 before USE" {
  (first, size) = each(("USE 1 SI", 65_537), ("HELP", 4_097), ("USE 9 SI", 4_097))
  with_server(() => {
    _ = send("client", first)
    reply = write_bytes("client", "{"HELP".pad_start(size)}\nHELP\n", 1s)
    expect reply.bytes() == "{line_too_long}\n"
    expect reply.is_closed()
  })
}

// ## Sending PUBLISH again

const unconfirmed = "ERR unconfirmed the edition may have been saved, so look at EDITIONS"

test "PUBLISH can be sent again after it's unconfirmed, and saves one edition" {
  with_server(() => {
    review_new_g("ann")
    set_disk_fault(:error)
    expect send("ann", "PUBLISH first try") == unconfirmed
    expect send("ann", "PUBLISH second try").starts_with("ERR unsaved ")
    expect send("reader", "USE latest SI") == "OK edition 1 SI"

    set_disk_fault(:ok)
    wait(1m)
    expect send("ann", "PUBLISH third try") == "OK published edition 2"
    expect send("ann", "PUBLISH fourth try") == no_draft

    power_loss()
    start([])
    expect revisions("after") == ["ann: third try"]
  })
}

test "an unconfirmed draft can't go on top of an edition that was published since" {
  with_server(() => {
    for curator in ["ann", "bo"] { review_new_g(curator) }
    set_disk_fault(:error)
    expect send("ann", "PUBLISH mine") == unconfirmed

    set_disk_fault(:ok)
    wait(1m)
    expect send("bo", "PUBLISH mine") == "OK published edition 2"
    expect send("ann", "PUBLISH mine") == stale

    kill()
    start([])
    expect revisions("after") == ["bo: mine"]
  })
}

test "whatever fails, sending PUBLISH again never saves it twice" {
  with_server(() => {
    review_new_g("ann")
    first = simulate(() => [send("ann", "PUBLISH New G"), send("ann", "PUBLISH New G")])
    wait(1m)
    replies = first[..] + [send("ann", "PUBLISH New G")]
    saved = revisions("reader")
    expect saved == [] or saved == ["ann: New G"]
    expect replies.count(reply => reply.starts_with("OK")) <= saved.size

    // An edition that anyone has seen is never lost.
    power_loss()
    start([])
    expect revisions("after") == saved
  })
}

// ## Asking about editions

// Edition 4 puts alpha back without its note, and gives x another dimension. "ann" and "reader"
// begin with that edition, in SI.
fn with_four_editions(scenario: fn()) {
  with_server(() => {
    _ = publish([older_alpha])
    _ = publish(["MEASURE x = 2.5 +- 0.1 [m]"])
    _ = publish([
      "MEASURE alpha = 7.2973525643e-3 +- 1.1e-12",
      "REMOVE x",
      "MEASURE x = 2.5 +- 0.1 [s]",
    ])

    expect send("reader", "USE 4 SI") == "OK edition 4 SI"
    scenario()
  })
}

test "COMPARE gives the lines that the curator's PREVIEW gave, even of a later edition" {
  with_server(() => {
    _ = send("reader", "USE 1 SI")
    shown = publish([older_alpha])
    expect shown.starts_with("LINES 10\n")
    expect send("reader", each("COMPARE 1 2", "COMPARE 1 latest")) == shown
  })
}

test "COMPARE looks only at the two ends, in either order and in the session's units" {
  with_four_editions(() => {
    alpha = "0.0072973525643 +- 1.1e-12 [1]"
    expect send("reader", "COMPARE 1 latest").lines() == [
      "LINES 2",
      "edited alpha {alpha} -> {alpha} (same value); MEASURE alpha = 7.2973525643e-3 +- 1.1e-12",
      "added x 2.5 +- 0.1 [s]; MEASURE x = 2.5 +- 0.1 [s]",
    ]

    expect send("reader", "COMPARE 4 latest") == "LINES 0"
    expect send("reader", "COMPARE 3 2") == "LINES 1\nremoved x 2.5 +- 0.1 [m]"
    _ = send("reader", "USE 1 CGS")
    expect send("reader", "COMPARE 3 2") == "LINES 1\nremoved x 250 +- 10 [cm]"
  })
}

test "COMPARE needs a USE, and two editions that exist" {
  with_four_editions(() => {
    expect send("new", "COMPARE 1 2\nUSE 1 SI") == "{no_edition_chosen}\nOK edition 1 SI"
    expect send("reader", "COMPARE 1 9") == "ERR unknown there's no edition 9"
    expect send("reader", "COMPARE 0 1") == "ERR unknown there's no edition 0"
    expect send("reader", "COMPARE 9223372036854775807 1").starts_with("ERR unknown ")
    for malformed in ["COMPARE 1", "COMPARE 9223372036854775808 1", "COMPARE +1 1"] {
      expect send("reader", malformed) == "ERR syntax write COMPARE from to"
    }
  })
}

test "HISTORY gives GET's reply in every edition, and leaves the session on its own" {
  with_four_editions(() => {
    _ = send("reader", "USE 1 CGS")
    expect send("reader", "HISTORY m_e * c^2 IN [MeV]").lines() == [
      "LINES 3",
      "1 OK 0.51099895069727148782 +- 1.54057e-10 [MeV]",
      "2-3 OK 0.51099894999701897066 +- 1.54057e-10 [MeV]",
      "4 OK 0.51099895069727148782 +- 1.54057e-10 [MeV]",
    ]

    expect send("reader", "HISTORY x").lines() == [
      "LINES 3",
      "1-2 ERR unknown there's no constant named x",
      "3 OK 250 +- 10 [cm]",
      "4 OK 2.5 +- 0.1 [s]",
    ]

    expect send("reader", "GET x") == "ERR unknown there's no constant named x"
  })
}

test "editions share a line of HISTORY only if the whole reply is the same" {
  with_four_editions(() => {
    expect send("reader", "HISTORY 1 + 1e-30 * alpha - alpha * 1e-30")
      == "LINES 1\n1-4 OK 1 +- 0 [1]"
    expect send("reader", "HISTORY x IN [kg]").lines() == [
      "LINES 3",
      "1-2 ERR unknown there's no constant named x",
      "3 ERR dimension [m] and [kg] are different dimensions",
      "4 ERR dimension [s] and [kg] are different dimensions",
    ]

    // The first moves x by too little to print, and the second changes only its uncertainty.
    _ = publish(["MEASURE x = 2.5000000000000000000000001 +- 0.1 [s]"])
    _ = publish(["MEASURE x = 2.5 +- 0.2 [s]"])
    expect send("reader", "HISTORY x").ends_with("\n4-5 OK 2.5 +- 0.1 [s]\n6 OK 2.5 +- 0.2 [s]")
  })
}

test "HISTORY needs a USE, and a formula that GET could read" {
  with_server(() => {
    expect send("new", "HISTORY c\nUSE 1 SI") == "{no_edition_chosen}\nOK edition 1 SI"
    expect send("new", "HISTORY c +").starts_with("ERR syntax ")
    for unreadable in ["c +", "c IN", "c = 3", "1 [furlong]", "c^100", "1e5000"] {
      expect send("new", "HISTORY {unreadable}") == send("new", "GET {unreadable}")
    }
  })
}

fn check(request: Str) -> Text { send("reader", "CHECK {request}") }

test "CHECK traces numbers from programs to their editions" {
  with_four_editions(() => {
    expect check("m_p = 1.67262193e-27 [kg]")
      == "OK matches (up, 2.41e-9 relative, 7.97 sigma); editions 1,4"
    expect check("m_e = 9.1093837015e-31 [kg]")
      == "OK differs (down, 1.37e-9 relative, 4.55 sigma); editions 2-3"
    expect check("m_e = 9.10938356e-31 [kg]")
      == "OK differs (down, 1.69e-8 relative, 56.1 sigma); editions none"
    expect check("m_p * c^2 = 938.272 [MeV]")
      == "OK matches (down, 9.53e-8 relative, 316 sigma); editions 1-4"
  })
}

test "CHECK at the edges of matching" {
  with_four_editions(() => {
    expect check("hbar = 1.054571817e-34") == "OK matches (down, 6.13e-10 relative); editions 1-4"
    expect check("hbar = 1.0545718176461565e-34")
      == "OK matches (up, 1.03e-16 relative); editions 1-4"
    expect check("c = 3e8") == "OK matches (up, 6.92e-4 relative); editions 1-4"
    expect check("c = 2e8") == "OK matches (down, 0.333 relative); editions 1-4"
    expect check("c = 300000000") == "OK differs (up, 6.92e-4 relative); editions none"
    expect check("-e = -1.602e-19") == "OK matches (up, 1.1e-4 relative); editions 1-4"
    expect check("G = 0") == "OK differs (down, 1 relative, 44500 sigma); editions none"
    expect check("sqrt(2)^2 = 2") == "OK matches (same value); editions 1-4"
    expect check("sqrt(2)^2 = 1.999") == "OK differs (down, 5e-4 relative); editions none"
  })
}

test "CHECK gives the move from the full value, however small or large it is" {
  with_four_editions(() => {
    expect check("1 + 1e-70 = 1") == "OK matches (down, 1e-70 relative); editions 1-4"
    expect check("1 / 3 = 0.{"3".repeat(700)}") == "OK matches (same value); editions 1-4"
    expect check("G - G = 0") == "OK matches (same value); editions 1-4"
    expect check("G - G = 1e-30") == "OK differs (up); editions none"

    // Neither this difference, nor the second number in SI, could be a quantity.
    expect check("1e-1000 = 1.00001e-1000") == "OK differs (up, 1e-5 relative); editions none"
    expect check("1 [m] = 1e1000 [Qm]") == "OK differs (up, 1e1030 relative); editions none"
  })
}

test "a number without units is in the session's, and has the dimension that it has there" {
  with_four_editions(() => {
    expect check("x = 2.5") == "OK matches (same value); editions 4"
    expect check("x = 3") == "OK matches (up, 0.2 relative, 5 sigma); editions 4"
    expect send("reader", "USE 3 CGS") == "OK edition 3 CGS"
    expect check("x = 250") == "OK matches (same value); editions 3"
    expect check("x = 2.5 [m]") == "OK matches (same value); editions 3"
    expect check("G = 6.674e-8") == "OK matches (down, 4.49e-5 relative, 2 sigma); editions 1-4"
    expect check("G = 6.675e-8") == "OK differs (up, 1.05e-4 relative, 4.67 sigma); editions none"
  })
}

test "CHECK is refused as GET would be, and needs a USE" {
  with_four_editions(() => {
    expect send("new", "CHECK c = 3e8\nUSE 1 SI") == "{no_edition_chosen}\nOK edition 1 SI"
    expect check("G = 1 [kg]") == "ERR dimension [kg^-1 m^3 s^-2] and [kg] are different dimensions"
    expect check("nothing = 1") == "ERR unknown there's no constant named nothing"
    expect check("c = 1e5000").starts_with("ERR math ")
    for malformed in ["c = 3 * 1e8", "G = 6.6743e-11 +- 1.5e-15", "c"] {
      expect check(malformed).starts_with("ERR syntax ")
    }

    // Another edition could answer the first of these.
    for (asked, units) in [
      ("x", "[m]"),
      ("1 / (x - x)", "[Hz]"),
      ("c", "[knot]"),
      ("1e1000 [m]", "[qm]"),
    ] {
      expect check("{asked} = 1 {units}") == send("reader", "GET {asked} IN {units}")
    }
  })
}

test "CHECK reports how its line is written ahead of a number's size" {
  with_four_editions(() => {
    for malformed in ["c = 1e10000 x", "c = 1e-10000 x", "1e5000 = x", "1e5000 + = 1"] {
      expect check(malformed).starts_with("ERR syntax ")
    }

    for too_large in ["c = 1e10000", "1e5000 = 1"] {
      expect check(too_large).starts_with("ERR math ")
    }
  })
}

test "only CHECK's verdict reads a draft, and asking neither gives nor takes a preview" {
  with_four_editions(() => {
    start_draft("ann", ["MEASURE x = 2.7 +- 0.1 [s]"], edition: 4)
    expect send("ann", "CHECK x = 2.7") == "OK matches (same value); editions none"
    expect send("ann", "HISTORY x").ends_with("\n4 OK 2.5 +- 0.1 [s]")
    expect send("ann", "COMPARE 4 latest") == "LINES 0"
    expect check("x = 2.7") == "OK differs (up, 0.08 relative, 2 sigma); editions none"

    _ = send("ann", "COMPARE 3 4")
    expect send("ann", "PUBLISH t") == unreviewed
    _ = send("ann", "PREVIEW\nCHECK x = 2.7\nHISTORY x\nCOMPARE 3 4")
    expect send("ann", "PUBLISH t") == "OK published edition 5"
    expect check("x = 2.7") == "OK differs (up, 0.08 relative, 2 sigma); editions 5"
  })
}

test "HELP lists the commands that ask about editions" {
  with_server(() => {
    usages = send("ann", "HELP").lines().map(line => line.cut_text(" - ").0)
    for usage in [
      "CHECK formula = number [units]",
      "HISTORY formula [IN formula]",
      "COMPARE from to",
    ] {
      expect usages.has(usage)
    }
  })
}

test "callers who ask while an edition is published see all of it or none, and no draft" {
  with_four_editions(() => {
    start_draft("bo", ["MEASURE x = 9 +- 1 [s]"], edition: 4)
    start_draft("ann", ["MEASURE x = 2.7 +- 0.1 [s]"], edition: 4)
    _ = send("ann", "PREVIEW")
    questions = ["CHECK x = 2.7", "HISTORY x", "COMPARE 4 latest"]
    for question in questions { _ = send(question, "USE 4 SI") }
    before = questions.map(question => send(question, question))

    callers = questions.map(question => (question, question)) + [("ann", "PUBLISH mine")]
    during = simulate(only: [], () => tasks.map(callers, ((name, request)) => send(name, request)))
    expect during.last() == "OK published edition 5"

    for i, question in questions {
      after = send(question, question)
      expect after != before[i] and (during[i] == before[i] or during[i] == after)
      expect not after.contains("9 +- 1")
      expect send(question, "GET x") == "OK 2.5 +- 0.1 [s]"
    }
  })
}

// ## Asking about editions, against using each one

type Amount = Int where 1 <= it <= 3
type Reading = absent | length(Amount) | time(Amount)
type Readings = List<Reading> where it.size <= 6

// Returns the changes that turn a draft into the edition with this reading and this number.
fn changes_between(was: Reading, now: Reading, number: Int) -> List<Text> {
  var changes: List<Text> = if was is :absent { [] } else { ["REMOVE y", "REMOVE x"] }
  match now {
    :absent => {}
    :length(size) => changes.push("MEASURE x = {size} +- 0.1 [m]")
    :time(size) => changes.push("MEASURE x = {size} +- 0.1 [s]")
  }

  if now is not :absent { changes.push("DEFINE y = 2 * x") }
  changes + ["DEFINE number = {number}"]
}

// Publishes an edition for each reading, from edition 2 on, and then runs the scenario.
fn with_readings(readings: [Reading], scenario: fn()) {
  with_server(() => {
    for at, reading in readings {
      _ = publish(changes_between(readings.get(at - 1) else :absent, reading, at + 2))
    }

    scenario()
  })
}

// Returns the numbers that a text such as "3" or "3-4" stands for.
fn spelled_out(editions: Str) -> List<Int> {
  ends = editions.split('-').map(end => end.to_int() else panic("that isn't a number"))
  expect ends.size == 1 or (ends.size == 2 and ends[0] < ends[1])
  List.filled_by(ends[ends.size - 1] - ends[0] + 1, offset => ends[0] + offset)
}

// Returns the reply that each edition gives to a caller who uses it.
fn reply_in_each(count: Size, system: Str, request: Str) -> List<Text> {
  List.filled_by(count, at => send("by hand", "USE {at + 1} {system}\n{request}").lines()[1])
}

test "HISTORY says what GET does in each edition" (readings: Readings) {
  with_readings(readings, () => {
    _ = send("reader", "USE 1 CGS")
    for asked in ["y", "1 / (x - 2 [m])", "x IN y"] {
      var replies = List<Text>()
      for line in send("reader", "HISTORY {asked}").lines()[1..] {
        (editions, some(reply)) = line.cut(' ') else panic("the line has no reply")
        expect replies.last() != reply
        for number in spelled_out(editions) {
          replies.push(reply)
          expect number == replies.size
        }
      }

      expect replies == reply_in_each(readings.size + 1, "CGS", "GET {asked}")
    }
  })
}

test "CHECK lists the editions in which it would say that the number matches" (readings: Readings) {
  with_readings(readings + [:length(1)], () => {
    _ = send("reader", "USE latest CGS")
    for asked in ["y = 4e2", "1 [m^2] / (x - 2 [m]) = 100"] {
      listed = check(asked).cut_text("; editions ").1 else panic("it was refused")
      found = if listed == "none" { [] } else { listed.split(',').list().flat_map(spelled_out) }

      verdicts = reply_in_each(readings.size + 2, "SI", "CHECK {asked} [cm]")
      numbers = List.filled_by(verdicts.size, at => at + 1)
      expect found == numbers.filter(number => verdicts[number - 1].starts_with("OK matches "))
    }
  })
}

test "COMPARE says what PREVIEW does of a draft that goes back to an edition" (readings: Readings) {
  with_readings(readings, () => {
    for at, reading in readings {
      changes = changes_between(readings[readings.size - 1], reading, at + 2)
      start_draft("bo", changes, edition: readings.size + 1, system: "FPS")
      expect send("bo", "COMPARE latest {at + 2}") == send("bo", "PREVIEW")
      expect send("bo", "DISCARD") == "OK discarded"
    }
  })
}

// ## Previewing only the large moves

test "PREVIEW OVER leaves out a small move" {
  with_draft([newer_neutron], () => {
    expect send("ann", "PREVIEW OVER 1").lines() == [
      "LINES 1",
      "edited Ar_n 1.00866491606 +- 4e-10 [1] -> 1.0086649165 +- 3e-10 [1] (up, 4.36e-10 relative, 1.1 sigma); {newer_neutron}",
    ]

    expect outline(send("ann", "preview over 0.5")) == ["LINES 2", "edited Ar_n", "moved m_n"]
  })
}

test "PREVIEW OVER gives PREVIEW's lines, without the moves of that many sigmas or less" {
  with_draft([older_alpha], () => {
    whole = send("ann", "PREVIEW")
    expect whole.starts_with("LINES 10\n") and send("ann", "PREVIEW OVER 0") == whole

    without_neutron = whole.lines()[1..].filter(line => not line.starts_with("moved m_n "))
    expect send("ann", "PREVIEW OVER 3") == "LINES 9\n{without_neutron.join("\n")}"

    larger = without_neutron.filter(line => {
      not line.starts_with("moved m_p ") and not line.starts_with("moved m_u ")
    })

    expect send("ann", "PREVIEW OVER 4.54") == "LINES 7\n{larger.join("\n")}"
    expect outline(send("ann", "PREVIEW OVER 4.55")) == ["LINES 1", "edited alpha"]
  })
}

test "PREVIEW OVER leaves out a new uncertainty, so that isn't published unseen" {
  with_draft(["MEASURE G = 6.6743e-11 +- 1e-15 [m^3/(kg s^2)]"], () => {
    expect outline(send("ann", "PREVIEW OVER 0")) == ["LINES 1", "edited G"]
    expect send("ann", "PUBLISH A finer G") == unreviewed
  })
}

test "PREVIEW OVER lists an exact constant's move, and all that's added, removed or edited" {
  with_draft(["DEFINE N_A = 6.02214077e23 [1/mol]", "REMOVE g_n", "DEFINE two = 2"], () => {
    expect outline(send("ann", "PREVIEW OVER 1e6"))
      == ["LINES 5", "moved F", "edited N_A", "moved R", "removed g_n", "added two"]
  })
}

test "a PREVIEW OVER that leaves nothing out is enough to publish" {
  with_draft(["MEASURE G = 6.6755e-11 +- 1e-15 [m^3/(kg s^2)]"], () => {
    shown = send("ann", "PREVIEW OVER 5")
    expect outline(shown) == ["LINES 4", "edited G", "moved l_P", "moved m_P", "moved t_P"]
    expect shown.lines()[1..].all(line => line.contains(", 8 sigma)"))
    expect send("ann", "PUBLISH A new G") == "OK published edition 2"
  })
}

test "a PREVIEW OVER that leaves a move out neither gives nor takes a preview" {
  with_draft([newer_neutron], () => {
    expect send("ann", "PREVIEW OVER 1\nPUBLISH early").ends_with("\n{unreviewed}")
    expect send("ann", "PREVIEW\n{older_alpha}\nPREVIEW OVER 9\nPUBLISH early")
      .ends_with("\n{unreviewed}")
    expect send("ann", "PREVIEW\nPREVIEW OVER 9\nPREVIEW OVER -1\nPUBLISH ready")
      .ends_with("\n{warning_of(1)}")
    expect send("ann", "PUBLISH ready") == "OK published edition 2"
  })
}

test "PREVIEW OVER needs a draft and one plain number, and COMPARE doesn't take it" {
  with_draft([], () => {
    expect send("ann", "PREVIEW OVER 1\nPUBLISH empty")
      == "LINES 0\nERR state the draft changes nothing"
    for malformed in [
      "PREVIEW OVER", "PREVIEW 3", "PREVIEW OVER -1", "PREVIEW OVER 1 [m]", "PREVIEW OVER 1/2",
      "COMPARE 1 1 OVER 1",
    ] {
      expect outline(send("ann", malformed)) == ["ERR syntax"]
    }

    expect outline(send("ann", "PREVIEW OVER 1e5000")) == ["ERR math"]
    expect send("ann", "DISCARD\nPREVIEW OVER 1") == "OK discarded\n{no_draft}"
    expect send("ann", "HELP").contains("\nPREVIEW [OVER n] - ")
  })
}

// ## Publishing after a refused line

test "a file of commands doesn't publish half of a revision" {
  with_draft([], () => {
    new_g_line = "MEASURE G = 6.6755e-11 +- 1e-15 [m^3/kg s^2]"
    expect outline(send("ann", "{new_g_line}\n{newer_neutron}\nPREVIEW\nPUBLISH New G and neutron"))
      == ["ERR syntax", "OK drafted", "LINES 2", "edited Ar_n", "moved m_n", "ERR state"]
    expect revisions("ann") == []
    expect send("ann", "PUBLISH New neutron") == "OK published edition 2"
  })
}

test "a file of commands with no refused line publishes at once" {
  with_draft([], () => {
    new_g_line = "MEASURE G = 6.6755e-11 +- 1e-15 [m^3/(kg s^2)]"
    replies = send("ann", "{new_g_line}\n{newer_neutron}\nPREVIEW\nPUBLISH New G and neutron")
    expect replies.lines()[2] == "LINES 6" and replies.ends_with("\nOK published edition 2")
  })
}

test "PUBLISH warns of the lines that were refused since its last warning" {
  with_draft([], () => {
    _ = send("ann", "MESURE G = 1 +- 1\n{"x".repeat(5_000)}\nDEFINE two = 2")
    expect send("ann", "PUBLISH Two") == unreviewed
    _ = send("ann", "PREVIEW")
    expect send("ann", "PUBLISH Two") == warning_of(2)
    expect send("ann", "REVISE {token_of("ann")}") == has_draft_already
    expect send("ann", "PUBLISH Two") == warning_of(1)
    expect send("ann", "PUBLISH Two") == "OK published edition 2"
  })
}

test "a line that was refused before the draft began doesn't count" {
  with_draft([], () => {
    _ = send("ann", "GET nothing\nDISCARD\nGET nothing\nREVISE {token_of("ann")}")
    _ = send("ann", "DEFINE two = 2\nPREVIEW")
    expect send("ann", "PUBLISH Two") == "OK published edition 2"
  })
}

test "a draft that changes nothing is refused first, and that doesn't use up the warning" {
  with_draft([], () => {
    expect send("ann", "GET nothing\nPREVIEW\nPUBLISH none").ends_with("the draft changes nothing")
    expect send("ann", "DEFINE two = 2\nPREVIEW\nPUBLISH Two").ends_with(warning_of(1))
  })
}

test "the warning comes before a draft is refused as stale, and the draft is kept" {
  with_draft(["DEFINE two = 2"], () => {
    start_draft("bo", ["DEFINE three = 3"])
    _ = send("bo", "GET nothing\nPREVIEW")
    expect send("ann", "PREVIEW\nPUBLISH Two").ends_with("\nOK published edition 2")
    expect send("bo", "PUBLISH Three") == warning_of(1)
    expect send("bo", "PUBLISH Three") == stale
    expect send("bo", "GET three") == "OK 3 +- 0 [1]"
  })
}

test "the warning is given even while the store can't save" {
  with_draft([newer_neutron], () => {
    set_disk_fault(each(:error, :full))
    expect send("ann", "PREVIEW\nPUBLISH first try").contains("\nERR un")
    expect send("ann", "GET nothing\nPUBLISH second try").ends_with(warning_of(1))
    expect send("ann", "PUBLISH third try").starts_with("ERR unsaved ")

    set_disk_fault(:ok)
    wait(1m)
    expect send("ann", "PUBLISH fourth try") == "OK published edition 2"
  })
}

// Some of these are refused, and others only look so, or get no reply.
const other_lines: List<Text> = [
  "",
  "GET c",
  "HISTORY nothing",
  "CHECK c = 1",
  "COMPARE 1 1",
  "DEFINE two = 2",
  "PUBLISH",
  " publish\t",
  "PUBLISH \u{1b}",
  "PUBLISHED it",
]

type ScriptLine = slip(Slip) | other(u8) | preview | publish | start_again
type Script = List<ScriptLine> where it.size <= 12

fn ScriptLine.written(self) -> List<u8> {
  match self {
    :slip(slip) => slip.written()
    :other(pick) => copy other_lines[pick % other_lines.size].bytes
    :preview => concat(["PREVIEW"])
    :publish => concat(["PUBLISH mine"])
    :start_again => concat(["DISCARD\nGET nothing\nREVISE {token_of("ann")}\nDEFINE two = 2"])
  }
}

// This goes by the replies alone, so it doesn't matter why a line was refused.
test "a draft is published only once its curator is warned of each refused line" (script: Script) {
  with_draft([newer_neutron], () => {
    var unwarned = 0, is_previewed = false
    for line in script + [:preview, :publish, :publish] {
      written = line.written()
      reply = write_bytes("ann", concat([written, "\n"]), 10s).bytes().utf8_lossy().trim_end()
      is_publish =
        written.size <= 4_096 and written.lower_ascii().words().first() == "publish".bytes
      if reply.starts_with("ERR ") and not is_publish { unwarned += 1 }
      if reply.ends_with("OK drafted") { is_previewed = false }

      match line {
        :slip(_) | :other(_) => {}
        :preview => is_previewed = true
        :start_again => unwarned = 0
        :publish if not is_previewed => expect reply == unreviewed
        :publish if unwarned > 0 => {
          expect reply == warning_of(unwarned)
          expect revisions("reader") == []
          unwarned = 0
        }
        :publish => {
          expect reply == "OK published edition 2"
          return
        }
      }
    }
  })
}

// ## Two curators against a model

type Curator = ann | bo
type Particle = n | p
type Mass = Int where 2 <= it <= 4
type Number = Int where 2 <= it <= 10  // The model begins at edition 2, which has round numbers.
type Sigmas = Int where 0 <= it <= 2
type Request = use(Number) | revise | measure(Particle, Mass) | preview(Sigmas?) | publish | discard

// Few lists of single requests would get as far as a new edition, so some come in runs.
type Action = request(Request) | start_again(Particle, Mass) | save | save_over(Sigmas)
type Actions = List<(Curator, Action)> where it.size <= 16

// The relative masses of the neutron and the proton, which are all that the requests change.
type Masses = [Int; 2]

data ModelSession {
  edition: Int,
  draft: Masses? = none,
  is_reviewed: Bool = false,
  needs_warning: Bool = false,
}

data Model { editions: Map<Int, Masses>, sessions: List<ModelSession> }

fn Model.latest(self) -> Int { @editions.size + 1 }

// Carries out a request, and returns the first two words of each line of its reply.
fn Model.respond(edit self, curator: Curator, request: Request) -> List<Text> {
  latest = @latest()
  edit session = @sessions[Int(curator)]
  base = @editions[session.edition]
  is_stale = session.edition < latest
  match (request, copy session.draft) {
    (:use(edition), none) => {
      if edition > latest { return ["ERR unknown"] }
      session.edition = edition
      ["OK edition"]
    }
    (:revise, none) => {
      if is_stale { return ["ERR stale"] }
      session.draft = base
      ["OK revising"]
    }
    (:measure(particle, mass), some(draft)) => {
      var changed = copy draft
      changed[Int(particle)] = mass
      session = ModelSession { ..session, draft: changed, is_reviewed: false }
      ["OK drafted"]
    }
    (:preview(over), some(draft)) => {
      moved = Particle.all.filter(particle => draft[Int(particle)] != base[Int(particle)])

      // Each mass has an uncertainty of 1, so its shift is its sigma figure.
      shown = moved.filter(particle => {
        (draft[Int(particle)] - base[Int(particle)]).abs() > (over else 0)
      })

      if shown == moved { session.is_reviewed = true }
      lines =
        moved.map(particle => "edited Ar_{particle}") + shown.map(particle => "moved m_{particle}")
      ["LINES {lines.size}"] + lines
    }
    (:publish, some(draft)) => {
      if not session.is_reviewed or draft == base { return ["ERR state"] }
      if replace(edit session.needs_warning, false) { return ["ERR state"] }
      if is_stale { return ["ERR stale"] }
      session = ModelSession { edition: latest + 1 }
      @editions[latest + 1] = draft
      ["OK published"]
    }
    (:discard, some(_)) => {
      session = ModelSession { edition: session.edition }
      ["OK discarded"]
    }
    (:use(_) | :revise, some(_)) => {
      session.needs_warning = true
      ["ERR state"]
    }
    else => ["ERR state"]
  }
}

fn Request.written(self, curator: Curator) -> Text {
  match self {
    :use(edition) => "USE {edition} SI"
    :revise => "REVISE {token_of(curator.name)}"
    :measure(particle, mass) => "MEASURE Ar_{particle} = {mass} +- 1"
    :preview(none) => "PREVIEW"
    :preview(some(sigmas)) => "PREVIEW OVER {sigmas}"
    :publish => "PUBLISH mine"
    :discard => "DISCARD"
  }
}

// This asks for the derived masses, so it also shows that they moved with the measurements.
fn expect_masses(connection: Str, masses: Masses) {
  expect send(connection, "GET m_n IN m_u\nGET m_p IN m_u")
    == "OK {masses[0]} +- 1 m_u\nOK {masses[1]} +- 1 m_u"
}

test "two curators see what a model says, and every edition is kept" (actions: Actions) {
  with_server(() => {
    _ = publish(["MEASURE Ar_n = 2 +- 1", "MEASURE Ar_p = 2 +- 1"])
    expect send("bo", "USE latest SI") == "OK edition 2 SI"
    var model = Model {
      editions: Map.of_pairs([(2, [2, 2])]),
      sessions: List.filled(2, ModelSession { edition: 2 }),
    }

    for (curator, action) in actions {
      requests: List<Request> = match action {
        :request(request) => [request]
        :start_again(particle, mass) => [
          :discard,
          :use(model.latest()),
          :revise,
          :measure(particle, mass),
        ]
        :save => [:preview(none), :publish]
        :save_over(sigmas) => [:preview(sigmas), :publish]
      }

      for request in requests {
        reply = send(curator.name, request.written(curator))
        expect outline(reply) == model.respond(curator, request)
      }

      for i, session in model.sessions {
        expect_masses(Curator.all[i].name, session.draft else model.editions[session.edition])
      }
    }

    power_loss()
    start([])
    expect send("after", "USE latest SI") == "OK edition {model.latest()} SI"
    for number, masses in model.editions {
      expect send("after", "USE {number} SI") == "OK edition {number} SI"
      expect_masses("after", masses)
    }
  })
}
