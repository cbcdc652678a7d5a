// CHECK, HISTORY and COMPARE, which ask about every edition.
import tasks
import server/scenarios
import ../main {
  no_edition_chosen, older_alpha, publish, send, start_draft, unreviewed, with_server,
}

with scenarios

// Edition 4 puts alpha back without its note, and gives x another dimension. "ann" and "reader"
// begin with that edition, in SI.
fn with_four_editions(scenario: fn()) {
  with_server(() => {
    _ = publish([older_alpha])
    _ = publish(["MEASURE x = 2.5 +- 0.1 [m]"])
    _ = publish([
      "MEASURE alpha = 7.2973525643e-3 +- 1.1e-12",
      "REMOVE x",
      "MEASURE x = 2.5 +- 0.1 [s]",
    ])

    expect send("reader", "USE 4 SI") == "OK edition 4 SI"
    scenario()
  })
}

// ## COMPARE

test "COMPARE gives the lines that the curator's PREVIEW gave, even of a later edition" {
  with_server(() => {
    _ = send("reader", "USE 1 SI")
    shown = publish([older_alpha])
    expect shown.starts_with("LINES 10\n")
    expect send("reader", each("COMPARE 1 2", "COMPARE 1 latest")) == shown
  })
}

test "COMPARE looks only at the two ends, in either order and in the session's units" {
  with_four_editions(() => {
    alpha = "0.0072973525643 +- 1.1e-12 [1]"
    expect send("reader", "COMPARE 1 latest").lines() == [
      "LINES 2",
      "edited alpha {alpha} -> {alpha} (same value); MEASURE alpha = 7.2973525643e-3 +- 1.1e-12",
      "added x 2.5 +- 0.1 [s]; MEASURE x = 2.5 +- 0.1 [s]",
    ]

    expect send("reader", "COMPARE 4 latest") == "LINES 0"
    expect send("reader", "COMPARE 3 2") == "LINES 1\nremoved x 2.5 +- 0.1 [m]"
    _ = send("reader", "USE 1 CGS")
    expect send("reader", "COMPARE 3 2") == "LINES 1\nremoved x 250 +- 10 [cm]"
  })
}

test "COMPARE needs a USE, and two editions that exist" {
  with_four_editions(() => {
    expect send("new", "COMPARE 1 2\nUSE 1 SI") == "{no_edition_chosen}\nOK edition 1 SI"
    expect send("reader", "COMPARE 1 9") == "ERR unknown there's no edition 9"
    expect send("reader", "COMPARE 0 1") == "ERR unknown there's no edition 0"
    expect send("reader", "COMPARE 9223372036854775807 1").starts_with("ERR unknown ")
    for malformed in ["COMPARE 1", "COMPARE 9223372036854775808 1", "COMPARE +1 1"] {
      expect send("reader", malformed) == "ERR syntax write COMPARE from to"
    }
  })
}

// ## HISTORY

test "HISTORY gives GET's reply in every edition, and leaves the session on its own" {
  with_four_editions(() => {
    _ = send("reader", "USE 1 CGS")
    expect send("reader", "HISTORY m_e * c^2 IN [MeV]").lines() == [
      "LINES 3",
      "1 OK 0.51099895069727148782 +- 1.54057e-10 [MeV]",
      "2-3 OK 0.51099894999701897066 +- 1.54057e-10 [MeV]",
      "4 OK 0.51099895069727148782 +- 1.54057e-10 [MeV]",
    ]

    expect send("reader", "HISTORY x").lines() == [
      "LINES 3",
      "1-2 ERR unknown there's no constant named x",
      "3 OK 250 +- 10 [cm]",
      "4 OK 2.5 +- 0.1 [s]",
    ]

    expect send("reader", "GET x") == "ERR unknown there's no constant named x"
  })
}

test "editions share a line of HISTORY only if the whole reply is the same" {
  with_four_editions(() => {
    expect send("reader", "HISTORY 1 + 1e-30 * alpha - alpha * 1e-30")
      == "LINES 1\n1-4 OK 1 +- 0 [1]"
    expect send("reader", "HISTORY x IN [kg]").lines() == [
      "LINES 3",
      "1-2 ERR unknown there's no constant named x",
      "3 ERR dimension [m] and [kg] are different dimensions",
      "4 ERR dimension [s] and [kg] are different dimensions",
    ]

    // The first moves x by too little to print, and the second changes only its uncertainty.
    _ = publish(["MEASURE x = 2.5000000000000000000000001 +- 0.1 [s]"])
    _ = publish(["MEASURE x = 2.5 +- 0.2 [s]"])
    expect send("reader", "HISTORY x").ends_with("\n4-5 OK 2.5 +- 0.1 [s]\n6 OK 2.5 +- 0.2 [s]")
  })
}

test "HISTORY needs a USE, and a formula that GET could read" {
  with_server(() => {
    expect send("new", "HISTORY c\nUSE 1 SI") == "{no_edition_chosen}\nOK edition 1 SI"
    expect send("new", "HISTORY c +").starts_with("ERR syntax ")
    for unreadable in ["c +", "c IN", "c = 3", "1 [furlong]", "c^100", "1e5000"] {
      expect send("new", "HISTORY {unreadable}") == send("new", "GET {unreadable}")
    }
  })
}

// ## CHECK

fn check(request: Str) -> Text { send("reader", "CHECK {request}") }

test "CHECK traces numbers from programs to their editions" {
  with_four_editions(() => {
    expect check("m_p = 1.67262193e-27 [kg]")
      == "OK matches (up, 2.41e-9 relative, 7.97 sigma); editions 1,4"
    expect check("m_e = 9.1093837015e-31 [kg]")
      == "OK differs (down, 1.37e-9 relative, 4.55 sigma); editions 2-3"
    expect check("m_e = 9.10938356e-31 [kg]")
      == "OK differs (down, 1.69e-8 relative, 56.1 sigma); editions none"
    expect check("m_p * c^2 = 938.272 [MeV]")
      == "OK matches (down, 9.53e-8 relative, 316 sigma); editions 1-4"
  })
}

test "CHECK at the edges of matching" {
  with_four_editions(() => {
    expect check("hbar = 1.054571817e-34") == "OK matches (down, 6.13e-10 relative); editions 1-4"
    expect check("hbar = 1.0545718176461565e-34")
      == "OK matches (up, 1.03e-16 relative); editions 1-4"
    expect check("c = 3e8") == "OK matches (up, 6.92e-4 relative); editions 1-4"
    expect check("c = 300000000") == "OK differs (up, 6.92e-4 relative); editions none"
    expect check("-e = -1.602e-19") == "OK matches (up, 1.1e-4 relative); editions 1-4"
    expect check("G = 0") == "OK differs (down, 1 relative, 44500 sigma); editions none"
    expect check("sqrt(2)^2 = 2") == "OK matches (same value); editions 1-4"
    expect check("sqrt(2)^2 = 1.999") == "OK differs (down, 5e-4 relative); editions none"
  })
}

test "a number of one digit can match from far off" {
  with_server(() => {
    expect send("reader", "USE 1 SI") == "OK edition 1 SI"
    expect check("c = 2e8") == "OK matches (down, 0.333 relative); editions 1"
  })
}

test "CHECK gives the move from the full value, however small or large it is" {
  with_four_editions(() => {
    expect check("1 + 1e-70 = 1") == "OK matches (down, 1e-70 relative); editions 1-4"
    expect check("1 / 3 = 0.{"3".repeat(700)}") == "OK matches (same value); editions 1-4"
    expect check("G - G = 0") == "OK matches (same value); editions 1-4"
    expect check("G - G = 1e-30") == "OK differs (up); editions none"

    // Neither this difference, nor the second number in SI, could be a quantity.
    expect check("1e-1000 = 1.00001e-1000") == "OK differs (up, 1e-5 relative); editions none"
    expect check("1 [m] = 1e1000 [Qm]") == "OK differs (up, 1e1030 relative); editions none"
  })
}

test "a number without units is in the session's, and has the dimension that it has there" {
  with_four_editions(() => {
    expect check("x = 2.5") == "OK matches (same value); editions 4"
    expect check("x = 3") == "OK matches (up, 0.2 relative, 5 sigma); editions 4"
    expect send("reader", "USE 3 CGS") == "OK edition 3 CGS"
    expect check("x = 250") == "OK matches (same value); editions 3"
    expect check("x = 2.5 [m]") == "OK matches (same value); editions 3"
    expect check("G = 6.674e-8") == "OK matches (down, 4.49e-5 relative, 2 sigma); editions 1-4"
    expect check("G = 6.675e-8") == "OK differs (up, 1.05e-4 relative, 4.67 sigma); editions none"
  })
}

test "CHECK is refused as GET would be, and needs a USE" {
  with_four_editions(() => {
    expect send("new", "CHECK c = 3e8\nUSE 1 SI") == "{no_edition_chosen}\nOK edition 1 SI"
    expect check("G = 1 [kg]") == "ERR dimension [kg^-1 m^3 s^-2] and [kg] are different dimensions"
    expect check("nothing = 1") == "ERR unknown there's no constant named nothing"
    expect check("c = 1e5000").starts_with("ERR math ")
    for malformed in ["c = 3 * 1e8", "G = 6.6743e-11 +- 1.5e-15", "c"] {
      expect check(malformed).starts_with("ERR syntax ")
    }

    // Another edition could answer the first of these.
    for (asked, units) in [
      ("x", "[m]"),
      ("1 / (x - x)", "[Hz]"),
      ("c", "[knot]"),
      ("1e1000 [m]", "[qm]"),
    ] {
      expect check("{asked} = 1 {units}") == send("reader", "GET {asked} IN {units}")
    }
  })
}

test "CHECK reports how its line is written ahead of a number's size" {
  with_four_editions(() => {
    for malformed in ["c = 1e10000 x", "c = 1e-10000 x", "1e5000 = x", "1e5000 + = 1"] {
      expect check(malformed).starts_with("ERR syntax ")
    }

    for too_large in ["c = 1e10000", "1e5000 = 1"] {
      expect check(too_large).starts_with("ERR math ")
    }
  })
}

// ## All three

test "only CHECK's verdict reads a draft, and asking neither gives nor takes a preview" {
  with_four_editions(() => {
    start_draft("ann", ["MEASURE x = 2.7 +- 0.1 [s]"], edition: 4)
    expect send("ann", "CHECK x = 2.7") == "OK matches (same value); editions none"
    expect send("ann", "HISTORY x").ends_with("\n4 OK 2.5 +- 0.1 [s]")
    expect send("ann", "COMPARE 4 latest") == "LINES 0"
    expect check("x = 2.7") == "OK differs (up, 0.08 relative, 2 sigma); editions none"

    _ = send("ann", "COMPARE 3 4")
    expect send("ann", "PUBLISH t") == unreviewed
    _ = send("ann", "PREVIEW\nCHECK x = 2.7\nHISTORY x\nCOMPARE 3 4")
    expect send("ann", "PUBLISH t") == "OK published edition 5"
    expect check("x = 2.7") == "OK differs (up, 0.08 relative, 2 sigma); editions 5"
  })
}

test "HELP lists the commands that ask about editions" {
  with_server(() => {
    usages = send("ann", "HELP").lines().map(line => line.cut_text(" - ").0)
    for usage in [
      "CHECK formula = number [units]",
      "HISTORY formula [IN formula]",
      "COMPARE from to",
    ] {
      expect usages.has(usage)
    }
  })
}

test "callers who ask while an edition is published see all of it or none, and no draft" {
  with_four_editions(() => {
    start_draft("bo", ["MEASURE x = 9 +- 1 [s]"], edition: 4)
    start_draft("ann", ["MEASURE x = 2.7 +- 0.1 [s]"], edition: 4)
    _ = send("ann", "PREVIEW")
    questions = ["CHECK x = 2.7", "HISTORY x", "COMPARE 4 latest"]
    for question in questions { _ = send(question, "USE 4 SI") }
    before = questions.map(question => send(question, question))

    callers = questions.map(question => (question, question)) + [("ann", "PUBLISH mine")]
    during = simulate(only: [], () => tasks.map(callers, ((name, request)) => send(name, request)))
    expect during.last() == "OK published edition 5"

    for i, question in questions {
      after = send(question, question)
      expect after != before[i] and (during[i] == before[i] or during[i] == after)
      expect not after.contains("9 +- 1")
      expect send(question, "GET x") == "OK 2.5 +- 0.1 [s]"
    }
  })
}

// ## Against using each edition

type Amount = Int where 1 <= it <= 3
type Version = absent | length(Amount) | time(Amount)
type Versions = List<Version> where it.size <= 6

// Returns the changes that turn a draft into the edition with this version of x and this number.
fn changes_between(was: Version, now: Version, number: Int) -> List<Text> {
  var changes: List<Text> = if was is :absent { [] } else { ["REMOVE y", "REMOVE x"] }
  match now {
    :absent => {}
    :length(size) => changes.push("MEASURE x = {size} +- 0.1 [m]")
    :time(size) => changes.push("MEASURE x = {size} +- 0.1 [s]")
  }

  if now is not :absent { changes.push("DEFINE y = 2 * x") }
  changes + ["DEFINE number = {number}"]
}

// Publishes an edition for each version of x, from edition 2 on, and then runs the scenario.
fn with_versions(versions: [Version], scenario: fn()) {
  with_server(() => {
    for at, version in versions {
      _ = publish(changes_between(versions.get(at - 1) else :absent, version, at + 2))
    }

    scenario()
  })
}

// Returns the numbers that a text such as "3" or "3-4" stands for.
fn spelled_out(editions: Str) -> List<Int> {
  ends = editions.split('-').map(end => end.to_int() else panic("that isn't a number"))
  expect ends.size == 1 or (ends.size == 2 and ends[0] < ends[1])
  List.filled_by(ends[ends.size - 1] - ends[0] + 1, offset => ends[0] + offset)
}

// Returns the reply that each edition gives to a caller who uses it.
fn reply_in_each(count: Size, system: Str, request: Str) -> List<Text> {
  List.filled_by(count, at => send("by hand", "USE {at + 1} {system}\n{request}").lines()[1])
}

test "HISTORY says what GET does in each edition" (versions: Versions) {
  with_versions(versions, () => {
    _ = send("reader", "USE 1 CGS")
    for asked in ["y", "1 / (x - 2 [m])", "x IN y"] {
      var replies = List<Text>()
      for line in send("reader", "HISTORY {asked}").lines()[1..] {
        (editions, some(reply)) = line.cut(' ') else panic("the line has no reply")
        expect replies.last() != reply
        for number in spelled_out(editions) {
          replies.push(reply)
          expect number == replies.size
        }
      }

      expect replies == reply_in_each(versions.size + 1, "CGS", "GET {asked}")
    }
  })
}

test "CHECK lists the editions in which it would say that the number matches" (versions: Versions) {
  with_versions(versions + [:length(1)], () => {
    _ = send("reader", "USE latest CGS")
    for asked in ["y = 4e2", "1 [m^2] / (x - 2 [m]) = 100"] {
      listed = check(asked).cut_text("; editions ").1 else panic("it was refused")
      found = if listed == "none" { [] } else { listed.split(',').list().flat_map(spelled_out) }

      verdicts = reply_in_each(versions.size + 2, "SI", "CHECK {asked} [cm]")
      numbers = List.filled_by(verdicts.size, at => at + 1)
      expect found == numbers.filter(number => verdicts[number - 1].starts_with("OK matches "))
    }
  })
}

test "COMPARE says what PREVIEW does of a draft that goes back to an edition" (versions: Versions) {
  with_versions(versions, () => {
    for at, version in versions {
      changes = changes_between(versions[versions.size - 1], version, at + 2)
      start_draft("bo", changes, edition: versions.size + 1, system: "FPS")
      expect send("bo", "COMPARE latest {at + 2}") == send("bo", "PREVIEW")
      expect send("bo", "DISCARD") == "OK discarded"
    }
  })
}
