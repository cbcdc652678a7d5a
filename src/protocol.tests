expect parse("USE 12 cgs") == :use(12, :cgs)
expect parse(" use\tLatest  SI ") == :use(none, :si)
expect parse("GET 1 [ft] in [in]") is :query(:get(asked)) and asked.target?.written == "[in]"
expect parse("compare Latest 2") == :compare(none, 2)

expect parse("USE 1") fails :syntax("write USE number|latest system")
expect parse("USE -1 SI") fails :syntax("write USE number|latest system")
expect parse("USE 1 mks") fails :unknown_system("mks")
expect parse("LIST all") fails :syntax("write LIST")
expect parse("SHOW") fails :syntax("write SHOW name")
expect parse("GET c INCH") fails :syntax("expected the end of the line at \"INCH\"")
expect parse("GET \u{1b}[2J") fails :syntax("a line has to be UTF-8, with no control characters")
expect parse("FETCH c") fails :unknown_command

test "COMPARE takes two editions" {
  expect parse("COMPARE {each("", "1", "1 2 3", "1 -2", "first 2", "1.0 2")}") fails :syntax(
    "write COMPARE from to"
  )
}

test "CHECK takes just one number and its units" {
  for after in [
    "", "=", "= -", "= +3", "= --3", "= 3 * 1e8", "= 3 +- 1", "= 3 4", "= (3)", "= pi", "= c",
    "= [m/s]", "= 3 m/s", "= 3 [m] [s]", "= 3 [m] / [s]", "= 3 [m]^2", "= 3 [m", "= 3 IN [m/s]",
    "= 3 # note", "= 3 = 3", "== 3", "IN [m/s] = 3",
  ] {
    expect parse("CHECK c {after}") fails :syntax(_)
  }
}

// Each of these can be read, but is refused for what it says.
table Piece  | harmless: Str | faulty: Text {
  large      | "1e5"         | "1e5000"
  small      | "1e-5"        | "1e-10000"
  huge       | "1e9"         | "1e99999999999999999999"
  long       | "11"          | "1".repeat(1_100)
  amount     | "1 [Qm]"      | "1e1000 [Qm]"
  power      | "c^10"        | "c^100"
  huge_power | "c^(-9)"      | "c^(-99999999999999999999)"
  unit_power | "[m^10]"      | "[m^100]"
  unit_size  | "[Qm^9]"      | "[Qm^99]"
  product    | "[m^9 m]"     | "[m^99 m]"
  quotient   | "[m^-9/m]"    | "[m^-99/m]"
  unit       | "[m]"         | "[furlong]"
}

const joints: List<Text> = [" + ", " * ", " = ", " = -", " ", " x ", " ^ ", " ( ", " ) ", " +- "]

type Pieces = List<(u8, Piece)> where it.size <= 3

fn is_malformed(line: Str) -> Bool {
  _ = parse(line) catch reason { return reason is :syntax(_) }
  false
}

test "whether a CHECK is malformed doesn't depend on what its numbers and units are" (
  first: Piece,
  rest: Pieces,
  has_number: Bool,
) {
  var harmless = "CHECK {first.harmless}", faulty = "CHECK {first.faulty}"
  for (pick, piece) in rest {
    harmless.add(joints[pick % joints.size] + piece.harmless)
    faulty.add(joints[pick % joints.size] + piece.faulty)
  }

  ending = if has_number { " = 1" } else { "" }
  expect is_malformed(faulty + ending) == is_malformed(harmless + ending)
  expect parse(faulty + ending) fails _
}

test "PREVIEW takes nothing, or OVER and one number with no sign or units" {
  expect parse("PREVIEW") == :preview(none)
  expect parse("preview\tOver  0") == :preview(Ratio.whole(0))
  expect parse("PREVIEW OVER {each("3", "3.", "03.0", ".3E+1", "30e-1")}")
    == :preview(Ratio.whole(3))
  expect parse(
    "PREVIEW OVER {each("1e5000", "1e-5000", "1e99999999999999999999")}"
  ) fails :out_of_range

  for after in [
    "OVER", "3", "OVER3", "OVER.3", "UNDER 3", "OVER -1", "OVER +1", "OVER -0", "OVER .", "OVER 1e",
    "OVER pi", "OVER (1)", "OVER 1/2", "OVER 1 2", "OVER 1[m]", "OVER 3 sigma", "OVER 3 # note",
    "OVER 1 OVER 2", "OVER -1e5000", "OVER 1e5000 [m]", "OVER 1e99999/2",
  ] {
    expect parse("PREVIEW {after}") fails :syntax("write PREVIEW [OVER n]")
  }
}

test "any line is parsed or refused" (command: Command, rest: List<u8>) {
  _ = parse(concat([command.name, " ", rest])) catch _ { return }
}
