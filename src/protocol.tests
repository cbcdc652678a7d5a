expect parse("USE 12 cgs") == :use(12, :cgs)
expect parse(" use\tLatest  SI ") == :use(none, :si)
expect parse("GET 1 [ft] in [in]") is :query(:get(asked)) and asked.target?.written == "[in]"
expect parse("compare Latest 2") == :compare(none, 2)

expect parse("USE 1") fails :syntax("write USE number|latest system")
expect parse("USE -1 SI") fails :syntax("write USE number|latest system")
expect parse("USE 1 mks") fails :unknown_system("mks")
expect parse("LIST all") fails :syntax("write LIST")
expect parse("SHOW") fails :syntax("write SHOW name")
expect parse("GET c INCH") fails :syntax("expected the end of the line at \"INCH\"")
expect parse("GET \u{1b}[2J") fails :syntax("a line has to be UTF-8, with no control characters")
expect parse("FETCH c") fails :unknown_command

test "COMPARE takes two editions" {
  expect parse("COMPARE {each("", "1", "1 2 3", "1 -2", "first 2", "1.0 2")}") fails :syntax(
    "write COMPARE from to"
  )
}

test "CHECK takes just one number and its units" {
  for after in [
    "", "=", "= -", "= +3", "= --3", "= 3 * 1e8", "= 3 +- 1", "= 3 4", "= (3)", "= pi", "= c",
    "= [m/s]", "= 3 m/s", "= 3 [m] [s]", "= 3 [m] / [s]", "= 3 [m]^2", "= 3 [m", "= 3 IN [m/s]",
    "= 3 # note", "= 3 = 3", "== 3", "IN [m/s] = 3",
  ] {
    expect parse("CHECK c {after}") fails :syntax(_)
  }
}

test "any line is parsed or refused" (command: Command, rest: List<u8>) {
  _ = parse(concat([command.name, " ", rest])) catch _ { return }
}
