fn read(text: Str) -> Ratio {
  read_text(text, (input, reading) => {
    number = read_number(edit input, edit reading)
    expect input.is_at_end()
    number
  })
}

test "a number is written as it's read" {
  text = each("0", "1", "1000", "299792458", "1.5", "0.001", "1e-4", "6.6743e-11", "6.02214076e23")
  expect format(read(text), 20) == text
}

expect format(read(".50E+1"), 20) == "5"
expect format(read("007."), 20) == "7"
expect format(read("0.0e-50"), 20) == "0"
expect format(read("0.025").negated(), 20) == "-0.025"
expect format(read("123456"), 2) == "120000"
expect format(read("9.996e-20"), 3) == "1e-19"
expect read("0.1").plus(read("0.2")) == read("0.3")

expect read(".") fails :syntax("expected a number at the end")
expect read("2eV") fails :syntax("expected a whole number at \"V\"")

test "a huge exponent is refused" {
  exponent = each("1003", "-1003", "999999999999", "-9223372036854775808", "99999999999999999999")
  expect read("1e{exponent}") fails :out_of_range
}

test "any number that fits in 20 digits reads back the same" (written: u32, exponent: i8) {
  number = read("{written}e{exponent}")
  expect read(format(number, 20)) == number
}
