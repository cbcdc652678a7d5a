import ./first_edition

fn ask(line: Str, system: System = :si) -> Text {
  :query(query) = protocol.parse(line) else panic("that isn't a query")
  answer(first_edition.build(), system, query).encode().trim_end()
}

expect ask("GET c") == "OK 299792458 +- 0 [m s^-1]"
expect ask("GET G") == "OK 6.6743e-11 +- 1.5e-15 [kg^-1 m^3 s^-2]"
expect ask("GET G", :cgs) == "OK 6.6743e-8 +- 1.5e-12 [g^-1 cm^3 s^-2]"
expect ask("GET g_n", :fps) == "OK 32.174048556430446194 +- 0 [ft s^-2]"
expect ask("GET c", :astro) == "OK 173.14463267424032928 +- 0 [au d^-1]"
expect ask("GET c IN [km/h]", :cgs) == "OK 1079252848.8 +- 0 [km/h]"
expect ask("GET c IN [kg]") fails :mismatch(_, _)
expect ask("GET c + G") fails :mismatch(_, _)
expect ask("GET c IN 0 * c") fails :division_by_zero

test "shared sources cancel exactly" {
  expect ask("GET G - G") == "OK 0 +- 0 [kg^-1 m^3 s^-2]"
  expect ask("GET e^2 / (4 * pi * epsilon_0 * hbar * c) - alpha") == "OK 0 +- 0 [1]"
  expect ask("GET m_p IN m_u") == "OK 1.0072764665789 +- 8.3e-12 m_u"
}

expect ask("SHOW hbar") == "OK DEFINE hbar = h / (2 * pi) # reduced Planck constant"
expect ask("SHOW HBAR") fails :unknown_constant("HBAR")
expect ask("LIST").starts_with("LINES 29\nAr_e 5.485799090441e-4 +- 9.7e-15 [1]\nAr_n ")

test "an uncertainty is traced to the original measurements, largest first" {
  expect ask("SOURCES m_e * c^2 IN [MeV]").lines()
    == ["LINES 2", "alpha -1.54056e-10 [MeV] 100%", "R_inf 5.58788e-13 [MeV] 0.00132%"]
  expect ask("SOURCES m_n / m_u - m_p / m_u").lines()
    == ["LINES 2", "Ar_n 4e-10 [1] 100%", "Ar_p -8.3e-12 [1] 0.043%"]
  expect ask("SOURCES hbar") == "LINES 0"
}

expect ask("SOURCES l_P * m_P") == "LINES 0"  // G cancels, though each root is rounded.
