import ./first_edition

fn ask(line: Str, system: System = :si) -> Text {
  :query(query) = protocol.parse(line) else panic("that isn't a query")
  answer(first_edition.build(), system, query).encode().trim_end()
}

expect ask("GET c") == "OK 299792458 +- 0 [m s^-1]"
expect ask("GET G") == "OK 6.6743e-11 +- 1.5e-15 [kg^-1 m^3 s^-2]"
expect ask("GET G", :cgs) == "OK 6.6743e-8 +- 1.5e-12 [g^-1 cm^3 s^-2]"
expect ask("GET g_n", :fps) == "OK 32.174048556430446194 +- 0 [ft s^-2]"
expect ask("GET c", :astro) == "OK 173.14463267424032928 +- 0 [au d^-1]"
expect ask("GET c IN [km/h]", :cgs) == "OK 1079252848.8 +- 0 [km/h]"
expect ask("GET c IN [kg]") fails :mismatch(_, _)
expect ask("GET c + G") fails :mismatch(_, _)
expect ask("GET c IN 0 * c") fails :division_by_zero

test "shared sources cancel exactly" {
  expect ask("GET G - G") == "OK 0 +- 0 [kg^-1 m^3 s^-2]"
  expect ask("GET e^2 / (4 * pi * epsilon_0 * hbar * c) - alpha") == "OK 0 +- 0 [1]"
  expect ask("GET m_p IN m_u") == "OK 1.0072764665789 +- 8.3e-12 m_u"
}

expect ask("SHOW hbar") == "OK DEFINE hbar = h / (2 * pi) # reduced Planck constant"
expect ask("SHOW HBAR") fails :unknown_constant("HBAR")
expect ask("LIST").starts_with("LINES 29\nAr_e 5.485799090441e-4 +- 9.7e-15 [1]\nAr_n ")

test "an uncertainty is traced to the original measurements, largest first" {
  expect ask("SOURCES m_e * c^2 IN [MeV]").lines()
    == ["LINES 2", "alpha -1.54056e-10 [MeV] 100%", "R_inf 5.58788e-13 [MeV] 0.00132%"]
  expect ask("SOURCES m_n / m_u - m_p / m_u").lines()
    == ["LINES 2", "Ar_n 4e-10 [1] 100%", "Ar_p -8.3e-12 [1] 0.043%"]
  expect ask("SOURCES hbar") == "LINES 0"
}

expect ask("SOURCES l_P * m_P") == "LINES 0"  // G cancels, though each root is rounded.

test "two formulas for one quantity agree, though a root in them is rounded" {
  expect ask("GET t_P - sqrt(hbar * G / c^5)") == "OK 0 +- 0 [s]"
  expect ask("GET l_P^2 - hbar * G / c^3") == "OK 0 +- 0 [m^2]"
  expect ask("GET l_P * m_P - hbar / c") == "OK 0 +- 0 [kg m]"
  expect ask("GET sqrt(8) - 2 * sqrt(2)") == "OK 0 +- 0 [1]"
  expect ask("GET 1 / (sqrt(2)^2 - 2)") fails :division_by_zero
}

test "a measurement that cancels in a long product isn't blamed" {
  expect ask("GET l_P^6 * m_P^6") == "OK 1.8946663802304697424e-255 +- 0 [kg^6 m^6]"
  expect ask("SOURCES l_P^6 * m_P^6") == "LINES 0"
  expect ask("GET l_P") == "OK 1.6162550244237052865e-35 +- 1.81621e-40 [m]"
}

test "a difference is lost only if it's under 1e-50, and something was rounded" {
  expect ask("GET sqrt(2) + 1e-49 - sqrt(2)") == "OK 1e-49 +- 0 [1]"
  expect ask("GET sqrt(2) + 1e-50 - sqrt(2)") == "OK 0 +- 0 [1]"
  expect ask("GET sqrt(1 + 1e-30) - 1") == "OK 5e-31 +- 0 [1]"
  expect ask("GET 1 + 1e-70 - 1") == "OK 1e-70 +- 0 [1]"
  expect ask("GET sqrt(4) + 1e-70 - 2") == "OK 1e-70 +- 0 [1]"
  expect ask("GET pi + 1e-70 - pi") == "OK 1e-70 +- 0 [1]"
}
