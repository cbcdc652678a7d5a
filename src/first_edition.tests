import ./notation

// The values are CODATA's, to fewer digits. Its uncertainties for mu_0, m_e, m_p and a_0 are a few
// percent larger than these, since it derives them before it rounds alpha's to two digits.
test "derived values agree with CODATA's" {
  (name, digits, value, uncertainty) = each(
    ("hbar", 10, "1.054571818e-34", "0"),
    ("R", 10, "8.314462618", "0"),
    ("sigma", 10, "5.670374419e-8", "0"),
    ("mu_0", 11, "1.2566370613e-6", "1.9e-16"),
    ("m_e", 10, "9.109383714e-31", "2.7e-40"),
    ("m_p", 10, "1.672621926e-27", "5.1e-37"),
    ("a_0", 11, "5.2917721054e-11", "8e-21"),
    ("E_h", 13, "4.359744722206e-18", "4.8e-30"),
    ("l_P", 7, "1.616255e-35", "1.8e-40"),
    ("m_P", 7, "2.176434e-8", "2.4e-13"),
  )
  found = build().constant(name).quantity
  expect notation.format(found.value, digits) == value
  expect notation.format(found.uncertainty(), 2) == uncertainty
}

test "alpha cancels out of the Hartree energy" {
  expect build().constant("E_h").quantity.sources.keys() == ["R_inf"]
}
