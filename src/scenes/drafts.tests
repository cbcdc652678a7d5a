// Changing a draft, and previewing it.
import server/scenarios
import ../main {
  has_draft_already, measure_new_g, new_g, newer_neutron, no_draft, old_g, older_alpha, outline,
  send, token_of, unreviewed, warning_of, with_draft,
}

with scenarios

test "only its curator sees a draft, and DISCARD drops it" {
  with_draft([measure_new_g], () => {
    expect send("ann", "REMOVE t_P") == "OK drafted"
    expect send("ann", "GET G") == new_g
    expect send("reader", "USE latest SI\nGET G") == "OK edition 1 SI\n{old_g}"

    expect send("ann", "USE 1 CGS") == has_draft_already
    expect send("ann", "REVISE {token_of("ann")}") == has_draft_already
    expect send("ann", "DISCARD") == "OK discarded"
    expect send("ann", "GET G") == old_g
  })
}

test "a preview lists the measurement, and the values that move with it" {
  with_draft([measure_new_g], () => {
    expect outline(send("ann", "PREVIEW"))
      == ["LINES 4", "edited G", "moved l_P", "moved m_P", "moved t_P"]
  })
}

test "a refused change leaves the draft as it was" {
  with_draft([measure_new_g], () => {
    before = send("ann", "LIST")
    expect send("ann", "DEFINE G = t_P^2 * c^5 / hbar")
      == "ERR cycle a constant can't depend on itself: G -> t_P -> l_P -> G"
    expect send("ann", "MEASURE G = -1 +- 1 [m^3/kg/s^2]")
      == "ERR dependent l_P couldn't be worked out: a negative number has no square root"
    expect send("ann", "MEASURE G = 1 +- 1 [m]")
      == "ERR dimension G is in [kg^-1 m^3 s^-2], not [m]"
    expect send("ann", "REMOVE G") == "ERR dependent l_P depends on G"
    expect send("ann", "LIST") == before
  })
}

// ## Previewing only the large moves

test "PREVIEW OVER leaves out a small move" {
  with_draft([newer_neutron], () => {
    expect send("ann", "PREVIEW OVER 1").lines() == [
      "LINES 1",
      "edited Ar_n 1.00866491606 +- 4e-10 [1] -> 1.0086649165 +- 3e-10 [1] (up, 4.36e-10 relative, 1.1 sigma); {newer_neutron}",
    ]

    expect outline(send("ann", "preview over 0.5")) == ["LINES 2", "edited Ar_n", "moved m_n"]
  })
}

test "PREVIEW OVER gives PREVIEW's lines, without the moves of that many sigmas or less" {
  with_draft([older_alpha], () => {
    whole = send("ann", "PREVIEW")
    expect whole.starts_with("LINES 10\n") and send("ann", "PREVIEW OVER 0") == whole

    without_neutron = whole.lines()[1..].filter(line => not line.starts_with("moved m_n "))
    expect send("ann", "PREVIEW OVER 3") == "LINES 9\n{without_neutron.join("\n")}"

    larger = without_neutron.filter(line => {
      not line.starts_with("moved m_p ") and not line.starts_with("moved m_u ")
    })

    expect send("ann", "PREVIEW OVER 4.54") == "LINES 7\n{larger.join("\n")}"
    expect outline(send("ann", "PREVIEW OVER 4.55")) == ["LINES 1", "edited alpha"]
  })
}

test "PREVIEW OVER leaves out a new uncertainty, so that isn't published unseen" {
  with_draft(["MEASURE G = 6.6743e-11 +- 1e-15 [m^3/(kg s^2)]"], () => {
    expect outline(send("ann", "PREVIEW OVER 0")) == ["LINES 1", "edited G"]
    expect send("ann", "PUBLISH A finer G") == unreviewed
  })
}

test "PREVIEW OVER lists an exact constant's move, and all that's added, removed or edited" {
  with_draft(["DEFINE N_A = 6.02214077e23 [1/mol]", "REMOVE g_n", "DEFINE two = 2"], () => {
    expect outline(send("ann", "PREVIEW OVER 1e6"))
      == ["LINES 5", "moved F", "edited N_A", "moved R", "removed g_n", "added two"]
  })
}

test "a PREVIEW OVER that leaves nothing out is enough to publish" {
  with_draft(["MEASURE G = 6.6755e-11 +- 1e-15 [m^3/(kg s^2)]"], () => {
    shown = send("ann", "PREVIEW OVER 5")
    expect outline(shown) == ["LINES 4", "edited G", "moved l_P", "moved m_P", "moved t_P"]
    expect shown.lines()[1..].all(line => line.contains(", 8 sigma)"))
    expect send("ann", "PUBLISH A new G") == "OK published edition 2"
  })
}

test "a PREVIEW OVER that leaves a move out neither gives nor takes a preview" {
  with_draft([newer_neutron], () => {
    expect send("ann", "PREVIEW OVER 1\nPUBLISH early").ends_with("\n{unreviewed}")
    expect send("ann", "PREVIEW\n{older_alpha}\nPREVIEW OVER 9\nPUBLISH early")
      .ends_with("\n{unreviewed}")
    expect send("ann", "PREVIEW\nPREVIEW OVER 9\nPREVIEW OVER -1\nPUBLISH ready")
      .ends_with("\n{warning_of(1)}")
    expect send("ann", "PUBLISH ready") == "OK published edition 2"
  })
}

test "PREVIEW OVER needs a draft and one plain number, and COMPARE doesn't take it" {
  with_draft([], () => {
    expect send("ann", "PREVIEW OVER 1\nPUBLISH empty")
      == "LINES 0\nERR state the draft changes nothing"
    for malformed in [
      "PREVIEW OVER", "PREVIEW 3", "PREVIEW OVER -1", "PREVIEW OVER 1 [m]", "PREVIEW OVER 1/2",
      "COMPARE 1 1 OVER 1",
    ] {
      expect outline(send("ann", malformed)) == ["ERR syntax"]
    }

    expect outline(send("ann", "PREVIEW OVER 1e5000")) == ["ERR math"]
    expect send("ann", "DISCARD\nPREVIEW OVER 1") == "OK discarded\n{no_draft}"
    expect send("ann", "HELP").contains("\nPREVIEW [OVER n] - ")
  })
}
