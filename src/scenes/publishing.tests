// Publishing a draft, and keeping the editions through crashes and disk faults.
import tasks
import server/scenarios { kill, power_loss, set_disk_fault, start, wait, write_bytes }
import ../main {
  measure_new_g, new_g, no_draft, old_g, review_new_g, revisions, send, stale, start_draft,
  token_of, unreviewed, with_draft, with_server,
}

with scenarios

test "a session keeps its edition when someone else publishes" {
  with_server(() => {
    expect send("reader", "USE latest SI") == "OK edition 1 SI"
    before = send("reader", "LIST")
    review_new_g("ann")
    expect send("ann", "PUBLISH New G") == "OK published edition 2"

    expect send("reader", "LIST") == before
    expect send("ann", "GET G") == new_g
    expect send("reader", "USE latest SI\nGET G") == "OK edition 2 SI\n{new_g}"
    expect send("reader", "USE 1 SI\nLIST") == "OK edition 1 SI\n{before}"
    expect send("reader", "EDITIONS").ends_with("Z ann: New G")
  })
}

test "a draft can't be published until its last change has been previewed" {
  with_draft([measure_new_g], () => {
    expect send("ann", "PUBLISH early") == unreviewed
    _ = send("ann", "PREVIEW\nDEFINE two = 2")
    expect send("ann", "PUBLISH early") == unreviewed
    expect send("ann", "PREVIEW\nPUBLISH ready").ends_with("\nOK published edition 2")

    _ = send("ann", "REVISE {token_of("ann")}")
    expect send("ann", "PREVIEW\nPUBLISH again") == "LINES 0\nERR state the draft changes nothing"
  })
}

test "a preview goes out before the edition is saved, even if PUBLISH came right behind it" {
  with_draft([measure_new_g], () => {
    set_disk_fault(:slow(3s))
    while_saving = write_bytes("ann", "PREVIEW\nPUBLISH New G\n", 1s).bytes().utf8_lossy()
    expect while_saving.starts_with("LINES 4\n") and while_saving.lines().size == 5
    expect send("ann", "") == "OK published edition 2"
  })
}

test "when two curators publish at once, one is told to start again" {
  with_server(() => {
    for curator in ["ann", "bo"] { review_new_g(curator) }
    replies = simulate(only: [], () => tasks.map(["ann", "bo"], name => send(name, "PUBLISH mine")))
    expect replies.sorted() == [stale, "OK published edition 2"]
    expect send("late", "USE 1 SI\nREVISE {token_of("bo")}") == "OK edition 1 SI\n{stale}"
  })
}

// ## Saving

test "a new store gets one edition, and keeps it through a power failure" {
  with_server(() => {
    editions = send("before", "EDITIONS")
    expect editions.starts_with("LINES 1\n1 ")

    power_loss()
    wait(1m)
    start([])
    expect send("after", "EDITIONS") == editions
  })
}

test "editions survive a power failure, and can be revised again" {
  with_server(() => {
    review_new_g("ann")
    expect send("ann", "PUBLISH New G") == "OK published edition 2"
    before = send("ann", "LIST")

    power_loss()
    start([])
    expect send("after", "USE 1 SI\nGET G") == "OK edition 1 SI\n{old_g}"
    expect send("after", "USE latest SI\nLIST") == "OK edition 2 SI\n{before}"
    start_draft("bo", ["MEASURE G = 6.6743e-11 +- 1.5e-15 [m^3/kg/s^2]"], edition: 2)
    expect send("bo", "LIST") == send("first", "USE 1 SI\nLIST").trim_prefix("OK edition 1 SI\n")
  })
}

test "a draft that can't be saved is kept, and nobody else sees it" {
  with_server(() => {
    review_new_g("ann")
    set_disk_fault(:full)
    expect send("ann", "PUBLISH New G")
      == "ERR unsaved the server couldn't save the edition, but your draft is kept"
    expect send("reader", "USE latest SI") == "OK edition 1 SI"

    set_disk_fault(:ok)
    expect send("ann", "PUBLISH New G") == "OK published edition 2"
  })
}

test "whatever fails, an edition is published whole or not at all, and a confirmed one is kept" {
  with_server(() => {
    review_new_g("ann")
    draft = send("ann", "LIST")
    reply = simulate(() => send("ann", "PUBLISH New G"))

    if send("reader", "USE latest SI") == "OK edition 2 SI" {
      expect send("reader", "LIST") == draft
      expect not reply.starts_with("ERR unsaved")
    } else {
      expect send("reader", "GET G") == old_g
      expect not reply.starts_with("OK")
    }
  })
}

// ## Sending PUBLISH again

const unconfirmed = "ERR unconfirmed the edition may have been saved, so look at EDITIONS"

test "PUBLISH can be sent again after it's unconfirmed, and saves one edition" {
  with_server(() => {
    review_new_g("ann")
    set_disk_fault(:error)
    expect send("ann", "PUBLISH first try") == unconfirmed
    expect send("ann", "PUBLISH second try").starts_with("ERR unsaved ")
    expect send("reader", "USE latest SI") == "OK edition 1 SI"

    set_disk_fault(:ok)
    wait(1m)
    expect send("ann", "PUBLISH third try") == "OK published edition 2"
    expect send("ann", "PUBLISH fourth try") == no_draft

    power_loss()
    start([])
    expect revisions("after") == ["ann: third try"]
  })
}

test "an unconfirmed draft can't go on top of an edition that was published since" {
  with_server(() => {
    for curator in ["ann", "bo"] { review_new_g(curator) }
    set_disk_fault(:error)
    expect send("ann", "PUBLISH mine") == unconfirmed

    set_disk_fault(:ok)
    wait(1m)
    expect send("bo", "PUBLISH mine") == "OK published edition 2"
    expect send("ann", "PUBLISH mine") == stale

    kill()
    start([])
    expect revisions("after") == ["bo: mine"]
  })
}

test "whatever fails, sending PUBLISH again never saves it twice" {
  with_server(() => {
    review_new_g("ann")
    first = simulate(() => [send("ann", "PUBLISH New G"), send("ann", "PUBLISH New G")])
    wait(1m)
    replies = first[..] + [send("ann", "PUBLISH New G")]
    saved = revisions("reader")
    expect saved == [] or saved == ["ann: New G"]
    expect replies.count(reply => reply.starts_with("OK")) <= saved.size

    // An edition that anyone has seen is never lost.
    power_loss()
    start([])
    expect revisions("after") == saved
  })
}
