// A line that's refused during a draft costs the curator nothing, but PUBLISH warns of it.
import server/scenarios { set_disk_fault, wait, write_bytes }
import ../main {
  has_draft_already, line_too_long, new_g, newer_neutron, outline, review_new_g, revisions, send,
  stale, start_draft, token_of, unreviewed, warning_of, with_draft, with_server,
}
import ./two_curators { Request }

with scenarios

test "a line that's too long isn't run, and the draft keeps its preview" {
  with_draft(["MEASURE z = 1 +- 1"], () => {
    _ = send("ann", "PREVIEW")
    for size in [4_097, 65_536] {
      expect send("ann", "DISCARD".pad_start(size)) == line_too_long
    }

    expect send("ann", "PUBLISH z") == warning_of(2)
    expect send("ann", "PUBLISH z") == "OK published edition 2"
  })
}

test "a file of commands doesn't publish half of a revision" {
  with_draft([], () => {
    new_g_line = "MEASURE G = 6.6755e-11 +- 1e-15 [m^3/kg s^2]"
    expect outline(send("ann", "{new_g_line}\n{newer_neutron}\nPREVIEW\nPUBLISH New G and neutron"))
      == ["ERR syntax", "OK drafted", "LINES 2", "edited Ar_n", "moved m_n", "ERR state"]
    expect revisions("ann") == []
    expect send("ann", "PUBLISH New neutron") == "OK published edition 2"
  })
}

test "a file of commands with no refused line publishes at once" {
  with_draft([], () => {
    new_g_line = "MEASURE G = 6.6755e-11 +- 1e-15 [m^3/(kg s^2)]"
    replies = send("ann", "{new_g_line}\n{newer_neutron}\nPREVIEW\nPUBLISH New G and neutron")
    expect replies.lines()[2] == "LINES 6" and replies.ends_with("\nOK published edition 2")
  })
}

test "PUBLISH warns of the lines that were refused since its last warning" {
  with_draft([], () => {
    _ = send("ann", "MESURE G = 1 +- 1\n{"x".repeat(5_000)}\nDEFINE two = 2")
    expect send("ann", "PUBLISH Two") == unreviewed
    _ = send("ann", "PREVIEW")
    expect send("ann", "PUBLISH Two") == warning_of(2)
    expect send("ann", "REVISE {token_of("ann")}") == has_draft_already
    expect send("ann", "PUBLISH Two") == warning_of(1)
    expect send("ann", "PUBLISH Two") == "OK published edition 2"
  })
}

test "a line that was refused before the draft began doesn't count" {
  with_draft([], () => {
    _ = send("ann", "GET nothing\nDISCARD\nGET nothing\nREVISE {token_of("ann")}")
    _ = send("ann", "DEFINE two = 2\nPREVIEW")
    expect send("ann", "PUBLISH Two") == "OK published edition 2"
  })
}

test "a draft that changes nothing is refused first, and that doesn't use up the warning" {
  with_draft([], () => {
    expect send("ann", "GET nothing\nPREVIEW\nPUBLISH none").ends_with("the draft changes nothing")
    expect send("ann", "DEFINE two = 2\nPREVIEW\nPUBLISH Two").ends_with(warning_of(1))
  })
}

test "the warning comes before a draft is refused as stale, and the draft is kept" {
  with_draft(["DEFINE two = 2"], () => {
    start_draft("bo", ["DEFINE three = 3"])
    _ = send("bo", "GET nothing\nPREVIEW")
    expect send("ann", "PREVIEW\nPUBLISH Two").ends_with("\nOK published edition 2")
    expect send("bo", "PUBLISH Three") == warning_of(1)
    expect send("bo", "PUBLISH Three") == stale
    expect send("bo", "GET three") == "OK 3 +- 0 [1]"
  })
}

test "the warning is given even while the store can't save" {
  with_draft([newer_neutron], () => {
    set_disk_fault(each(:error, :full))
    expect send("ann", "PREVIEW\nPUBLISH first try").contains("\nERR un")
    expect send("ann", "GET nothing\nPUBLISH second try").ends_with(warning_of(1))
    expect send("ann", "PUBLISH third try").starts_with("ERR unsaved ")

    set_disk_fault(:ok)
    wait(1m)
    expect send("ann", "PUBLISH fourth try") == "OK published edition 2"
  })
}

// ## Generated slips

type LongSize = Int where 4_097 <= it <= 65_536

// Each of these is refused, in a session that has a draft.
type Slip = padded(Request, LongSize) | blank(LongSize) | token(u8) | noise(List<u8>) | mistake(u8)
type Slips = List<Slip> where it.size <= 6

const mistakes: List<Text> = [
  "USE 1 CGS", "REVISE", "DISCRAD", "GET (", "GET 1 / 0", "GET c + G", "REMOVE G", "DEFINE G = l_P",
]

fn Slip.written(self) -> List<u8> {
  match self {
    :padded(request, size) => request.written(:ann).pad_end(size).into_bytes()
    :blank(size) => " ".repeat(size).into_bytes()
    :token(size) => concat(["REVISE a", token_of("nn").first_bytes(size)])
    :noise(bytes) => concat(["?", bytes.filter(byte => byte != '\n')])
    :mistake(pick) => copy mistakes[pick % mistakes.size].bytes
  }
}

test "each slip gets one refusal, and leaves the draft and its preview" (slips: Slips, crlf: Bool) {
  with_server(() => {
    review_new_g("ann")
    for slip in slips {
      reply = write_bytes("ann", concat([slip.written(), if crlf { "\r\n" } else { "\n" }]), 10s)
      [refusal] = reply.bytes().utf8_lossy().lines()[..] else panic("there isn't just one line")
      expect not reply.is_closed()
      match slip {
        :padded(_, _) | :blank(_) => expect refusal == line_too_long
        :token(_) => expect refusal == has_draft_already
        :noise(_) | :mistake(_) => expect refusal.starts_with("ERR ")
      }
    }

    if not slips.is_empty() {
      expect send("ann", "PUBLISH New G") == warning_of(slips.size)
    }

    expect send("ann", "PUBLISH New G\nGET G") == "OK published edition 2\n{new_g}"
  })
}

// Some of these are refused, and others only look so, or get no reply.
const other_lines: List<Text> = [
  "",
  "GET c",
  "HISTORY nothing",
  "CHECK c = 1",
  "COMPARE 1 1",
  "DEFINE two = 2",
  "PUBLISH",
  " publish\t",
  "PUBLISH \u{1b}",
  "PUBLISHED it",
]

type ScriptLine = slip(Slip) | other(u8) | preview | publish | start_again
type Script = List<ScriptLine> where it.size <= 12

fn ScriptLine.written(self) -> List<u8> {
  match self {
    :slip(slip) => slip.written()
    :other(pick) => copy other_lines[pick % other_lines.size].bytes
    :preview => concat(["PREVIEW"])
    :publish => concat(["PUBLISH mine"])
    :start_again => concat(["DISCARD\nGET nothing\nREVISE {token_of("ann")}\nDEFINE two = 2"])
  }
}

// This goes by the replies alone, so it doesn't matter why a line was refused.
test "a draft is published only once its curator is warned of each refused line" (script: Script) {
  with_draft([newer_neutron], () => {
    var unwarned = 0, is_previewed = false
    for line in script + [:preview, :publish, :publish] {
      written = line.written()
      reply = write_bytes("ann", concat([written, "\n"]), 10s).bytes().utf8_lossy().trim_end()
      is_publish =
        written.size <= 4_096 and written.lower_ascii().words().first() == "publish".bytes
      if reply.starts_with("ERR ") and not is_publish { unwarned += 1 }
      if reply.ends_with("OK drafted") { is_previewed = false }

      match line {
        :slip(_) | :other(_) => {}
        :preview => is_previewed = true
        :start_again => unwarned = 0
        :publish if not is_previewed => expect reply == unreviewed
        :publish if unwarned > 0 => {
          expect reply == warning_of(unwarned)
          expect revisions("reader") == []
          unwarned = 0
        }
        :publish => {
          expect reply == "OK published edition 2"
          return
        }
      }
    }
  })
}
