// Who may revise, and what those who may not can find out.
import server/scenarios { kill, start, write_bytes }
import ../main {
  has_draft_already, measure_new_g, no_draft, old_g, send, start_draft, token_of, with_draft,
  with_server, with_settings, wrong_token,
}

with scenarios

test "nothing can be changed without a curator's token" {
  with_server(() => {
    expect send("reader", "USE 1 SI") == "OK edition 1 SI"
    for request in [
      "DEFINE x = 1", "MEASURE x = 1 +- 1", "REMOVE t_P", "PREVIEW", "PUBLISH mine", "DISCARD",
    ] {
      expect send("reader", request) == no_draft
    }

    reply = write_bytes("reader", "REVISE {token_of("eve")}\nDEFINE x = 1\n", 1s)
    expect reply.bytes() == "{wrong_token}\n"
    expect reply.is_closed()
  })
}

test "a token has to be exact" {
  with_server(() => {
    token = token_of("ann")
    for i, guess in [
      "ann",
      "ann:{token}",
      token.first_bytes(token.size - 1),
      "{token}0",
      token.upper_ascii(),
      "{token} {token}",
    ] {
      reply = write_bytes("guesser {i}", "USE 1 SI\nREVISE {guess}\nDEFINE x = 1\n", 1s)
      expect reply.bytes() == "OK edition 1 SI\n{wrong_token}\n"
      expect reply.is_closed()
    }
  })
}

// Returns all that a caller with no token is sent, for each command and for each kind of refusal.
fn outsider_sees(connection: Str) -> List<Text> {
  [
    "HELP",
    "UNITS",
    "EDITIONS",
    "GET G",
    "USE 2 SI",
    "USE latest SI",
    "LIST",
    "SHOW G",
    "SHOW secret",
    "GET G",
    "GET secret",
    "GET t_P",
    "GET G + c",
    "SOURCES l_P",
    "CHECK G = 6.6746e-11",
    "CHECK secret = 42",
    "HISTORY G",
    "HISTORY secret",
    "COMPARE 1 latest",
    "COMPARE 1 2",
    "GET (",
    "FETCH G",
    "DEFINE secret = 1",
    "MEASURE G = 1 +- 1",
    "REMOVE secret",
    "PREVIEW",
    "PREVIEW OVER 1",
    "PUBLISH mine",
    "DISCARD",
    "REVISE {token_of("eve")}",
  ].map(request => send(connection, request))
}

test "an outsider can't tell what the tokens are, or what's in a draft" {
  with_server(() => {
    seen = outsider_sees("first")
    expect seen.all(reply => not reply.is_empty())

    start_draft("ann", [measure_new_g])
    expect send("ann", "DEFINE secret = 42\nREMOVE t_P\nPREVIEW").contains("\nadded secret 42 ")
    expect outsider_sees("second") == seen

    kill()
    start(["CURATORS=cy:{token_of("cy")}"])
    expect outsider_sees("third") == seen
    start_draft("cy", [])
    expect send("former", "REVISE {token_of("ann")}") == wrong_token
  })
}

test "a server with no curators can only be read" {
  with_settings([], () => {
    expect send("ann", "USE 1 SI\nGET G") == "OK edition 1 SI\n{old_g}"
    expect send("ann", "REVISE {token_of("ann")}") == wrong_token
  })
}

test "a wrong token closes the connection only if there's no draft" {
  with_draft([measure_new_g], () => {
    expect send("ann", "REVISE wrong") == has_draft_already
    expect send("ann", "PREVIEW").starts_with("LINES 4\nedited G ")
    expect send("ann", "DISCARD") == "OK discarded"

    reply = write_bytes("ann", "REVISE wrong\n", 1s)
    expect reply.bytes() == "{wrong_token}\n"
    expect reply.is_closed()
  })
}
