// Handles one connection: it reads each line, and sends the answer.
//
// A refusal is a failure, from wherever it's found until `answer_in_own_task` catches it and writes
// it out. `answer_line` then counts it toward PUBLISH's warning, which `Session.publish` gives.
import net
import server/auth_throttle
import server/config
import server/listener
import ./protocol
import ./refusal { Refusal }
import ./reply { Reply }
import ./session { Session }
import ./state { State }
import ./work

const max_line_size = 4_096
const max_skipped_pieces = 16  // That makes 65,536 bytes.

pub const options: listener.Options = listener.Options {
  idle_timeout: 1h,  // A person may be reading a long preview.
  request_read_timeout: 30s,
  shutdown_timeout: 4s,
}

pub fn handle_connection(edit connection: listener.Connection, curators: config.Tokens) {
  // Nothing is published unless this caller has given a curator's token, and it's in their name.
  claim before State.publish(_, _, edition) { is_verified(edition.curator, curators) }

  // `curators` holds only hashes, so without the settings no reply can give a token away.
  claim never uses settings

  // By the time that a reviewed draft is published, its preview has left the server.
  claim before Session.publish(publisher, _) {
    if publisher.is_reviewed() { has_sent_preview(publisher) }
  }

  var session = Session.new()
  loop {
    invariant if session.curator() is some(name) { is_verified(name, curators) }
    invariant if session.is_reviewed() { has_sent_preview(session) }

    connection.mark_idle()  // A shutdown doesn't wait for a connection that is between requests.
    line = next_line(edit connection, can_skip: session.has_agreed())
    if line is some(text) and text.trim().is_empty() { continue }

    spec before = session
    answer = answer_line(edit session, line, connection.socket, curators)
    proof Session.previews_ignore_refused_lines(before, session)
    connection.send(answer.text.value)

    // `send` holds a reply back if another request has arrived. That could be a PUBLISH, which
    // mustn't be saved while its preview is still here.
    if session.has_draft() { connection.flush() }
    if answer.is_last { return }
  }
}

// Returns none for a line that was too long, and has been skipped. It's dropped a piece at a time,
// so it takes no more memory than a line that's run.
fn next_line(edit connection: listener.Connection, can_skip: Bool) -> List<u8>? {
  pieces = if can_skip { max_skipped_pieces } else { 1 }
  for skipped in 0..pieces {
    line = connection.read_line(max_line_size) catch :too_long {
      connection.skip(max_line_size)
      continue
    }

    return if skipped == 0 { line } else { none }
  }

  fail listener.EndReason.too_long
}

spec fn is_verified(name: Text, curators: config.Tokens) -> Bool {
  any auth_throttle.verify_token_text(_, _, tokens) returned :valid(owner) {
    owner == name and identical(tokens, curators)
  }
}

spec fn has_sent_preview(session: Session) -> Bool {
  (any answer_line(_, _, _, _) returned answer {
    answer.outcome is :replied(reply)
      and session.is_previewed_by(reply)
      and any listener.Connection.send(_, sent) returned _ { sent == reply.encode().bytes }
  }) and after listener.Connection.send(_, _) returned _ { listener.Connection.flush returned _ }
}

type Outcome = replied(Reply) | refused(Refusal)

fn Outcome.encode(self) -> Text {
  match self {
    :replied(reply) => reply.encode()
    :refused(reason) => reason.encode()
  }
}

// An outcome that's ready to send. Its text is frozen, so that it isn't copied into the
// connection's task, and doesn't count as that task's memory.
data Answer { text: Frozen<Text>, is_refusal: Bool, is_last: Bool, outcome: ProofOnly<Outcome> }

fn Answer.new(outcome: Outcome, session: Session) -> Answer {
  claim identical(result.outcome, outcome) and result.text.value == outcome.encode()

  Answer {
    text: Frozen.of(outcome.encode()),
    is_refusal: outcome is :refused(_),
    is_last: is_last(outcome, session),
    outcome: proof_only(outcome),
  }
}

// `line` is none if it was too long.
fn answer_line(
  edit session: Session,
  line: List<u8>?,
  socket: net.Conn,
  curators: config.Tokens,
) -> Answer {
  claim result.text.value == result.outcome.encode()

  // Neither the warning nor a refused line costs the draft or its preview, even if the line was
  // stopped partway.
  claim if result.outcome is :refused(_) | :replied(:warning(_)) {
    session.differs_only_in_refused_lines(old session)
  }

  // A draft lives in its connection, so no reply but the one to QUIT may be the last.
  claim if result.is_last and session.has_draft() { result.outcome is :replied(:goodbye) }

  // A draft becomes reviewed only by a reply that shows all of its moves.
  claim if session.is_reviewed() {
    (result.outcome is :replied(reply) and session.is_previewed_by(reply))
      or session.differs_only_in_refused_lines(old session)
  }

  // A draft counts each refused line but a PUBLISH, and only the warning clears that count. Nothing
  // is published until it's clear.
  claim if session.has_draft() {
    session.refused_lines == match result.outcome {
      :replied(:warning(_)) => 0
      :refused(_) if not is_publish_line(line) => old session.refused_lines + 1
      else => old session.refused_lines
    }
  }

  claim before State.publish(_, _, _) { old session.refused_lines == 0 }

  is_publish = line is some(text) and protocol.command_in(text) is some(:publish)
  answer = match line {
    some(text) => answer_in_own_task(edit session, text, socket, curators, may_save: is_publish)
    none => Answer(:refused(:line_too_long(max_line_size)), session)
  }

  if answer.is_refusal and not is_publish { session.count_refused_line() }
  answer
}

spec fn is_publish_line(line: List<u8>?) -> Bool {
  line is some(text) and protocol.command_in(text) is some(:publish)
}

// A task that runs out of memory is stopped, and the connection's task holds the draft. So all that
// can be large, from parsing the line to writing out its answer, is done in another task, on a copy
// of the session.
fn answer_in_own_task(
  edit session: Session,
  line: [u8],
  socket: net.Conn,
  curators: config.Tokens,
  may_save: Bool,
) -> Answer {
  (changed, answer) = work.run_apart(may_save, () => {
    var own = copy session
    outcome: Outcome = {
      :replied(parse_and_carry_out(edit own, line, socket, curators))
    } catch reason {
      :refused(reason)
    }

    given = Answer(outcome, own)
    (own, given)
  }) catch reason {
    return Answer(:refused(reason), session)
  }

  session = changed
  answer
}

fn parse_and_carry_out(
  edit session: Session,
  line: [u8],
  socket: net.Conn,
  curators: config.Tokens,
) -> Reply {
  // A session gets a curator only from the token in its own REVISE.
  claim if session.curator() is some(name) {
    (old session).curator() == name or is_verified(name, curators)
  }

  // A refused line leaves the draft, and its preview, as they were.
  claim if fails { identical(session, old session) }

  claim if session.is_reviewed() and not session.differs_only_in_refused_lines(old session) {
    succeeds and session.is_previewed_by(result)
  }

  claim before auth_throttle.verify_token_text(_, token, _) {
    any protocol.parse(read) returned :revise(given) { read == line and given == token }
  }

  request = work.run(() => protocol.parse(line))
  session.carry_out(
    request,
    token => match auth_throttle.verify_token_text(socket, token, curators) {
      :valid(curator) => curator
      :invalid => fail Refusal.wrong_token
      :try_later => fail Refusal.busy
    },
  )
}

fn is_last(outcome: Outcome, session: Session) -> Bool {
  match outcome {
    :replied(reply) => reply is :goodbye
    :refused(:wrong_token) => not session.has_draft()

    // Until its USE, the client may be speaking another protocol, whose later lines mustn't run as
    // commands. After it, this is only a typing mistake.
    :refused(:unknown_command) => not session.has_agreed()
    :refused(_) => false
  }
}

pub fn send_goodbye(socket: net.Conn, reason: listener.EndReason) {
  match reason {
    :full => _ = Net.write(socket, "ERR busy the server is full\n")
    :too_long => _ = Net.write(socket, Refusal.line_too_long(max_line_size).encode())
    :draining | :idle | :stopped(_) | :closed | :aborted => {}
  }
}
