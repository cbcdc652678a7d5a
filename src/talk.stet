// Handles one connection: it reads each line, and sends the reply.
import net
import server/listener
import ./state { database }

const max_line_size = 4_096

pub const options: listener.Options = listener.Options {
  idle_timeout: 1h,  // A person may be reading a long preview.
  request_read_timeout: 30s,
  shutdown_timeout: 4s,
}

pub fn handle_connection(edit connection: listener.Connection) {
  loop {
    connection.mark_idle()  // A shutdown doesn't wait for a connection that is between requests.
    line = connection.read_line(max_line_size)

    // The client may be speaking another protocol, so its later lines mustn't run as commands.
    if line != "EDITIONS" {
      return connection.send("ERR command there's no such command\n")
    }

    connection.send("{list_editions()}\n")
  }
}

fn list_editions() -> Text {
  lines = database.state().editions.all().to_list().map(((number, edition)) => {
    "\n{number} {edition.published} {edition.curator}: {edition.title}"
  })

  "OK {lines.size}{lines.join("")}"
}

pub fn send_goodbye(socket: net.Conn, reason: listener.EndReason) {
  match reason {
    :full => _ = Net.write(socket, "ERR busy the server is full\n")
    :too_long => _ = Net.write(socket, "ERR limit a line may have {max_line_size} bytes\n")
    :draining | :idle | :stopped(_) | :closed | :aborted => {}
  }
}
