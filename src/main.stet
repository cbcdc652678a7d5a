// constants --listen HOST:PORT [--data DIR]
//
// A lookup console for a collaboration's physical constants. README.md describes the protocol.
// CURATORS lists who may publish, as name:token pairs. Without it, nobody may.
import cli
import net
import settings
import system
import tasks
import server/config
import server/listener
import server/rules
import server/saved_state
import ./first_edition
import ./session { Session }
import ./state { database, Edition, State, store_options }
import ./talk

data Options is cli.Cli {
  listen: net.Address,  // where clients connect
  data: cli.File?,      // the folder that holds the editions (data by default)
}

// Apart from the first start, nothing is saved outside a caller's connection, whose claims say who
// may publish.
claim never uses saved_state.Database.change except [publish_first_edition, talk.handle_connection]

// That lets off all that a connection does. This adds that only its PUBLISH saves, but wouldn't by
// itself stop other code from calling `Session.publish`.
claim never uses saved_state.Database.change except [publish_first_edition, Session.publish]

fn publish_first_edition() {
  // It can only go into an empty store.
  claim before State.publish(_, base, edition) { base == 0 and edition.catalog.is_up_to_date() }

  _ = database.change(rules.no_caller(), (state, tx) => {
    state.publish(0, Edition {
      title: first_edition.title,
      curator: "server",
      published: tx.now,
      catalog: Frozen.of(first_edition.build()),
    })
  })
}

fn run_listener(address: net.Address, curators: config.Tokens) {
  has_listened = listener.serve(
    address.host,
    address.port,
    talk.options,
    port => Console.line("listening on {address.line_with_port(port)}"),
    connection => talk.handle_connection(edit connection, curators),
    talk.send_goodbye,
  )
  if not has_listened { tasks.quit(1) }
}

// The exit code is 2 for a bad setting, 3 if the data is in use, 4 if it's damaged, and 1 for any
// other failure.
fn main() {
  system.private_file_modes()
  options = cli.read<Options>("constants")
  curators = if settings.has("CURATORS") {
    config.tokens_from_env("CURATORS")
  } else {
    config.empty_tokens()
  }

  data: Path = options.data?.path() else "data"
  with saved_state.Store = database.open_in(data, store_options) {
    if database.state().latest() == 0 { publish_first_edition() }
    database.upkeep().run(() => run_listener(options.listen, curators))
  }
}
