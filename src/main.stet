// territory --listen HOST:PORT [--data DIR] [--batch-size N]
//
// Moves sales tablets from one slice of a catalog to another. README.md describes the protocol.
import cli
import net
import system
import tasks
import server/config
import server/listener
import server/saved_state
import server/saved_state_disk
import ./arrivals
import ./batches { MaxSteps }
import ./catalog { Catalog }
import ./moves { Move }
import ./office
import ./records { Name }
import ./state { database }
import ./tablets { Tablets }
import ./talk

// Only the office's requests edit the catalog, and only a client that has signed in makes those.
claim never uses Catalog.put except [office.answer]
claim never uses Catalog.delete except [office.answer]
claim never uses Catalog.set_territory except [office.answer]
claim never uses Catalog.redraw except [arrivals.make_redraw]
claim never uses arrivals.make_redraw except [office.answer]
claim never uses office.answer except [talk.converse]

// Apart from the office's requests, only a tablet that's done ends a cover.
claim never uses Catalog.hand_over_to except [moves.finish]

// Every batch comes from a plan.
claim never uses Tablets.offer except [Move.offer]

data Options is cli.Cli {
  listen: net.Address,         // where clients connect
  data: cli.File?,             // the folder that holds the saved data (data by default)
  batch_size: MaxSteps = 500,  // the most records in one batch
}

fn read_settings(options: Options) -> talk.Settings {
  office_tokens = config.tokens_from_env("OFFICE_TOKENS")
  tablet_tokens = config.tokens_from_env("TABLET_TOKENS")
  if tablet_tokens.overlaps(office_tokens) {
    fail config.exit_error(2, "a tablet can't have one of the office's tokens")
  }

  if tablet_tokens.names().any(name => Name.of(name) is none) {
    fail config.exit_error(2, "a name in TABLET_TOKENS has to be 1 to 64 of A-Z a-z 0-9 - _ .")
  }

  talk.Settings {
    office_tokens,
    tablet_tokens,
    batch_size: options.batch_size,
    sign_ins: tasks.Notify(),
  }
}

fn serve(address: net.Address, settings: talk.Settings) {
  has_listened = listener.serve(
    address.host,
    address.port,
    talk.options,
    port => Console.line("listening on {address.line_with_port(port)}"),
    connection => talk.handle_connection(edit connection, settings),
    talk.send_goodbye,
  )
  if not has_listened { tasks.quit(1) }
}

fn main() {
  system.private_file_modes()
  options = cli.read<Options>("territory")
  settings = read_settings(options)
  folder: Path = options.data?.path() else "data"

  // The end of a cover mustn't be refused for its size, even in data that an earlier build saved.
  // `max_leaving_size` bounds that, and the protocol bounds every other change.
  store_options = saved_state.Options { max_change_bytes: system.no_limit }
  with saved_state.Store = saved_state_disk.open_in(database, folder, store_options) {
    database.upkeep().run(() => serve(options.listen, settings))
  }
}
