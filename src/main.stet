// ORGANIZER_TOKEN=SECRET ballot --listen HOST:PORT [--data DIR]
//
// Runs one neighborhood's budget vote. README.md describes the dialogue.
import cli
import net
import system
import tasks
import server/config
import server/listener
import server/saved_state
import ./counter
import ./places   // so that its claims are proved
import ./secrecy  // likewise
import ./state { database }
import ./talk

data Options is cli.Cli {
  listen: net.Address,  // where clients connect
  data: cli.File?,      // the folder that holds the vote (data by default)
}

fn serve(address: net.Address, organizer_token: config.Tokens, listening: listener.Options) {
  has_listened = listener.serve(
    address.host,
    address.port,
    listening,
    port => Console.line("listening on {address.line_with_port(port)}"),
    connection => talk.handle_connection(edit connection, organizer_token),
    talk.send_goodbye,
    background: counter.run,
  )
  if not has_listened { tasks.quit(1) }
}

// The exit code is 2 for a bad setting, 3 if the data is in use, 4 if it's damaged, and 1 for any
// other failure.
fn main() { run_server(talk.options) }

fn run_server(listening: listener.Options) {
  system.private_file_modes()  // so that this machine's other users can't read the ballots
  options = cli.read<Options>("ballot")
  organizer_token = config.token_from_env("ORGANIZER_TOKEN", "organizer")
  folder: Path = options.data?.path() else "data"
  with saved_state.Store = database.open_in(folder, saved_state.Options {}) {
    database.upkeep().run(() => serve(options.listen, organizer_token, listening))
  }
}
