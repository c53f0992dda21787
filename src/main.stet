// follower --listen HOST:PORT [--data DIR]
//
// Keeps every branch of a database's log across failovers. README.md describes the protocol.
import cli
import net
import system
import tasks
import server/listener
import server/saved_state
import server/saved_state_disk
import ./access
import ./state { database }
import ./talk

data Options is cli.Cli {
  listen: net.Address,  // where clients connect
  data: cli.File?,      // the folder that holds the log (data by default)
}

// By default the store would rewrite the whole log three times a day, to erase what's been removed.
const store_options: saved_state.Options = saved_state.Options { erase_within: forever }

fn serve(address: net.Address, tokens: access.Tokens) {
  has_listened = listener.serve(
    address.host,
    address.port,
    talk.options,
    port => Console.line("listening on {address.line_with_port(port)}"),
    connection => talk.handle_connection(edit connection, tokens),
    talk.send_goodbye,
  )
  if not has_listened { tasks.quit(1) }
}

fn main() {
  system.private_file_modes()  // so that this machine's other users can't read the log
  options = cli.read<Options>("follower")
  tokens = access.tokens_from_env()
  folder: Path = options.data?.path() else "data"
  with saved_state.Store = saved_state_disk.open_in(database, folder, store_options) {
    database.upkeep().run(() => serve(options.listen, tokens))
  }
}
