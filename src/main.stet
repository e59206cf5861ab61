// importer --listen HOST:PORT [--data DIR]
//
// Infers the column types of a pasted table, and asks about what's ambiguous before it loads the
// records. README.md describes the protocol.
import cli
import net
import system
import tasks
import server/listener
import server/saved_state
import ./replies
import ./state { database }
import ./talk

// Recipes only change on CONFIRM and DELETE, and only CONFIRM sends records.
claim never uses saved_state.Database.change except [talk.OpenImport.confirm, talk.delete_recipe]
claim never uses state.State.save except [talk.OpenImport.confirm]
claim never uses replies.entry except [talk.OpenImport.confirm]

data Options is cli.Cli {
  listen: net.Address,  // where callers connect
  data: cli.File?,      // the folder that holds the recipes (data by default)
}

fn serve(address: net.Address) {
  has_listened = listener.serve(
    address.host,
    address.port,
    talk.options,
    port => Console.line("listening on {address.line_with_port(port)}"),
    connection => talk.handle_connection(edit connection),
    talk.send_goodbye,
  )
  if not has_listened { tasks.quit(1) }
}

fn main() {
  system.private_file_modes()  // so that this machine's other users can't read the recipes
  options = cli.read<Options>("importer")
  folder: Path = options.data?.path() else "data"
  with saved_state.Store = database.open_in(folder, saved_state.Options {}) {
    database.upkeep().run(() => serve(options.listen))
  }
}
