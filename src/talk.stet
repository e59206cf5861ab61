// Handles one connection: it reads each command, carries it out and sends the reply.
import net
import server/listener
import ./protocol
import ./state { database }

const max_command_bytes = 1_024

pub const options: listener.Options = listener.Options {
  idle_timeout: 30m,  // A person may have to look something up before they answer.
  read_timeout: 2m,
  request_read_timeout: 10m,
  shutdown_timeout: 4s,
}

pub fn handle_connection(edit connection: listener.Connection) {
  loop {
    connection.mark_idle()
    line = connection.read_line(max_command_bytes)
    if line.trim().is_empty() { continue }

    // What follows a bad line may be the rest of a table, which mustn't be run as commands.
    command = protocol.parse(line) else return connection.send("ERR syntax That isn't a command.\n")
    match command {
      :list_recipes => connection.send(list_recipes())
      :quit => return connection.send("OK bye\n")
    }
  }
}

fn list_recipes() -> Text {
  names = database.state().recipe_names()
  names.map(name => "NAME {name}\n").join("") + "OK {names.size} saved\n"
}

pub fn send_goodbye(socket: net.Conn, reason: listener.EndReason) {
  match reason {
    :full => _ = Net.write(socket, "ERR busy The server is full. Try again later.\n")
    :idle => _ = Net.write(socket, "ERR timeout You were silent for too long.\n")
    :draining => _ = Net.write(socket, "ERR closing The server is shutting down.\n")
    :too_long => _ = Net.write(socket, "ERR too-large That's more than the server takes.\n")
    :stopped(_) | :closed | :aborted => {}
  }
}
