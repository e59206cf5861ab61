// Handles one connection: it reads each command, carries it out and sends the reply.
import cores
import error
import net
import tasks
import server/listener
import server/rules
import ./dialogue { Answer, Dialogue }
import ./protocol
import ./recipes { RecipeName }
import ./replies
import ./sheets { Line }
import ./state { database, SaveError }

const max_command_bytes = 1_024
const max_table_bytes = 16 << 20
const max_table_lines = 200_000
const reply_chunk_bytes = 64 << 10

const no_import = "ERR no-import Send a table with IMPORT first.\n"
const no_recipe = "ERR no-recipe No recipe has that name.\n"

pub const options: listener.Options = listener.Options {
  idle_timeout: 30m,  // A person may have to look something up before they answer.
  read_timeout: 2m,
  request_read_timeout: 10m,
  shutdown_timeout: 4s,
  limits: tasks.Limits { cpu: :per_slice(60s) },
}

pub fn handle_connection(edit connection: listener.Connection) {
  var current: Dialogue? = none
  loop {
    connection.mark_idle()
    line = connection.read_line(max_command_bytes)
    if line.trim().is_empty() { continue }

    command = protocol.parse(line) catch reason {
      if reason is :syntax {
        return connection.send("ERR syntax Connect again, and try HELP.\n")
      }

      connection.send("ERR usage Those arguments don't fit that command. Try HELP.\n")
      continue
    }

    match command {
      :import_table(name, end_marker) => {
        current = none  // If this table is refused, the last one mustn't be confirmed in its place.
        lines = Frozen.of(read_table(edit connection, end_marker))
        connection.send(begin(edit current, name, lines))
      }
      :answer(answer) => connection.send(take_answer(edit current, answer))
      :status => connection.send(status(current))
      :confirm => confirm(edit connection, edit current)
      :list_recipes => connection.send(replies.recipe_names(database.state().recipe_names()))
      :show_recipe(name) => connection.send(show_recipe(name))
      :delete_recipe(name) => connection.send(delete_recipe(name))
      :help => connection.send(replies.help())
      :quit => return connection.send("OK bye\n")
    }
  }
}

// Lines are taken as they are. Doubling a leading dot, as mail does, would turn a pasted .5 into 5.
fn read_table(edit connection: listener.Connection, end_marker: Str) -> List<Line> {
  var lines = List<Line>(), bytes = 0
  loop {
    line = connection.read_line(max_table_bytes)
    if line == end_marker { return lines }
    bytes += line.size + 1
    if bytes > max_table_bytes or lines.size == max_table_lines { fail listener.EndReason.too_long }
    lines.push(line)
  }
}

fn begin(edit current: Dialogue?, name: RecipeName, lines: Frozen<List<Line>>) -> Text {
  saved = database.state().recipe(name)
  current = compute(() => Dialogue(name, saved, lines)) catch sheets.TableError(e) {
    return replies.table_error(e)
  }

  status(current)
}

fn take_answer(edit current: Dialogue?, answer: Answer) -> Text {
  edit open = current else return no_import
  open = compute(() => open.after(answer)) catch e {
    match e {
      sheets.TableError(reason) => return replies.table_error(reason)
      dialogue.NoSuchTopic(_) =>
        return "ERR topic There's no such thing to answer now. Try STATUS.\n"
      listener.EndReason(reason) => fail reason
    }
  }

  compute(() => replies.after_answer(answer, open))
}

fn status(current: Dialogue?) -> Text {
  open = current else return no_import
  compute(() => replies.status(open))
}

fn confirm(edit connection: listener.Connection, edit current: Dialogue?) {
  open = current else return connection.send(no_import)
  plan = open.plan() else return connection.send("ERR unanswered A question is open. Try STATUS.\n")
  entries = compute(() => Frozen.of(plan.load()))

  // The recipe is on disk before any record is sent. If it can't be saved, the import stays open.
  recipe = open.recipe() else panic("no question is open")
  database.change(
    rules.no_caller(),
    (state, _) => state.save(open.name, open.saved, recipe),
  ) catch e {
    return connection.send(match e {
      SaveError(reason) => replies.save_error(reason)
      error.Error(failure) => storage_failed(failure)
    })
  }

  var chunk = ""
  for entry in entries.value {
    chunk.add(replies.entry(entry, plan, open.lines.value))
    if chunk.size >= reply_chunk_bytes {
      connection.send(chunk)
      chunk.clear()
    }
  }

  connection.send(chunk + replies.confirmed(entries.value, open.name))
  current = none
}

// A large table takes seconds, so it's worked on in another thread while other callers are served.
fn compute<R: Copy + Owned, E: Copy>(work: pure fn() -> R fails E) -> R {
  cores.compute(work) else fail listener.EndReason.aborted
}

fn show_recipe(name: RecipeName) -> Text {
  recipe = database.state().recipe(name) else return no_recipe
  replies.recipe(recipe) + "OK recipe {name}\n"
}

fn delete_recipe(name: RecipeName) -> Text {
  existed = database.change(rules.no_caller(), (state, _) => state.delete(name)) catch e {
    return storage_failed(e)
  }

  if existed { "OK deleted {name}\n" } else { no_recipe }
}

fn storage_failed(failure: error.Error) -> Text {
  Log.line("can't save a change: {failure}")
  "ERR storage The change may not have been saved. Send the command again.\n"
}

pub fn send_goodbye(socket: net.Conn, reason: listener.EndReason) {
  match reason {
    :full => _ = Net.write(socket, "ERR busy The server is full. Try again later.\n")
    :idle => _ = Net.write(socket, "ERR timeout You were silent for too long.\n")
    :draining => _ = Net.write(socket, "ERR closing The server is shutting down.\n")
    :too_long => _ = Net.write(socket, "ERR too-large That's more than the server takes.\n")
    :stopped(_) | :closed | :aborted => {}
  }
}
