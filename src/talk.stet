// Handles one connection: it reads each command, carries it out and sends the reply.
import error
import net
import tasks
import server/listener
import server/rules
import server/saved_state
import ./capacity { Footprint, max_table_bytes, max_table_lines }
import ./dialogue { Dialogue }
import ./history { Answer }
import ./protocol
import ./recipes { RecipeName }
import ./replies
import ./sheets { Line }
import ./state { database, SaveError }

const max_command_bytes = 1_024
const reply_chunk_bytes = 64 << 10
const max_pause = 2s  // in the sending of a caller who has been turned away

const no_import = "ERR no-import Send a table with IMPORT first.\n"
const no_recipe = "ERR no-recipe No recipe has that name.\n"

pub const options: listener.Options = listener.Options {
  idle_timeout: 30m,  // A person may have to look something up before they answer.
  read_timeout: 2m,
  request_read_timeout: 10m,
  shutdown_timeout: 4s,
  on_end_timeout: 10s,        // A caller who's turned away may have most of a table still to send.
  queues_new_callers: false,  // Large imports already wait in line, for memory.
  limits: tasks.Limits { cpu: :per_slice(60s) },
  memory_per_connection: capacity.memory_per_connection,
}

// An import that has begun and hasn't been confirmed.
type OpenImport { dialogue: Dialogue, footprint: Footprint }

// What a connection does next. Each of these ends the import that was open, which frees its memory.
type Next = take_commands | take_table(name: RecipeName, end_marker: Text) | close

pub fn handle_connection(edit connection: listener.Connection) {
  var next = Next.take_commands
  loop {
    next = match next {
      :take_commands => take_commands(edit connection, none)
      :take_table(name, end_marker) => take_table(edit connection, name, end_marker)
      :close => return
    }
  }
}

fn take_commands(edit connection: listener.Connection, take current: OpenImport?) -> Next {
  loop {
    connection.mark_idle()
    line = connection.read_line(max_command_bytes)
    if line.trim().is_empty() { continue }

    command = protocol.parse(line) catch reason {
      connection.send(replies.bad_line(reason))
      if reason is :syntax { return :close }
      continue
    }

    reply: Text = match command {
      :import_table(name, end_marker) => return :take_table(name, end_marker)
      :answer(answer) => if edit current is some(open) {
        open.take_answer(answer)
      } else {
        no_import
      }
      :status => if current is some(open) { open.status() } else { no_import }
      :confirm => if current is some(open) {
        open.confirm(edit connection) else return :take_commands
      } else {
        no_import
      }
      :list_recipes => replies.recipe_names(database.state().recipe_names())
      :show_recipe(name) => show_recipe(name)
      :delete_recipe(name) => delete_recipe(name)
      :help => replies.help()
      :quit => {
        connection.send("OK bye\n")
        return :close
      }
    }

    connection.send(reply)
  }
}

fn take_table(edit connection: listener.Connection, name: RecipeName, end_marker: Str) -> Next {
  lines = Frozen.of(read_table(edit connection, end_marker))
  footprint = Footprint(lines.value)
  connection.flush()
  next = footprint.with_room(() => {
    saved = database.state().recipe(name)
    begun = footprint.compute(() => Dialogue(name, saved, lines)) catch sheets.TableError(e) {
      connection.send(replies.table_error(e))
      return Next.take_commands
    }

    open = OpenImport { dialogue: begun, footprint }
    connection.send(open.status())
    take_commands(edit connection, open)
  })

  next else fail listener.EndReason.full
}

// Lines are taken as they are. Doubling a leading dot, as mail does, would turn a pasted .5 into 5.
fn read_table(edit connection: listener.Connection, end_marker: Str) -> List<Line> {
  var lines = List<Line>(), bytes = 0
  loop {
    line = connection.read_line(max_table_bytes)
    if line == end_marker { return lines }
    bytes += line.size + 1
    if bytes > max_table_bytes or lines.size == max_table_lines { fail listener.EndReason.too_long }
    lines.push(line)
  }
}

fn OpenImport.status(self) -> Text { @footprint.compute(() => replies.status(@dialogue)) }

fn OpenImport.take_answer(edit self, answer: Answer) -> Text {
  @dialogue = @footprint.compute(() => @dialogue.after(answer)) catch e {
    match e {
      sheets.TableError(reason) => return replies.table_error(reason)
      dialogue.NoSuchTopic(_) =>
        return "ERR topic There's no such thing to answer now. Try STATUS.\n"
      dialogue.TooManyMarkers(_) => return replies.too_many_markers()
      listener.EndReason(reason) => fail reason
    }
  }

  @footprint.compute(() => replies.after_answer(answer, @dialogue))
}

// Saves the recipe, and then sends the records. If it can't, it returns the reply that says why.
fn OpenImport.confirm(self, edit connection: listener.Connection) -> Text? {
  // **What's saved** is this dialogue's recipe, in place of the one that it began with.
  claim before state.State.save(_, name, seen, saving) {
    name == @dialogue.name and seen == @dialogue.saved and @dialogue.recipe() == saving
  }

  // **What's sent** is an entry of this dialogue's plan, and only once the save has succeeded.
  claim before replies.entry(sending, its_plan, lines) {
    saved_state.Database.change returned _
      and @dialogue.plan() == its_plan
      and lines == @dialogue.lines.value
      and its_plan.load().has(sending)
  }

  plan = @dialogue.plan() else return "ERR unanswered A question is open. Try STATUS.\n"
  entries = @footprint.compute(() => Frozen.of(plan.load()))
  prove entries.value == plan.load()

  recipe = @footprint.compute(() => @dialogue.recipe()) else panic("no question is open")
  prove @dialogue.recipe() == recipe
  database.change(
    rules.no_caller(),
    (state, _) => state.save(@dialogue.name, @dialogue.saved, recipe),
  ) catch e {
    match e {
      SaveError(reason) => return replies.save_error(reason)
      error.Error(failure) => return storage_failed(failure)
    }
  }

  var chunk = ""
  for entry in entries.value {
    chunk.add(replies.entry(entry, plan, @dialogue.lines.value))
    if chunk.size >= reply_chunk_bytes {
      connection.send(chunk)
      chunk.clear()
    }
  }

  connection.send(chunk + replies.confirmed(entries.value, @dialogue.name))
  none
}

fn show_recipe(name: RecipeName) -> Text {
  recipe = database.state().recipe(name) else return no_recipe
  replies.recipe(recipe) + "OK recipe {name}\n"
}

fn delete_recipe(name: RecipeName) -> Text {
  existed = database.change(rules.no_caller(), (state, _) => state.delete(name)) catch e {
    return storage_failed(e)
  }

  if existed { "OK deleted {name}\n" } else { no_recipe }
}

fn storage_failed(failure: error.Error) -> Text {
  Log.line("can't save a change: {failure}")
  "ERR storage The change may not have been saved. Send the command again.\n"
}

pub fn send_goodbye(socket: net.Conn, reason: listener.EndReason) {
  match reason {
    // No estimate covers all that takes memory, so the runtime may stop an import at any step.
    :full | :stopped(:memory) => turn_away(socket)
    :idle => _ = Net.write(socket, "ERR timeout You were silent for too long.\n")
    :draining => _ = Net.write(socket, "ERR closing The server is shutting down.\n")
    :too_long => _ = Net.write(socket, "ERR too-large That's more than the server takes.\n")
    :stopped(_) | :closed | :aborted => {}
  }
}

// Most callers only read once they've sent their whole table. So the rest of that is taken and
// dropped, since closing the connection would reset it before they'd seen why.
fn turn_away(socket: net.Conn) {
  if Net.write(socket, "ERR busy The server is full. Try again later.\n") is not :sent { return }
  Net.shutdown(socket)

  var unwanted = List<u8>()
  while tasks.limit_waits(max_pause, () => Net.read(socket, edit unwanted, 16 << 10)) is :ok(_) {
    unwanted.clear()
  }
}
