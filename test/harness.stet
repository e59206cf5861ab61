// Helpers that the scripts share.
import exec
import net
import streams

// Runs the built server with this limit on its memory and no recipes, until `work` is done.
pub fn with_server<E>(port: net.Port, memory: Str, work: fn() fails E) {
  program = Env.get("PROGRAM") else panic("PROGRAM isn't set")
  command = exec.any_program("env", [
    "STET_MEMORY={memory}",
    copy Str(program),
    "--listen",
    "127.0.0.1:{port}",
    "--data",
    "data-{Random.below(1 << 60)}",
  ])
  :started(server) = exec.start(command, exec.Start { output: :pipe, error: :inherit })
    else panic("the server didn't start")
  if Exec.stream(server, :output)?.next() is none { panic("the server didn't start") }

  work()
  if exec.stop(server, :term, 10s) is not :exited(0) { panic("the server didn't stop cleanly") }
}

// Sends a request, and returns the last line of its reply. `see` is given the lines before that.
pub fn ask(caller: net.Conn, request: Str, see: fn(Str)) -> Text {
  caller.add(request.bytes)
  var lines = streams.LineReader.new(128 << 20)
  while caller.next_line(edit lines) {
    line = lines.line().utf8_lossy()
    if line.cut(' ').0 is "OK" | "ASK" | "ERR" { return line }
    see(line)
  }

  panic("the server closed the connection")
}

pub data Table { text: Text, records: Int }

pub fn table_of(columns: Int, records: Int, cell: Str) -> Table {
  names = List.filled_by(columns, i => "c{i}").join(";")
  row = "{cell};".repeat(columns - 1) + "{cell}\n"
  Table { text: "{names}\n{row.repeat(records)}", records }
}

// Returns whether the table was loaded, or else refused for lack of room. Any other end panics.
pub fn try_import(port: net.Port, name: Str, table: Table) -> Bool {
  caller = net.connect("127.0.0.1", port)
  var reply = ask(caller, "IMPORT {name}\n{table.text}.\n", _ => {})
  var seen = 0
  if reply.starts_with("OK ready") {
    reply = ask(caller, "CONFIRM\n", _ => { seen += 1 })
  }

  if reply.starts_with("ERR busy ") or reply.starts_with("ERR storage ") { return false }
  if reply != "OK loaded {table.records}, rejected 0, saved recipe {name}" { panic("wrong reply") }
  if seen != table.records { panic("records are missing") }
  true
}

// Confirms this many of the widest headers, or as many as there's room for.
pub fn save_recipes(port: net.Port, count: Int) {
  caller = net.connect("127.0.0.1", port)
  names = List.filled_by(1_000, i => i.zero_pad(250)).join(";")
  for number in 0..count {
    _ = ask(caller, "IMPORT wide-{number}\n{names}\n.\n", _ => {})
    reply = ask(caller, "CONFIRM\n", _ => {})
    if reply.starts_with("ERR storage ") { return }
    if not reply.starts_with("OK loaded 0") { panic("a recipe wasn't saved") }
  }
}
