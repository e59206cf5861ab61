// Helpers that the scripts share.
import exec
import net
import streams

// Runs the built server with this limit on its memory and no recipes, until `work` is done.
pub fn with_server<E>(port: net.Port, memory: Str, work: fn() fails E) {
  program = Env.get("PROGRAM") else panic("PROGRAM isn't set")
  command = exec.any_program("env", [
    "STET_MEMORY={memory}",
    copy Str(program),
    "--listen",
    "127.0.0.1:{port}",
    "--data",
    "data-{Random.below(1 << 60)}",
  ])
  :started(server) = exec.start(command, exec.Start { output: :pipe, error: :inherit })
    else panic("the server didn't start")
  if Exec.stream(server, :output)?.next() is none { panic("the server didn't start") }

  work()
  if exec.stop(server, :term, 10s) is not :exited(0) { panic("the server didn't stop cleanly") }
}

// Sends a request, and returns the last line of its reply.
pub fn ask(caller: net.Conn, request: Str) -> Text {
  ask_and_see(caller, request, _ => {})
}

// The same, and `see` is given the lines before the last.
fn ask_and_see(caller: net.Conn, request: Str, see: fn(Str)) -> Text {
  caller.add(request.bytes)
  var lines = streams.LineReader.new(128 << 20)
  while caller.next_line(edit lines) {
    line = lines.line().utf8_lossy()
    if line.cut(' ').0 is "OK" | "ASK" | "ERR" { return line }
    see(line)
  }

  panic("the server closed the connection")
}

pub data Table { text: Text, records: Int }

// Its columns are named c0, c1 and so on, and take these cells in turn. Every record is the same.
pub fn table_of(columns: Int, records: Int, cells: [Str]) -> Table {
  names = List.filled_by(columns, i => "c{i}").join(";")
  row = List.filled_by(columns, i => cells[i % cells.size]).join(";") + "\n"
  Table { text: "{names}\n{row.repeat(records)}", records }
}

pub fn send_table(caller: net.Conn, name: Str, table: Table) -> Text {
  ask(caller, "IMPORT {name}\n{table.text}.\n")
}

fn is_refusal(reply: Str) -> Bool {
  reply.starts_with("ERR busy ") or reply.starts_with("ERR storage ")
}

// Confirms the open import, and returns false if that's refused for lack of room. Otherwise every
// record has to arrive, and pass `is_right`, which is given its position and its line.
pub fn try_confirm(
  caller: net.Conn,
  name: Str,
  table: Table,
  is_right: fn(Int, Str) -> Bool,
) -> Bool {
  var seen = 0
  reply = ask_and_see(caller, "CONFIRM\n", line => {
    if not is_right(seen, line) { panic("wrong record") }
    seen += 1
  })

  if is_refusal(reply) { return false }
  if reply != "OK loaded {table.records}, rejected 0, saved recipe {name}" { panic("wrong reply") }
  if seen != table.records { panic("records are missing") }
  true
}

// Returns whether the table was loaded, or else refused for lack of room. Any other end panics.
pub fn try_import(port: net.Port, name: Str, table: Table) -> Bool {
  caller = net.connect("127.0.0.1", port)
  reply = send_table(caller, name, table)
  if is_refusal(reply) { return false }
  if not reply.starts_with("OK ready") { panic("wrong reply") }
  try_confirm(caller, name, table, (_, _) => true)
}

// Confirms this many of the widest headers, or as many as there's room for.
pub fn save_recipes(port: net.Port, count: Int) {
  caller = net.connect("127.0.0.1", port)
  names = List.filled_by(1_000, i => i.zero_pad(250)).join(";")
  for number in 0..count {
    _ = ask(caller, "IMPORT wide-{number}\n{names}\n.\n")
    reply = ask(caller, "CONFIRM\n")
    if reply.starts_with("ERR storage ") { return }
    if not reply.starts_with("OK loaded 0") { panic("a recipe wasn't saved") }
  }
}
