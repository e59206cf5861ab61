// Runs the built server over real sockets, with the largest tables and too little memory for all of
// them at once. It starts in an empty folder, with the program's path in PROGRAM and a free port in
// PORT.
import net
import settings
import streams
import tasks
import ./harness { ask, with_server }

const header = "id;day;fee;a;b;c;d;e;f;note\n"
const record_count = 199_999
const note = "x".repeat(37)

fn row(number: Int) -> Text {
  "{number.zero_pad(7)};{number % 12 + 1}/03/2026;1.234,{(number % 100).zero_pad(2)};1;2;3;4;5;6;{note}\n"
}

fn record(number: Int) -> Text {
  "RECORD {number + 2} \{\"id\":\"{number.zero_pad(7)}\","
    + "\"day\":\"2026-03-{(number % 12 + 1).zero_pad(2)}\","
    + "\"fee\":\"1234.{(number % 100).zero_pad(2)}\","
    + `"a":"1","b":"2","c":"3","d":"4","e":"5","f":"6",`
    + "\"note\":\"{note}\"}"
}

fn import_largest(port: net.Port, name: Str, table: Str) {
  caller = net.connect("127.0.0.1", port)
  if ask(caller, "IMPORT {name}\n{table}.\n", _ => {}) != "ASK 2 dmy mdy text" {
    panic("wrong question")
  }

  if not ask(caller, "ANSWER 2 dmy\n", _ => {}).starts_with("OK ready") { panic("not ready") }

  var seen = 0
  summary = ask(caller, "CONFIRM\n", line => {
    if line != record(seen) { panic("wrong record") }
    seen += 1
  })

  if seen != record_count { panic("records are missing") }
  if summary != "OK loaded {seen}, rejected 0, saved recipe {name}" { panic("wrong summary") }
}

// The largest table arrives under a recipe whose every column is text that nobody chose.
fn outgrow_text(port: net.Port, table: Str) {
  caller = net.connect("127.0.0.1", port)
  _ = ask(caller, "IMPORT words\n{header}{"x;".repeat(9)}x\n.\n", _ => {})
  _ = ask(caller, "CONFIRM\n", _ => {})
  if ask(caller, "IMPORT words\n{table}.\n", _ => {}) != "ASK 2 text dmy mdy" {
    panic("outgrown text wasn't asked about")
  }
}

// As many cells as a table can have, where only the last of them contradicts 999 saved marks.
fn contradict_marks(port: net.Port) {
  caller = net.connect("127.0.0.1", port)
  names = List.filled_by(1_000, i => "c{i}").join(";")
  _ = ask(caller, "IMPORT marks\n{names}\n{"1,5;".repeat(999)}\n.\n", _ => {})
  _ = ask(caller, "CONFIRM\n", _ => {})

  amounts = "1,250;".repeat(999)
  table = "{names}\n{"{amounts}\n".repeat(1_999)}{amounts}2.5\n"
  if ask(caller, "IMPORT marks\n{table}.\n", _ => {}) != "ASK recipe keep forget" {
    panic("a contradicted recipe wasn't asked about")
  }
}

// As many cells as a table can have, half of them NULL, and as many markers as a recipe can have.
fn mark_missing(port: net.Port) {
  caller = net.connect("127.0.0.1", port)
  names = List.filled_by(1_000, i => "c{i}").join(";")
  table = "{names}\n{"{"NULL;7;".repeat(499)}NULL;7\n".repeat(2_000)}"
  if ask(caller, "IMPORT nulls\n{table}.\n", _ => {}) != "ASK missing yes no" {
    panic("a candidate wasn't asked about")
  }

  _ = ask(caller, "ANSWER missing yes\n", _ => {})
  for n in 0..10 {
    _ = ask(caller, "MISSING all yes {n.zero_pad(64)}\n", _ => {})
  }

  if not ask(caller, "MISSING all yes 7\n", _ => {}).starts_with("ERR quota ") {
    panic("an eleventh marker was accepted")
  }

  cells = List.filled_by(1_000, i => "\"c{i}\":{if i % 2 == 0 { "null" } else { `"7"` }}").join(",")
  for is_saved in [false, true] {
    if is_saved {
      _ = ask(caller, "IMPORT nulls\n{table}.\n", _ => {})
    }

    summary = ask(caller, "CONFIRM\n", line => {
      if not line.ends_with(" \{{cells}}") { panic("wrong record") }
    })

    if summary != "OK loaded 2000, rejected 0, saved recipe nulls" { panic("wrong summary") }
  }
}

// As many cells as a table can have, each of them an amount with a currency sign.
fn import_amounts(port: net.Port) {
  caller = net.connect("127.0.0.1", port)
  names = List.filled_by(10, i => "c{i}").join(";")
  table = "{names}\n{"{"($1.5);9,90€;".repeat(4)}($1.5);9,90€\n".repeat(record_count)}"
  if not ask(caller, "IMPORT amounts\n{table}.\n", _ => {}).starts_with("OK ready") {
    panic("amounts were asked about")
  }

  cells =
    List.filled_by(10, i => "\"c{i}\":\"{if i % 2 == 0 { "-1.5" } else { "9.90" }}\"").join(",")
  summary = ask(caller, "CONFIRM\n", line => {
    if not line.ends_with(" \{{cells}}") { panic("wrong record") }
  })

  if summary != "OK loaded {record_count}, rejected 0, saved recipe amounts" {
    panic("wrong summary")
  }
}

fn expect_too_large(port: net.Port, table: Str) {
  reply = ask(net.connect("127.0.0.1", port), "IMPORT large\n{table}.\n", _ => {})
  if not reply.starts_with("ERR too-large ") { panic("a table over the limit wasn't refused") }
}

// One caller sends a second or two of work at once, and new callers connect meanwhile. Its table is
// small enough to be worked on in the thread that serves the connections.
fn expect_turns(port: net.Port) {
  busy = net.connect("127.0.0.1", port)
  _ = ask(busy, "IMPORT small\nday\n{"13/04/2026\n".repeat(8_000)}.\n", _ => {})

  (busy_time, waits) = tasks.all(
    () => time_of(() => {
      busy.add("{"STATUS\n".repeat(4_000)}QUIT\n".bytes)
      var lines = streams.LineReader.new(1 << 20)
      while busy.next_line(edit lines) {}
    }),
    () => tasks.map_index(5, i => {
      _ = tasks.sleep(100ms * i)
      time_of(() => {
        reply = ask(net.connect("127.0.0.1", port), "RECIPES\n", _ => {})
        if not reply.starts_with("OK ") { panic("a new caller was refused") }
      })
    }),
  )

  if waits.any(wait => wait > busy_time / 2) { panic("one caller's commands held up a new caller") }
}

fn time_of<E>(work: fn() fails E) -> Duration fails E {
  start = Clock.monotonic()
  work()
  Clock.monotonic() - start
}

fn main() {
  port = settings.port("PORT") else panic("PORT isn't set")
  with_server(port, "1G", () => run_checks(port))
}

fn run_checks(port: net.Port) {
  table = header + List.filled_by(record_count, row).join("")
  _ = tasks.map_index(5, i => import_largest(port, "caller-{i}", table))
  outgrow_text(port, table)
  contradict_marks(port)
  mark_missing(port)
  import_amounts(port)

  expect_turns(port)

  expect_too_large(port, "a\n".repeat(200_001))
  expect_too_large(port, "{"a".repeat(1_023)}\n".repeat(16 << 10) + "\n")
}
