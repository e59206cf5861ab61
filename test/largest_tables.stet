// Runs the largest tables through the built server over real sockets, and checks each question and
// record. It also checks the limits on size, and that a busy caller doesn't hold up a new one.
import net
import settings
import streams
import tasks
import ./harness { Table, ask, send_table, table_of, try_confirm, with_server }

const header = "id;day;fee;a;b;c;d;e;f;note\n"
const record_count = 199_999
const note = "x".repeat(37)

fn row(number: Int) -> Text {
  "{number.zero_pad(7)};{number % 12 + 1}/03/2026;1.234,{(number % 100).zero_pad(2)};1;2;3;4;5;6;{note}\n"
}

fn record(number: Int) -> Text {
  "RECORD {number + 2} \{\"id\":\"{number.zero_pad(7)}\","
    + "\"day\":\"2026-03-{(number % 12 + 1).zero_pad(2)}\","
    + "\"fee\":\"1234.{(number % 100).zero_pad(2)}\","
    + `"a":"1","b":"2","c":"3","d":"4","e":"5","f":"6",`
    + "\"note\":\"{note}\"}"
}

// Confirms a table from `table_of`, whose columns have to load as these values in turn.
fn confirm_as(caller: net.Conn, name: Str, table: Table, columns: Int, values: [Str]) {
  cells = List.filled_by(columns, i => "\"c{i}\":{values[i % values.size]}").join(",")
  if not try_confirm(caller, name, table, (_, line) => line.ends_with(" \{{cells}}")) {
    panic("there was no room")
  }
}

fn import_largest(port: net.Port, name: Str, table: Table) {
  caller = net.connect("127.0.0.1", port)
  if send_table(caller, name, table) != "ASK 2 dmy mdy text" { panic("wrong question") }
  if not ask(caller, "ANSWER 2 dmy\n").starts_with("OK ready") { panic("not ready") }
  if not try_confirm(caller, name, table, (number, line) => line == record(number)) {
    panic("there was no room")
  }
}

// The largest table arrives under a recipe whose every column is text that nobody chose.
fn outgrow_text(port: net.Port, table: Table) {
  caller = net.connect("127.0.0.1", port)
  _ = ask(caller, "IMPORT words\n{header}{"x;".repeat(9)}x\n.\n")
  _ = ask(caller, "CONFIRM\n")
  if send_table(caller, "words", table) != "ASK 2 text dmy mdy" {
    panic("outgrown text wasn't asked about")
  }
}

// As many cells as a table can have, where only the last of them contradicts 999 saved marks.
fn contradict_marks(port: net.Port) {
  caller = net.connect("127.0.0.1", port)
  _ = send_table(caller, "marks", table_of(1_000, 1, List.filled(999, Str("1,5")) + [""]))
  _ = ask(caller, "CONFIRM\n")

  most = table_of(1_000, 1_999, List.filled(999, Str("1,250")) + [""])
  table = Table { text: "{most.text}{"1,250;".repeat(999)}2.5\n", records: 2_000 }
  if send_table(caller, "marks", table) != "ASK recipe keep forget" {
    panic("a contradicted recipe wasn't asked about")
  }
}

// As many cells as a table can have, half of them NULL, and as many markers as a recipe can have.
fn mark_missing(port: net.Port) {
  caller = net.connect("127.0.0.1", port)
  table = table_of(1_000, 2_000, ["NULL", "7"])
  if send_table(caller, "nulls", table) != "ASK missing yes no" {
    panic("a candidate wasn't asked about")
  }

  _ = ask(caller, "ANSWER missing yes\n")
  for n in 0..10 { _ = ask(caller, "MISSING all yes {n.zero_pad(64)}\n") }

  if not ask(caller, "MISSING all yes 7\n").starts_with("ERR quota ") {
    panic("an eleventh marker was accepted")
  }

  confirm_as(caller, "nulls", table, 1_000, ["null", `"7"`])
  _ = send_table(caller, "nulls", table)
  confirm_as(caller, "nulls", table, 1_000, ["null", `"7"`])
}

// As many cells as a table can have, each of them an amount with a currency sign.
fn import_amounts(port: net.Port) {
  caller = net.connect("127.0.0.1", port)
  table = table_of(10, record_count, ["($1.5)", "9,90€"])
  if not send_table(caller, "amounts", table).starts_with("OK ready") {
    panic("amounts were asked about")
  }

  confirm_as(caller, "amounts", table, 10, [`"-1.5"`, `"9.90"`])
}

fn expect_too_large(port: net.Port, table: Str) {
  reply = ask(net.connect("127.0.0.1", port), "IMPORT large\n{table}.\n")
  if not reply.starts_with("ERR too-large ") { panic("a table over the limit wasn't refused") }
}

// One caller sends a second or two of work at once, and new callers connect meanwhile. Its table is
// small enough to be worked on in the thread that serves the connections.
fn expect_turns(port: net.Port) {
  busy = net.connect("127.0.0.1", port)
  _ = ask(busy, "IMPORT small\nday\n{"13/04/2026\n".repeat(8_000)}.\n")

  (busy_time, waits) = tasks.all(
    () => time_of(() => {
      busy.add("{"STATUS\n".repeat(4_000)}QUIT\n".bytes)
      var lines = streams.LineReader.new(1 << 20)
      while busy.next_line(edit lines) {}
    }),
    () => tasks.map_index(5, i => {
      _ = tasks.sleep(100ms * i)
      time_of(() => {
        reply = ask(net.connect("127.0.0.1", port), "RECIPES\n")
        if not reply.starts_with("OK ") { panic("a new caller was refused") }
      })
    }),
  )

  if waits.any(wait => wait > busy_time / 2) { panic("one caller's commands held up a new caller") }
}

fn time_of<E>(work: fn() fails E) -> Duration fails E {
  start = Clock.monotonic()
  work()
  Clock.monotonic() - start
}

fn main() {
  port = settings.port("PORT") else panic("PORT isn't set")
  with_server(port, "1G", () => run_checks(port))
}

fn run_checks(port: net.Port) {
  text = header + List.filled_by(record_count, row).join("")
  table = Table { text, records: record_count }
  _ = tasks.map_index(5, i => import_largest(port, "caller-{i}", table))
  outgrow_text(port, table)
  contradict_marks(port)
  mark_missing(port)
  import_amounts(port)

  expect_turns(port)

  expect_too_large(port, "a\n".repeat(200_001))
  expect_too_large(port, "{"a".repeat(1_023)}\n".repeat(16 << 10) + "\n")
}
