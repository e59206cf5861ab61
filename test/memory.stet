// Runs the built server with too little memory for what it's sent. Each table has to be loaded in
// full, or get an ERR line that says why not.
import net
import settings
import tasks
import ./harness { ask, with_server }

data Table { text: Text, records: Int }

fn table_of(columns: Int, records: Int, cell: Str) -> Table {
  names = List.filled_by(columns, i => "c{i}").join(";")
  row = "{cell};".repeat(columns - 1) + "{cell}\n"
  Table { text: "{names}\n{row.repeat(records)}", records }
}

fn largest(cell: Str) -> Table { table_of(10, 199_999, cell) }

// Returns whether the table was loaded, or else refused for lack of room. Any other end panics.
fn try_import(port: net.Port, name: Str, table: Table) -> Bool {
  caller = net.connect("127.0.0.1", port)
  var reply = ask(caller, "IMPORT {name}\n{table.text}.\n", _ => {})
  var seen = 0
  if reply.starts_with("OK ready") {
    reply = ask(caller, "CONFIRM\n", _ => { seen += 1 })
  }

  if reply.starts_with("ERR busy ") or reply.starts_with("ERR storage ") { return false }
  if reply != "OK loaded {table.records}, rejected 0, saved recipe {name}" { panic("wrong reply") }
  if seen != table.records { panic("records are missing") }
  true
}

fn crowd_the_server(port: net.Port) {
  tables = [largest("1234.50"), largest("($1.50)")]
  loaded = tasks.map_index(8, i => try_import(port, "caller-{i}", tables[i % 2]))
  if not loaded.has(true) { panic("nobody's table was loaded") }
  if not try_import(port, "alone", tables[0]) { panic("a lone caller's table was refused") }
}

// Confirms this many of the widest headers, or as many as there's room for.
fn save_recipes(port: net.Port, count: Int) {
  caller = net.connect("127.0.0.1", port)
  names = List.filled_by(1_000, i => i.zero_pad(250)).join(";")
  for number in 0..count {
    _ = ask(caller, "IMPORT wide-{number}\n{names}\n.\n", _ => {})
    reply = ask(caller, "CONFIRM\n", _ => {})
    if reply.starts_with("ERR storage ") { return }
    if not reply.starts_with("OK loaded 0") { panic("a recipe wasn't saved") }
  }
}

// Tables that take the most memory at different steps: as they arrive, are split, are loaded, or
// have a record written out.
fn shapes() -> List<Table> {
  [
    table_of(1, 199_999, "x".repeat(80)),
    table_of(1, 1, "x".repeat(15 << 20)),
    table_of(10, 50_000, "1234.50"),
    table_of(1, 1, "\u{1}".repeat(8 << 20)),
  ]
}

// Wherever the memory runs out, and whoever has taken it, every caller is told. That includes those
// who find no connection free. The server then goes on.
fn run_short(port: net.Port, tables: [Table]) {
  for i, table in tables { _ = try_import(port, "alone-{i}", table) }
  _ = tasks.map_index(tables.size, i => try_import(port, "together-{i}", tables[i]))

  _ = tasks.sleep(200ms)  // for the server to see that those callers have gone
  if not ask(net.connect("127.0.0.1", port), "RECIPES\n", _ => {}).starts_with("OK ") {
    panic("the server didn't recover")
  }
}

fn main() {
  port = settings.port("PORT") else panic("PORT isn't set")
  tables = shapes()
  for (memory, recipes) in [
    ("64M", 0),
    ("96M", 0),
    ("128M", 0),
    ("128M", 1_000),
    ("192M", 200),
    ("256M", 0),
  ] {
    with_server(port, memory, () => {
      save_recipes(port, recipes)
      run_short(port, tables)
    })
  }

  with_server(port, "512M", () => crowd_the_server(port))
  with_server(port, "512M", () => {
    save_recipes(port, 500)
    _ = try_import(port, "alone", largest("1234.50"))
  })
}
