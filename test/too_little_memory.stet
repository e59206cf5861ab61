// Runs the built server with too little memory for what it's sent. Each table has to be loaded in
// full, or get an ERR line that says why not.
import net
import settings
import tasks
import ./harness { Table, ask, save_recipes, table_of, try_import, with_server }

// Tables that take the most memory at different steps: as they arrive, are split, are loaded, or
// have a record written out.
fn shapes() -> List<Table> {
  [
    table_of(1, 199_999, ["x".repeat(80)]),
    table_of(1, 1, ["x".repeat(15 << 20)]),
    table_of(10, 50_000, ["1234.50"]),
    table_of(1, 1, ["\u{1}".repeat(8 << 20)]),
  ]
}

// Wherever the memory runs out, and whoever has taken it, every caller is told. That includes those
// who find no connection free. The server then goes on.
fn run_short(port: net.Port, tables: [Table]) {
  for i, table in tables { _ = try_import(port, "alone-{i}", table) }
  _ = tasks.map_index(tables.size, i => try_import(port, "together-{i}", tables[i]))

  _ = tasks.sleep(200ms)  // for the server to see that those callers have gone
  if not ask(net.connect("127.0.0.1", port), "RECIPES\n").starts_with("OK ") {
    panic("the server didn't recover")
  }
}

fn main() {
  port = settings.port("PORT") else panic("PORT isn't set")
  tables = shapes()
  for (memory, recipes) in [
    ("64M", 0),
    ("96M", 0),
    ("128M", 0),
    ("128M", 1_000),
    ("192M", 200),
    ("256M", 0),
  ] {
    with_server(port, memory, () => {
      save_recipes(port, recipes)
      run_short(port, tables)
    })
  }
}
