// Sends the largest tables to the built server in the 512 MB that README.md advises. Each has to be
// loaded in full, or get an ERR line that says why not.
import net
import settings
import tasks
import ./harness { Table, save_recipes, table_of, try_import, with_server }

fn largest(cell: Str) -> Table { table_of(10, 199_999, [cell]) }

fn crowd_the_server(port: net.Port) {
  tables = [largest("1234.50"), largest("($1.50)")]
  loaded = tasks.map_index(8, i => try_import(port, "caller-{i}", tables[i % 2]))
  if not loaded.has(true) { panic("nobody's table was loaded") }
  if not try_import(port, "alone", tables[0]) { panic("a lone caller's table was refused") }
}

fn main() {
  port = settings.port("PORT") else panic("PORT isn't set")
  with_server(port, "512M", () => crowd_the_server(port))
  with_server(port, "512M", () => {
    save_recipes(port, 500)
    _ = try_import(port, "alone", largest("1234.50"))
  })
}
