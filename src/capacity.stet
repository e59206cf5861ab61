// Shares the server's memory and cores among imports. A table takes many times its own size once
// it's split into cells, so a large one waits for room, and holds it until its dialogue ends.
import cores
import runtime
import server/listener
import server/slots
import ./sheets { Line, Separator }

pub const max_table_bytes = 16 << 20
pub const max_table_lines = 200_000

// Every connection may hold a table as it was sent, which is also enough to import a small one.
pub const memory_per_connection = 2 * max_table_bytes
const small_import_memory = 4 << 20
const assumed_memory_limit = 4 << 30  // for a process that has none
const max_wait = 60s

// What an import of these lines may take at its peak, whichever separator it ends up with.
pub type Footprint { bytes: Size }

// The factors are rounded up from measurements of the largest tables, of several shapes.
pub fn Footprint.new(lines: [Line]) -> Footprint {
  separators = lines.sum(line => line.count(c => Separator.all.any(it => it.symbol == c)))
  cells = min(separators + lines.size, sheets.max_cells)
  Footprint { bytes: 14 * lines.sum(line => line.size) + 130 * cells + 200 * lines.size }
}

fn Footprint.is_small(self) -> Bool { @bytes <= small_import_memory }

// Runs a whole dialogue once there's room for it. Returns none if there wasn't any in time.
pub fn Footprint.with_room<R, E>(self, dialogue: fn() -> R fails E) -> R? fails E {
  if @is_small() { return dialogue() }
  room = (runtime.read(:memory_limit) else assumed_memory_limit) / 2
  slots.run_when_free_by_size("imports", @bytes, room, max_wait, dialogue)
}

// A large table takes seconds, so it's worked on in another thread. A small one stays on this
// thread, where it doesn't have to queue behind the large ones.
pub fn Footprint.compute<R: Copy + Owned, E: Copy>(self, work: pure fn() -> R fails E) -> R {
  if @is_small() { return work() }
  cores.compute(work) else fail listener.EndReason.aborted
}
