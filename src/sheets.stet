// Splits a table's lines into a header and records. Lines are numbered from 1.
import csv
import ./markers { Ruling }
import ./padding

// These limits bound the memory of one import.
pub const max_columns = 1_000
pub const max_cells = 2_000_000
pub const max_name_bytes = 256

pub type Line = List<u8>

pub table Separator | symbol: csv.Separator {
  comma             | ','
  semicolon         | ';'
  tab               | '\t'
  bar               | '|'
}

// Why a record has no cells to load.
pub type Flaw = empty | not_utf8 | bad_csv(csv.ErrorKind) | cell_count(found: Size, expected: Size)

// Cells have no spaces around them.
pub type Content = cells(List<Text>) | flawed(Flaw)

// A record has several lines if a quoted cell has a line break in it.
pub data Record { line: Int, last_line: Int, content: Content }

pub type Sheet {
  pub readonly separator: Separator,
  pub readonly names: List<Text>,
  pub readonly header_last_line: Int,
  pub readonly records: List<Record>,
}
  // A record has one cell for each column, or else a flaw.
  claim every record in @records {
    if record.content is :cells(cells) { cells.size == @names.size }
  }

  // No value hides another in a record, and no reading hides another in a recipe.
  claim every i in 0..@names.size {
    every j in 0..i { @names[j] != @names[i] }
  }

// Why a whole table is refused.
pub type TableError = no_header | bad_header(line: Int, flaw: Flaw) | long_name | too_many_cells

// Whether the records cover the lines after `start` up to `end`, in order, with no gap or overlap.
pub spec fn cover(records: [Record], start: Int, end: Int) -> Bool {
  if records.size == 0 { return start == end }
  records[0].line == start + 1
    and records[records.size - 1].last_line == end
    and (every i in 0..records.size { records[i].line <= records[i].last_line })
    and (every i in 1..records.size { records[i].line == records[i - 1].last_line + 1 })
}

spec fn has_unpaired_quote(line: [u8]) -> Bool { line.count(c => c == '"') % 2 == 1 }

// Whether `line` leaves a quote open, and `last_line` is the next line that could close it.
spec fn is_quoted_span(lines: [Line], line: Int, last_line: Int) -> Bool {
  1 <= line < last_line <= lines.size
    and has_unpaired_quote(lines[line - 1])
    and has_unpaired_quote(lines[last_line - 1])
    and every i in line..last_line - 1 { not has_unpaired_quote(lines[i]) }
}

// What the CSV reader sees of these bytes, which has no spaces outside a cell's quotes.
spec fn csv_text(bytes: [u8], separator: Separator) -> [u8] {
  strict = padding.unpadded(bytes, bytes.size, separator.symbol)
  csv.skip_to_record(csv.without_bom(strict.utf8_lossy(), true), false)
}

spec fn is_csv_row(bytes: [u8], separator: Separator) -> Bool {
  csv_text(bytes, separator) != ""
    and csv.is_record(csv_text(bytes, separator), separator.symbol, max_columns)
}

// Whether `content` has the cells that CSV's rules find in `bytes`, or else a flaw that's there.
spec fn is_content_of(content: Content, bytes: [u8], separator: Separator) -> Bool {
  written = csv.cells_of(csv_text(bytes, separator), separator.symbol)
  match content {
    :cells(cells) => is_csv_row(bytes, separator)
      and is_utf8(bytes)
      and cells.size == written.size
      and every i in 0..cells.size { cells[i].bytes == written[i].trim() }
    :flawed(:empty) => csv_text(bytes, separator) == ""
    :flawed(:bad_csv(_)) => not is_csv_row(bytes, separator)
    :flawed(:not_utf8) => is_csv_row(bytes, separator) and not is_utf8(bytes)
    :flawed(:cell_count(found, expected)) =>
      is_csv_row(bytes, separator) and found == written.size and found != expected
  }
}

// Whether a record holds what its own lines say. It has several lines exactly when a quoted span
// begins on its first line, and is a row of CSV.
spec fn is_read_from(record: Record, lines: [Line], separator: Separator) -> Bool {
  Record { line, last_line, content } = record
  1 <= line <= last_line <= lines.size
    and is_content_of(content, lines[line - 1..last_line].join("\n"), separator)
    and every end in line + 1..=lines.size {
      (end == last_line)
        == (is_quoted_span(lines, line, end)
          and is_csv_row(lines[line - 1..end].join("\n"), separator))
    }
}

// How many records there are after the first `done` lines.
spec fn count_records(lines: [Line], done: Int, separator: Separator) -> Int {
  decreases lines.size - done
  claim result >= 0

  if not (0 <= done < lines.size) { return 0 }
  last_line = read_record(lines, done, separator).last_line.clamp(done + 1, lines.size)
  1 + count_records(lines, last_line, separator)
}

pub fn Sheet.new(lines: [Line], separator: Separator) -> Sheet fails TableError {
  // **No line is lost.** Each line after the header is in exactly one record.
  claim if succeeds { cover(result.records, result.header_last_line, lines.size) }

  // **No record takes another's lines,** or is called flawed when it isn't.
  claim if succeeds {
    result.separator == separator and every record in result.records {
      is_read_from(record, lines, separator)
        and (if record.content is :flawed(:cell_count(_, expected)) {
          expected == result.names.size
        })
    }
  }

  // The header takes only its own lines. A table with a good one is only refused for its size.
  claim if read_header(lines, separator) returns header and column_names(header) returns names {
    fails == (names.size * count_records(lines, header.last_line, separator) > 2_000_000)
  }

  claim if succeeds {
    header = read_header(lines, separator)
    result.header_last_line == header.last_line and result.names == column_names(header)
  }

  header = read_header(lines, separator)
  names = column_names(header)
  var records = List<Record>(), done = header.last_line
  while done < lines.size {
    invariant names.size * records.size <= max_cells
    invariant records.size + count_records(lines, done, separator)
      == count_records(lines, header.last_line, separator)

    if names.size * (records.size + 1) > max_cells {
      spec total = count_records(lines, header.last_line, separator)
      prove total >= records.size + 1
      prove names.size * total >= names.size * (records.size + 1)
      fail TableError.too_many_cells
    }

    var record = read_record(lines, done, separator)
    if record.content is :cells(cells) and cells.size != names.size {
      record.content = :flawed(:cell_count(cells.size, names.size))
    }

    done = record.last_line
    records.push(record)
  }

  Sheet { separator, names, header_last_line: header.last_line, records }
}

// The header is the first record that isn't an empty line.
pub fn read_header(lines: [Line], separator: Separator) -> Record fails TableError {
  claim fails == every line in lines { csv_text(line, separator) == "" }
  claim if succeeds {
    is_read_from(result, lines, separator)
      and csv_text(lines[result.line - 1], separator) != ""
      and every i in 0..result.line - 1 { csv_text(lines[i], separator) == "" }
  }

  start = lines.find_where(line => split_cells(line, separator) is not :flawed(:empty))
    else fail TableError.no_header
  read_record(lines, start, separator)
}

// Reads the record that begins at `lines[start]`. If a quote isn't properly closed, the record is
// only that line, so that one stray quote doesn't take the records after it.
pub fn read_record(lines: [Line], start: Int, separator: Separator) -> Record {
  require 0 <= start < lines.size
  claim result.line == start + 1 and result.line <= result.last_line <= lines.size
  claim is_read_from(result, lines, separator) and result.content is not :flawed(:cell_count(_, _))

  line = start + 1
  if has_odd_quotes(lines[start]) and lines[line..].find_where(has_odd_quotes) is some(offset) {
    last_line = line + offset + 1
    content = split_cells(lines[start..last_line].join("\n"), separator)
    if content is :cells(_) | :flawed(:not_utf8) { return Record { line, last_line, content } }
  }

  Record { line, last_line: line, content: split_cells(lines[start], separator) }
}

fn has_odd_quotes(line: Line) -> Bool { line.count(c => c == '"') % 2 == 1 }

// The quoting is checked before the encoding, since it decides where the record ends.
fn split_cells(bytes: [u8], separator: Separator) -> Content {
  claim is_content_of(result, bytes, separator) and result is not :flawed(:cell_count(_, _))
  claim (result is :flawed(:empty)) == (csv_text(bytes, separator) == "")

  text = padding.remove(bytes, separator.symbol).utf8_lossy()
  var reader = csv.reader(text, separator.symbol)
  reader.max_cells = max_columns
  has_row = reader.next() catch e { return :flawed(:bad_csv(e.kind)) }
  if not has_row { return :flawed(:empty) }
  if bytes.utf8() is none { return :flawed(:not_utf8) }
  :cells(reader.row.map(cell => copy cell.trim()))
}

// Whether the names all differ, and are the header's cells wherever those can serve.
spec fn are_names_for(names: [Text], cells: [Text]) -> Bool {
  names.size == cells.size and every i in 0..cells.size {
    (every j in 0..i { names[j] != names[i] })
      and (cells[i].is_empty() or names[i] == cells[i] or any j in 0..i { cells[j] == cells[i] })
  }
}

// A blank or repeated name gets its column's number, so that no value hides another in a record.
pub fn column_names(header: Record) -> List<Text> fails TableError {
  claim succeeds
    == (header.content is :cells(cells) and every cell in cells { cell.size <= max_name_bytes })
  claim if succeeds {
    header.content is :cells(cells) and are_names_for(result, cells)
  }

  cells = match header.content {
    :cells(found) => found
    :flawed(flaw) => fail TableError.bad_header(header.line, flaw)
  }

  if cells.any(cell => cell.size > max_name_bytes) { fail TableError.long_name }

  var names = List<Text>(), taken = Set.of(cells)
  for index, cell in cells {
    invariant every name in names { taken.has(name) }
    invariant every other in cells { taken.has(other) }
    invariant every i in 0..index { names[i] == cells[i] or not cells.has(names[i]) }

    var name = copy cell
    if name.is_empty() or names.has(name) {
      while taken.has(name) { name.add("#{index + 1}") }
      taken.add(name)
    }

    names.push(name)
  }

  names
}

// Whether `record` is `written` with each cell that's a marker of its column emptied.
pub spec fn is_emptied(record: Record, written: Record, rulings: [List<Ruling>]) -> Bool {
  record.line == written.line and record.last_line == written.last_line and match written.content {
    :flawed(_) => record.content == written.content
    :cells(sent) => record.content is :cells(cells)
      and cells.size == sent.size == rulings.size
      and every i in 0..sent.size {
        if markers.marks(rulings[i], sent[i]) { cells[i].is_empty() } else { cells[i] == sent[i] }
      }
  }
}

// Returns the sheet with each column's markers emptied, so that no later rule can tell them from
// cells that were sent empty.
pub fn Sheet.without_markers(take self, rulings: [List<Ruling>]) -> Sheet {
  require rulings.size == @names.size

  // **Every marker is emptied,** and nothing else changes.
  claim result.separator == old @separator
    and result.names == old @names
    and result.header_last_line == old @header_last_line
    and result.records.size == (old @records).size
  claim every row in 0..result.records.size {
    is_emptied(result.records[row], (old @records)[row], rulings)
  }

  for edit record in @records { empty_markers(edit record, rulings) }

  self
}

fn empty_markers(edit record: Record, rulings: [List<Ruling>]) {
  require if record.content is :cells(cells) { cells.size == rulings.size }
  claim is_emptied(record, old record, rulings)

  if edit record.content is :cells(cells) {
    for index, edit cell in cells {
      if markers.is_marker(rulings[index], cell) { cell.clear() }
    }
  }
}

// One column of the records that have cells. `lines[i]` is the line of the record with `cells[i]`.
pub data Column { cells: List<Str>, lines: List<Int> }

pub fn Sheet.column(self, index: Int) -> Column {
  require 0 <= index < @names.size

  // **A column is whole.** It has its own cell from every record that has cells, and no others.
  spec rows = @records.filter(record => record.content is :cells(_))
  claim result.cells.size == rows.size and result.lines.size == rows.size
  claim every i in 0..rows.size {
    rows[i].content is :cells(cells)
      and result.cells[i] == cells[index]
      and result.lines[i] == rows[i].line
  }

  var column = Column { cells: [], lines: [] }
  for record in @records {
    if record.content is :cells(cells) {
      column.cells.push(cells[index])
      column.lines.push(record.line)
    }
  }

  column
}
