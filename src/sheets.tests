import ./samples { lines_of }

fn shown(record: Record) -> Text {
  content: Text = match record.content {
    :cells(cells) => cells.join("|")
    :flawed(flaw) => "{flaw}"
  }

  "{record.line}-{record.last_line} {content}"
}

fn records_of(text: Str) -> List<Text> { Sheet(lines_of(text), :comma).records.map(shown) }

test "records keep their line numbers past empty lines and quoted line breaks" {
  expect records_of("\nid,note\n007, a \n\n2,\"x,\n\n\"\"y\"\"\"\n3,")
    == ["3-3 007|a", "4-4 empty", "5-7 2|x,\n\n\"y\"", "8-8 3|"]
}

test "a stray quote or a wrong number of cells costs only its own record" {
  expect records_of("id,note\n1,\"open\n2,b\n3,\"c\"d\"\n4\n5,e,f\n6,g") == [
    "2-2 bad_csv(unclosed_quote)",
    "3-3 2|b",
    "4-4 bad_csv(text_after_quote)",
    "5-5 cell_count(1, 2)",
    "6-6 cell_count(3, 2)",
    "7-7 6|g",
  ]
}

test "a record that isn't UTF-8 is flawed as a whole" {
  var lines = lines_of("id,note\n1,\"caf\n2,b\n\"\n3,c")
  lines[1].push(0xe9)
  expect Sheet(lines, :comma).records.map(shown) == ["2-4 not_utf8", "5-5 3|c"]
}

test "a byte-order mark is dropped, and every column gets a name of its own" {
  header = copy "\u{feff}a;;a;a#3;".bytes
  expect Sheet([header], :semicolon).names == ["a", "#2", "a#3#3", "a#3", "#5"]
}

test "a first line with only a byte-order mark is empty, like any other before the header" {
  mark = copy "\u{feff}".bytes  // `lines_of` would drop it.
  expect Sheet([mark] + lines_of("\na;b"), :semicolon).names == ["a", "b"]
  expect Sheet([mark], :semicolon) fails :no_header
}

test "a table needs a header, and has to be within the limits" {
  expect Sheet(lines_of("\n\n"), :comma) fails :no_header
  expect Sheet(lines_of("\na,\"b"), :comma) fails :bad_header(2, _)
  expect Sheet(lines_of("x".repeat(257)), :comma) fails :long_name
  expect Sheet(lines_of(",".repeat(1_000)), :comma) fails :bad_header(1, :bad_csv(:too_many_cells))

  widest = ",".repeat(999)
  expect Sheet(lines_of(widest + "\nx".repeat(2_000)), :comma).records.size == 2_000
  expect Sheet(lines_of(widest + "\nx".repeat(2_001)), :comma) fails :too_many_cells
}

test "a line break in a cell doesn't count toward the limit on cells" {
  widest = ",".repeat(999)
  two_lines = "\n\"x\ny\""
  expect Sheet(lines_of(widest + two_lines.repeat(2_000)), :comma).records.size == 2_000
  expect Sheet(lines_of(widest + two_lines.repeat(2_001)), :comma) fails :too_many_cells
}

test "what a CSV writer wrote reads back" (rows: List<(Text, Text)>, separator: Separator) {
  // The protocol drops a CR at the end of a line, so this splits at LF alone.
  var text: Text = "a{Char(separator.symbol)}b\n"
  for (a, b) in rows { csv.add_exact_row(edit text, [a, b], separator.symbol, :lf) }
  lines = text.trim_suffix("\n").split('\n').map(line => copy line.bytes)

  contents = Sheet(lines, separator).records.map(record => record.content)
  expect contents == rows.map(((a, b)) => Content.cells([copy a.trim(), copy b.trim()]))
}

table Piece       | written: Str {
  letter          | "x"
  comma           | ","
  quote_mark      | "\""
  open_quote      | ",\""
  line_break      | "\n"
  carriage_return | "\r"
}

// The claims describe the first row of CSV in a record's lines. This tests that there's no second.
test "a record that has cells has nothing else on its lines" (pieces: List<Piece>) {
  text = "a,b\n" + pieces.map(piece => piece.written).join("")
  lines = text.split('\n').map(line => copy line.bytes)
  for record in Sheet(lines, :comma).records {
    if record.content is :cells(cells) {
      rows = csv.rows(lines[record.line - 1..record.last_line].join("\n").utf8_lossy(), ',')
      expect rows.map(row => row.map(cell => copy cell.trim())) == [copy cells]
    }
  }
}

// ## Spaces around quotes

type Spaces = Int where 0 <= it <= 2
data Padded { before: Spaces, pieces: List<Piece>, after: Spaces }

fn Padded.value(self) -> Text { @pieces.map(piece => piece.written).join(" ") }

fn Padded.written(self) -> Text {
  "{" ".repeat(@before)}\"{@value().replace("\"", "\"\"")}\"{" ".repeat(@after)}"
}

test "quoted cells read back, whatever they hold and whatever spaces stand around them" (
  rows: List<(Padded, Padded)>,
  separator: Separator,
) {
  symbol = Char(separator.symbol)
  header = "{each("", "\u{feff}")} \"a\" {symbol} \"b\" "
  text = header + rows.map(((a, b)) => "\n{a.written()}{symbol}{b.written()}").join("")
  sheet = Sheet(text.split('\n').map(line => copy line.bytes), separator)

  expect sheet.names == ["a", "b"]
  expect sheet.records.map(record => record.content)
    == rows.map(((a, b)) => Content.cells([copy a.value().trim(), copy b.value().trim()]))
}

// A slow model of a line with no separator outside quotes: a plain cell, or a quoted one with
// nothing but spaces around it.
fn lone_cell(line: Str) -> Text? {
  if not line.has('"') { return line.trim() }
  inside = try (try line.trim_chars(" ").strip_prefix("\"")).strip_suffix("\"")
  if inside.replace("\"\"", "").has('"') { none } else { inside.replace("\"\"", "\"").trim() }
}

test "only ordinary spaces may stand outside a cell's quotes" {
  var cells: List<Text> = [""]
  for _ in 0..6 {
    cells = cells.flat_map(cell => ["x", "\"", " ", "\t", "\u{a0}"].map(next => "{cell}{next}"))
    for cell in cells {
      for (line, index) in [("{cell},y", 0), ("y,{cell}", 1)] {
        content = read_record([copy line.bytes], 0, :comma).content
        expect (if content is :cells(found) { found.get(index) } else { none }) == lone_cell(cell)
      }
    }
  }
}
