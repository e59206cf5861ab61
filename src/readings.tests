// Lists each reading that fits the cell, with its value.
fn values_of(cell: Str) -> Text {
  Reading.all.filter_map(reading => "{reading.name}={try reading.read(cell)}").join(" ")
}

expect values_of("007") == "text=007"
expect values_of("42") == "integer=42 decimal_point=42 decimal_comma=42 decimal=42 text=42"
expect values_of("1,234") == "decimal_point=1234 decimal_comma=1.234 text=1,234"
expect values_of("1,50") == "decimal_comma=1.50 decimal=1.50 text=1,50"
expect values_of("1.50") == "decimal_point=1.50 decimal=1.50 text=1.50"

test "each date reading has the order and the century that its name says" {
  expect values_of("03/04/2026")
    == "dmy=2026-04-03 mdy=2026-03-04 dmy_20xx=2026-04-03 mdy_20xx=2026-03-04 "
      + "dmy_19xx=2026-04-03 mdy_19xx=2026-03-04 text=03/04/2026"
  expect values_of("03/04/26")
    == "dmy_20xx=2026-04-03 mdy_20xx=2026-03-04 dmy_19xx=1926-04-03 mdy_19xx=1926-03-04 text=03/04/26"
  expect values_of("04/13/26")
    == "mdy_20xx=2026-04-13 date_20xx=2026-04-13 mdy_19xx=1926-04-13 date_19xx=1926-04-13 text=04/13/26"
}

test "an empty cell fits every reading, and no other cell is loaded as empty" (
  reading: Reading,
  cell: Text,
) {
  expect (reading.read(cell) == "") == cell.is_empty()
}

test "opposites come in pairs of one kind" {
  reading = each(Reading.all)
  if reading.opposite() is some(other) {
    expect other != reading and other.kind == reading.kind and other.opposite() == reading
  }
}
