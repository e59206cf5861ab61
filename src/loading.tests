import ./samples { lines_of }

test "a record is loaded whole, or rejected for its first cell that doesn't fit" {
  sheet = Sheet(lines_of("id;day;fee\n007;3/4/2026;1.234,50\n8;4/13/2026;x\n9\n10;;"), :semicolon)
  entries = load(sheet, [Reading.text, :dmy, :decimal_comma])
  expect entries.map(entry => (entry.line, entry.outcome)) == [
    (2, Outcome.loaded(["007", "2026-04-03", "1234.50"])),
    (3, Outcome.unreadable(1)),
    (4, Outcome.flawed(:cell_count(1, 3))),
    (5, Outcome.loaded(["10", "", ""])),
  ]
  expect count_loaded(entries) == 2
}

test "an identifier that's read as a number is rejected, and doesn't lose its zeros" {
  reading = each(Reading.integer, Reading.decimal_point, Reading.decimal_comma, Reading.decimal)
  expect load(Sheet(lines_of("id\n007"), :tab), [reading])[0].outcome == :unreadable(0)
}
