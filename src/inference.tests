import ./samples { Cell }

// The cells are separated by bars.
fn verdict_on(column: Str) -> Text {
  match infer(column.split('|').list()) {
    :settled(reading) => reading.name
    :open(choices) => "ask " + choices.map(choice => choice.name).join(" ")
  }
}

test "dates" {
  for (column, verdict) in [
    ("03/04/2026|05/06/2026", "ask dmy mdy text"),
    ("03/04/2026|13/04/2026|", "dmy"),
    ("04/13/2026|03/04/2026", "mdy"),
    ("2026-03-04|05/05/2026", "date"),
    ("13/04/2026|04/14/2026", "date"),
    ("13/04/2026|04/14/2026|03/04/2026", "ask dmy mdy date text"),
    ("2026-03-04|n/a", "ask date text"),
    ("13/04/2026|31/02/2026", "ask dmy text"),
    ("13/04/26", "ask dmy_20xx dmy_19xx text"),
    ("03/04/26", "ask dmy_20xx mdy_20xx dmy_19xx mdy_19xx text"),
    ("29/02/00|15/06/85", "ask dmy_20xx text"),
    ("03/04/2026|soon|later", "text"),
  ] {
    expect verdict_on(column) == verdict
  }
}

test "amounts" {
  for (column, verdict) in [
    ("1|-20|", "integer"),
    ("1,234|12", "ask decimal_point decimal_comma text"),
    ("1.234", "ask decimal_point decimal_comma"),
    ("1,234|12,5", "decimal_comma"),
    ("1,234|12.50", "decimal_point"),
    ("1,234,567|12", "decimal_point"),
    ("+5.00|-3.10", "decimal_point"),
    ("1,50|2.50", "decimal"),
    ("1,50|2.50|1,234", "ask decimal_point decimal_comma decimal text"),
    ("1|2|n/a", "ask integer text"),
  ] {
    expect verdict_on(column) == verdict
  }
}

test "identifiers" {
  for (column, verdict) in [
    ("|", "text"),
    ("120|121|007", "text"),
    ("120|121|007|A12", "text"),
    ("123456789012345678901234567890", "integer"),
    ("+4915112345678|+351912345678", "ask decimal text"),
    ("12.345.678|23.456.789", "ask decimal_comma text"),
    ("12,50|13,00|007", "ask decimal_comma text"),
    ("01-01-0001|01-13-0042", "ask mdy text"),
    ("0001.1.1|0042.3.7", "ask date text"),
    ("0001-01-01|13/04/2026", "dmy"),
  ] {
    expect verdict_on(column) == verdict
  }
}

test "amounts with a currency sign" {
  for (column, verdict) in [
    ("¥1200|¥80", "decimal"),
    ("¥1200|80|", "decimal"),
    ("+$5|1 200 $", "decimal"),
    ("12.345.678 €|23.456.789 €", "decimal_comma"),
    ("$5|€5", "ask decimal text"),
    ("+$5|1 200 €", "ask decimal text"),
    ("$52,000|$61,500|€48,25", "ask decimal_point decimal_comma text"),
    ("$5|€5|free|soon|later", "text"),
    ("$1.234", "ask decimal_point decimal_comma text"),
    ("$52,000|$61,500|$48,25", "ask decimal_point decimal_comma text"),
    ("$5|$6|free", "ask decimal text"),
    ("$5|free|soon", "text"),
    ("$5|$6|007", "ask decimal text"),
    ("$5|+4915112345678", "ask decimal text"),
  ] {
    expect verdict_on(column) == verdict
  }
}

// The values that a column could end up with as numbers, and whether it's settled.
fn outcomes_of(cells: [Str]) -> (List<List<Text?>>, Bool) {
  (choices, is_settled) = match infer(cells) {
    :settled(reading) => (List.filled(1, reading), true)
    :open(offered) => (copy offered, false)
  }

  as_numbers = choices.filter(choice => choice.kind is :number)
  (as_numbers.map(choice => cells.map(cell => choice.read(cell))), is_settled)
}

test "currency signs change neither the marks that are offered, nor the one that's inferred" {
  bare: List<Text> = ["42", "12.50", "12,50", "1,234", "-1.234", "1,234.50", "1.234,50"]
  (before, after) = each(("$", ""), ("£ ", ""), ("", "¥"), ("", " €"))
  for a in bare {
    for b in bare {
      for c in bare {
        as_bare = outcomes_of([a, b, c])
        expect outcomes_of(["{before}{a}{after}", "{before}{b}{after}", "{before}{c}{after}"])
          == as_bare
      }
    }
  }
}

test "the order of the rows doesn't matter" (column: List<Cell>) {
  cells = column.map(cell => cell.written)
  expect infer(cells) == infer(cells.reversed())
}

test "a question offers the outcome of every reading that fits" (column: List<Cell>) {
  cells = column.first_items(4).map(cell => cell.written)
  if infer(cells) is :open(choices) {
    expect choices.size >= 2
    for reading in Reading.all {
      if reading.fits(cells) {
        expect choices.any(choice => choice.agrees_with(reading, cells))
      }
    }
  }
}

test "what's inferred from one file doesn't decide an ambiguous cell unless that file had proof" {
  cells = [each(Cell.all).written, each(Cell.all).written, each(Cell.all).written]
  if infer(cells) is :settled(reading) {
    if reading.kind is :date and reading.can_read("01/02/2030") {
      expect cells.has("13/04/2026") or cells.has("04/13/2026")
    }

    if reading.kind is :number and reading.can_read("9,999") {
      expect cells.has("12,50") or cells.has("12.50")
    }
  }
}

test "an order or a mark is asked about exactly when fewer cells show it than could be read two ways" {
  // Each has a cell that shows it, one that could be read two ways, and one that does neither.
  (reading, shows, ambiguous, neutral, question) = each(
    ("dmy", "13/04/2026", "03/04/2026", "05/05/2026", "ask dmy mdy text"),
    ("mdy", "04/13/2026", "03/04/2026", "2026-03-04", "ask dmy mdy text"),
    ("decimal_comma", "12,50", "1,234", "42", "ask decimal_point decimal_comma text"),
    ("decimal_point", "12.50", "1,234", "", "ask decimal_point decimal_comma text"),
    ("decimal_point", "12.50", "1.234", "42", "ask decimal_point decimal_comma"),
  )
  (showing, in_doubt, others) = (each(1..4), each(0..5), each(0, 5))
  column =
    "{ambiguous}|".repeat(in_doubt) + "{neutral}|".repeat(others) + "{shows}|".repeat(showing)
  expect verdict_on(column) == if in_doubt > showing { question } else { reading }
}

// A day or a month can have a leading zero, but only has two digits.
test "a code with a zero-padded group is never rewritten without a question" {
  joiner = each("-", ".", "/", " ", "'")
  groups: List<Text> = ["", "1", "01", "13", "007", "100", "0042", "0100", "2026"]
  for a in groups {
    for b in groups {
      for c in groups {
        parts = [a, b, c].filter(part => not part.is_empty())
        if not parts.any(part => part.size >= 3 and part.starts_with("0")) { continue }
        code = parts.join(joiner)
        if infer([code]) is :settled(reading) { expect reading.read(code) == code }
      }
    }
  }
}
