test "each cell has these values under a decimal point and a decimal comma" {
  for (cell, as_point, as_comma) in [
    ("0", "0", "0"),
    ("-12", "-12", "-12"),
    ("+12", "12", "12"),
    ("12.50", "12.50", "none"),
    ("12,50", "none", "12.50"),
    ("1,234", "1234", "1.234"),
    ("-1.234", "-1.234", "-1234"),
    ("0,125", "none", "0.125"),
    ("1234,567", "none", "1234.567"),
    ("-.5", "-0.5", "none"),
    ("1,234,567.80", "1234567.80", "none"),
    ("1.234.567,80", "none", "1234567.80"),
    ("1 234,5", "none", "1234.5"),
    ("1\u{a0}234\u{a0}567", "1234567", "1234567"),
    ("1'234.50", "1234.50", "none"),
    (
      "99999999999999999999999.000000000000000000001",
      "99999999999999999999999.000000000000000000001",
      "none",
    ),
  ] {
    expect (read(cell, :point) else "none") == as_point
    expect (read(cell, :comma) else "none") == as_comma
  }
}

test "these aren't numbers under either mark" {
  cell = each(
    "",
    "-",
    "+",
    ".",
    "1.",
    "1,",
    "007",
    "-007",
    "00.5",
    "01,234",
    "--1",
    "-+1",
    "1-",
    "1e5",
    "1.2.3",
    "1,23,456",
    "1,234 567.5",
    "1.234,5,6",
    "(5)",
    "5%",
    "١٢",
    "1.-5",
  )
  expect read(cell, each(Mark.all)) is none
}

test "an amount reads back however it's written" (units: u32, cents: u8, is_negative: Bool) {
  sign = if is_negative { "-" } else { "" }
  exact = "{sign}{units}.{cents.zero_pad(3)}"
  grouped = "{sign}{Int(units).with_commas()}.{cents.zero_pad(3)}"
  expect read(exact, :point) == exact
  expect read(grouped, :point) == exact
  expect read(grouped.replace(".", ";").replace(",", ".").replace(";", ","), :comma) == exact
}

expect is_integer("-12") and is_integer("0")
expect not is_integer("+12") and not is_integer("012") and not is_integer("1,234")

// A slow model of what counts as a number. It rebuilds the ways to write the cell's own digits.
fn is_spelled_as_number(cell: Str, mark: Mark) -> Bool {
  (before, after) = cell.cut(mark.symbol)
  if after is some(fraction) and fraction.parse_digits(10) is none { return false }

  digits = before.bytes.filter(c => c.is_digit())
  var wholes = List<Text>()
  if digits.parse_digits(10) is some(whole) {
    group = if mark is :point { "," } else { "." }
    wholes = ["", group, " "].map(symbol => whole.with_commas().replace(",", symbol))
  } else if after is not none {
    wholes.push("")
  }

  wholes.any(whole => ["", "-", "+"].any(sign => before == "{sign}{whole}"))
}

test "no symbol is dropped from a number unless it separates thousands" {
  mark = each(Mark.all)
  var cells: List<Text> = [""]
  for _ in 0..6 {
    cells =
      cells.flat_map(cell => ["0", "1", "234", ".", ",", " ", "-"].map(next => "{cell}{next}"))
    for cell in cells {
      expect (read(cell, mark) is not none) == is_spelled_as_number(cell, mark)
    }
  }
}

// ## Currency signs

test "an amount has its number's values, whichever sign it has and wherever that stands" {
  (sign, space) = (each("$", "€", "£", "¥"), each("", " ", "\u{a0}", "\u{202f}"))
  for number in ["0", "80", "12.50", "9,90", "1,234", "1.234,50", "1 234", ".5", "007", "1.", ""] {
    for lead in ["", "-", "+"] {
      for cell in [
        "{lead}{sign}{space}{number}",
        "{sign}{space}{lead}{number}",
        "{lead}{number}{space}{sign}",
      ] {
        for mark in Mark.all { expect read(cell, mark) == read("{lead}{number}", mark) }
      }
    }
  }
}

expect read("-$1,234.50", :point) == "-1234.50" and read("9,90 €", :comma) == "9.90"
expect read_with_either_mark("¥1200") == "1200" and read_with_either_mark("£1,234") is none
expect not is_integer("¥1200")
expect read("($12.00)", :point) == "-12.00" and read("(2,00 €)", :comma) == "-2.00"
expect read("($0.00)", :point) == "-0.00"

test "these aren't amounts under either mark" {
  cell = each(
    "$$5",
    "$5$",
    "$5 €",
    "5$5",
    "$5k",
    "US$5",
    "5 EUR",
    "₹5",
    "$  5",
    "5 \u{a0}€",
    "$\t5",
    "$'5",
    "- $5",
    "$- 5",
    "-$-5",
    "+$-5",
    "$5-",
    "5-€",
    "(12.00)",
    "(-$5)",
    "($-5)",
    "(+$5)",
    "(+5 €)",
    "-($5)",
    "$(5)",
    "(5) €",
    "( $5 )",
    "(($5))",
    "($5",
    "5 €)",
    "($)",
    "()",
  )
  expect read(cell, each(Mark.all)) is none
}

// A slow model of every way to write a number as an amount.
fn amounts_for(lead: Str, digits: Str) -> List<Text> {
  var cells: List<Text> = ["{lead}{digits}"]
  for space in ["", " "] {
    cells += ["{lead}€{space}{digits}", "€{space}{lead}{digits}", "{lead}{digits}{space}€"]
    if lead == "-" { cells += ["(€{space}{digits})", "({digits}{space}€)"] }
  }

  cells
}

test "a sign, a space and parentheses are only dropped where an amount has them" {
  var values = Map<Text, Text>()
  for lead in ["", "-", "+"] {
    for digits in ["5", "55", "555", "5555", "5 555", "55555", "55 555", "555555"] {
      value = lead.trim_prefix("+") + digits.replace(" ", "")
      for cell in amounts_for(lead, digits) { values[cell] = value }
    }
  }

  mark = each(Mark.all)
  var cells: List<Text> = [""]
  for _ in 0..6 {
    cells = cells.flat_map(cell => ["5", "€", " ", "-", "+", "(", ")"].map(next => "{cell}{next}"))
    for cell in cells { expect read(cell, mark) == values.get(cell) }
  }
}
