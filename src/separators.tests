import ./samples { lines_of }

test "the header shows the separator, whatever the cells hold" {
  for (text, separator) in [
    ("a,b\n1;2,3", Separator.comma),
    ("a;b\n1,5;2,5", :semicolon),
    ("a\tb\n1,5\t2", :tab),
    ("a|b", :bar),
    ("\"a,b\";c\n1,5;2", :semicolon),
    ("amount\n1,50\n2,50", :tab),
  ] {
    expect decide(lines_of(text)) == :decided(separator)
  }
}

test "a comma in a column's name loses to a separator that the rows have too" {
  expect decide(lines_of("name;amount, EUR\nAnn;1\nBo;2\nCy;3,50")) == :decided(:semicolon)
}

test "if two separators both fit, the question shows what each does to a row" {
  :asking(question) =
    decide(lines_of("name;amount, EUR\n\nAnn;1,50\nBo;2")) else panic("no question")
  expect question.choices == [
    Choice { separator: :comma, columns: 2, rejects: 2 },
    Choice { separator: :semicolon, columns: 2, rejects: 1 },
  ]
  expect question.examples == [
    Example { line: 1, values: [some("name;amount | EUR"), some("name | amount, EUR")] },
    Example { line: 3, values: [some("Ann;1 | 50"), some("Ann | 1,50")] },
  ]
}

test "a header with too many columns isn't taken for a single one" {
  expect decide(lines_of(";".repeat(1_000))) == :decided(:semicolon)
}

test "a separator that would run many names together into one that's too long isn't offered" {
  names = List.filled_by(100, i => "name{i}").join(";")
  lines = lines_of("{names};fee, EUR")
  expect decide(lines) == :decided(:semicolon)
  expect decide(lines, Recipe { separator: :comma, columns: [], is_separator_known: true })
    == :decided(:semicolon)
}

test "a table that's over a limit isn't split at its decimal commas instead" {
  empty_cells = ";".repeat(249)
  lines = lines_of("{empty_cells}fee,EUR" + "\n{empty_cells}12,50".repeat(8_001))
  :asking(question) = decide(lines) else panic("no question")
  expect question.choices.map(choice => choice.separator) == [Separator.comma, :semicolon]
}

fn offered_for(text: Str) -> List<Separator> {
  match decide(lines_of(text)) {
    :decided(separator) => [separator]
    :asking(question) => question.choices.map(choice => choice.separator)
  }
}

test "amounts under a name such as fee, EUR aren't split at their commas unasked" {
  expect offered_for("fee, EUR\n1,50\n12,05") == [Separator.comma, :tab]
  expect offered_for("fee, USD\n1,234.50\n7") == [Separator.comma, :tab]
  expect offered_for("name;fee, EUR;note\nAnn;1,50\nBo;2,50") == [Separator.comma, :semicolon]
}

test "nor are amounts that have a currency sign" {
  expect offered_for("fee, net\n9,90 €\n12,05 €") == [Separator.comma, :tab]
  expect offered_for("fee, net\n$1,234.50\n$7") == [Separator.comma, :tab]
  expect offered_for("id, fee\n1,$5\n2,$7.50") == [Separator.comma]
}

test "a table with commas isn't asked about unless both a name and its amounts could hold them" {
  text = each("x,y\n1,50", "x, y\n1, 50", "id, name\n1,Ann", "a, b;c\n1,x", "a, b")
  expect offered_for(text) == [Separator.comma]
}

// ## Exports with decimal commas, of any shape

table NameLength | bytes: Size {
  short          | 1
  near_limit     | 125
  over_limit     | 200
}

// Each run of plain columns is followed by a column of amounts, with a comma in its name.
table Run | columns: Size {
  empty   | 0
  short   | 1
  long    | 200
}

data Amounts { before: Run, name: NameLength }
type Export = List<Amounts> where 1 <= it.size <= 8

fn header_of(export: Export, separator: Str) -> Text {
  export
    .map(amounts => {
      word = "x".repeat(amounts.name.bytes)
      "{separator.repeat(amounts.before.columns)}{word}, {word}"
    })
    .join(separator)
}

fn row_of(export: Export, separator: Str) -> Text {
  export.map(amounts => "{separator.repeat(amounts.before.columns)}12,50").join(separator)
}

test "unless an export is refused, its own separator is used or offered" (export: Export) {
  separator = each(Separator.semicolon, Separator.tab, Separator.bar)
  symbol = "{Char(separator.symbol)}"
  left_out = symbol.repeat(each(0, 1))  // Some exports end a row at its last filled cell.
  header = header_of(export, symbol) + left_out
  own: Separator = if header.contains(symbol) { separator } else { :tab }

  lines = lines_of(header + "\n{row_of(export, symbol)}".repeat(2))
  match decide(lines) {
    :decided(found) if found == own => {}
    :decided(other) => expect Sheet(lines, other) fails _ and Sheet(lines, own) fails _
    :asking(question) => expect question.choices.any(choice => choice.separator == own)
  }
}
