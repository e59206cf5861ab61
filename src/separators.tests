import ./samples { lines_of }

test "the header shows the separator, whatever the cells hold" {
  for (text, separator) in [
    ("a,b\n1;2,3", Separator.comma),
    ("a;b\n1,5;2,5", :semicolon),
    ("a\tb\n1,5\t2", :tab),
    ("a|b", :bar),
    ("\"a,b\";c\n1,5;2", :semicolon),
    ("amount\n1,50\n2,50", :tab),
  ] {
    expect decide(lines_of(text)) == :decided(separator)
  }
}

test "a comma in a column's name loses to a separator that the rows have too" {
  expect decide(lines_of("name;amount, EUR\nAnn;1\nBo;2\nCy;3,50")) == :decided(:semicolon)
}

test "if two separators both fit, the question shows what each does to a row" {
  :asking(question) =
    decide(lines_of("name;amount, EUR\n\nAnn;1,50\nBo;2")) else panic("no question")
  expect question.choices == [
    Choice { separator: :comma, columns: 2, rejects: 2 },
    Choice { separator: :semicolon, columns: 2, rejects: 1 },
  ]
  expect question.examples == [
    Example { line: 1, values: [some("name;amount | EUR"), some("name | amount, EUR")] },
    Example { line: 3, values: [some("Ann;1 | 50"), some("Ann | 1,50")] },
  ]
}

test "a header with too many columns isn't taken for a single one" {
  expect decide(lines_of(";".repeat(1_000))) == :decided(:semicolon)
}

test "a separator that would put the table over a limit loses to one that doesn't" {
  names = List.filled_by(100, i => "name{i}").join(";")
  lines = lines_of("{names};fee, EUR")
  expect decide(lines) == :decided(:semicolon)
  expect decide(lines, Recipe { separator: :comma, columns: [] }) == :decided(:semicolon)
}

test "a table that's over a limit isn't split at its decimal commas instead" {
  empty_cells = ";".repeat(249)
  lines = lines_of("{empty_cells}fee,EUR" + "\n{empty_cells}12,50".repeat(8_001))
  :asking(question) = decide(lines) else panic("no question")
  expect question.choices.map(choice => choice.separator) == [Separator.comma, :semicolon]
}
