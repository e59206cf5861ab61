import ./samples { Cell }

// The first cell is on line 2.
fn column_of(take cells: List<Str>) -> Column {
  lines = List.filled_by(cells.size, i => i + 2)
  Column { cells, lines }
}

fn question_on(cells: List<Str>) -> Question {
  :asking(question) = decide(column_of(cells), Lesson {}) else panic("nothing was asked")
  question
}

test "an inferred order, mark or identifier comes with the cell that shows it" {
  expect decide(column_of(["03/04/2026", "13/04/2026"]), Lesson {})
    == :decided(:dmy, :inferred(Evidence { line: 3, cell: "13/04/2026", rules_out: :mdy }))
  expect decide(column_of(["1,234", "1.5"]), Lesson {})
    == :decided(:decimal_point, :inferred(Evidence {
      line: 3,
      cell: "1.5",
      rules_out: :decimal_comma,
    }))

  expect decide(column_of(["12", "007"]), Lesson {})
    == :decided(:text, :inferred(Evidence { line: 3, cell: "007", rules_out: :integer }))
  expect decide(column_of(["12", "7"]), Lesson {}) == :decided(:integer, :inferred(none))
}

test "a question shows three different rows that are in doubt" {
  question = question_on([
    "05/05/2026", "1/2/2026", "1/2/2026", "2026-01-01", "3/4/2026", "5/6/2026", "7/8/2026",
  ])
  expect question.examples.map(example => example.line) == [3, 6, 7]
  expect question.examples[0].values == [some("2026-02-01"), some("2026-01-02"), some("1/2/2026")]
}

test "each choice says how many records it would reject" {
  question = question_on(["13/04/2026", "14/04/2026", "04/15/2026", "03/04/2026", ""])
  expect question.choices.map(choice => "{choice.reading.name} {choice.rejects}")
    == ["dmy 1", "mdy 2", "date 1", "text 0"]
}

test "the rows that are shown tell every two choices apart, and none is idle" (
  cells: List<Cell>,
  saved: Reading?,
) {
  column = column_of(cells.map(cell => cell.written))
  :asking(question) =
    decide(column, Lesson { reading: saved, is_tentative: saved == :text }) else return
  expect question.choices.size >= 2
  for i in 0..question.choices.size {
    for j in 0..i {
      expect question.examples.any(row => row.values[i] != row.values[j])
    }
  }

  for row in question.examples { expect row.values.any(value => value != row.values[0]) }
}

test "a question about one bad cell shows that cell, however far down it is" {
  question = question_on(["13/4/2026", "14/4/2026", "15/4/2026", "16/4/2026", "31/2/2026"])
  expect question.examples.map(example => example.line) == [2, 3, 6]
}
