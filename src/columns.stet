// What's been decided about a column, or else the question to ask about it.
import ./inference
import ./numbers
import ./readings { Reading }
import ./sheets { Column }

// A question shows this many rows, or more if it takes more to tell all of its choices apart.
const usual_examples = 3

pub type Decision = decided(reading: Reading, basis: Basis) | asking(Question)

// `evidence` is a cell that rules out another reading.
pub type Basis = inferred(evidence: Evidence?) | all_empty | answered
pub data Evidence { line: Int, cell: Text, rules_out: Reading }

pub data Question { choices: List<Choice>, examples: List<Example> }
pub data Choice { reading: Reading, rejects: Size }

// `values` has what each choice would load, or none where it would reject the record.
pub data Example { line: Int, values: List<Text?> }

pub fn decide(column: Column) -> Decision {
  claim match result {
    :decided(reading, basis) =>
      basis is :inferred(_) | :all_empty and inference.infer(column.cells) == :settled(reading)
    :asking(_) => inference.infer(column.cells) is :open(_)
  }

  match inference.infer(column.cells) {
    :settled(reading) if column.cells.all(cell => cell.is_empty()) => :decided(reading, :all_empty)
    :settled(reading) => :decided(reading, :inferred(evidence_for(reading, column)))
    :open(readings) => :asking(question_among(readings, column))
  }
}

fn evidence_for(reading: Reading, column: Column) -> Evidence? {
  rules_out = if reading is :text { Reading.integer } else { try reading.opposite() }
  at = try column.cells.find_where(cell => {
    if reading is :text { numbers.is_zero_padded(cell) } else { not rules_out.can_read(cell) }
  })

  Evidence { line: column.lines[at], cell: column.cells[at], rules_out }
}

fn question_among(readings: [Reading], column: Column) -> Question {
  choices = readings.map(reading => Choice {
    reading,
    rejects: column.cells.count(cell => not reading.can_read(cell)),
  })

  Question { choices, examples: examples_among(readings, column) }
}

// Picks rows on which the readings disagree. They include one that each reading would reject, and
// one for each pair of readings.
fn examples_among(readings: [Reading], column: Column) -> List<Example> {
  var rows = List<Int>()
  for reading in readings {
    if column.cells.find_where(cell => not reading.can_read(cell)) is some(row) {
      rows.push_unique(row)
    }
  }

  for i, first in readings {
    for second in readings[i + 1..] {
      if rows.any(row => not first.agrees_with(second, [column.cells[row]])) { continue }
      row = column.cells.find_where(cell => not first.agrees_with(second, [cell]))
      rows.push(row else panic("each choice loads something different"))
    }
  }

  // Text disagrees about nearly every row, so it only counts if it's the one alternative.
  rivals = readings.filter(reading => readings.size == 2 or reading != :text)
  for row, cell in column.cells {
    if rows.size >= usual_examples { break }
    is_new = not rows.any(shown => column.cells[shown] == cell)
    if is_new and rivals.any(rival => not rival.agrees_with(rivals[0], [cell])) { rows.push(row) }
  }

  rows.sorted().map(row => Example {
    line: column.lines[row],
    values: readings.map(reading => reading.read(column.cells[row])),
  })
}
