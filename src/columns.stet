// What's been decided about a column, or else the question to ask about it.
import ./currency_rules
import ./inference
import ./numbers
import ./readings { Reading }
import ./recipes { Lesson }
import ./sheets { Column }

// A question shows this many rows, or more if it takes more to show all of its choices and signs.
pub const usual_examples = 3

// A question is waived while its answer can't change what's loaded.
pub type Decision = decided(reading: Reading, basis: Basis) | asking(Question) | waived(Question)

// `evidence` is a cell that rules out another reading.
pub type Basis = inferred(evidence: Evidence?) | all_empty | recipe(is_tentative: Bool) | answered
pub data Evidence { line: Int, cell: Text, rules_out: Reading }

// `outgrown` is the recipe's reading, if the question is asked because that stopped fitting.
pub data Question {
  choices: List<Choice>,
  examples: List<Example>,
  outgrown: Reading?,
  currencies: Currencies?,
}

pub data Choice { reading: Reading, rejects: Size }

// The signs of a column that mixes or changes currencies, and those that its recipe has.
pub data Currencies { found: List<Text>, saved: List<Text> }

// `values` has what each choice would load, or none where it would reject the record.
pub data Example { line: Int, values: List<Text?> }

// The reading that the column is loaded under, or none if the caller has to choose one.
pub table Decision.reading(self) -> Reading? {
  :decided(reading, _) => reading
  :waived(_)           => :text
  :asking(_)           => none
}

// The reading that a recipe learns. Nobody chose one for an empty column or a waived question.
pub table Decision.reading_to_save(self) -> Reading? {
  :decided(_, :all_empty) or :waived(_) or :asking(_) => none
  :decided(reading, _)                                => reading
}

// Whether that reading is text that a later file may outgrow. The only evidence for text is a
// leading zero, which shows that the column holds identifiers.
pub table Decision.is_tentative(self) -> Bool {
  :decided(:text, :inferred(none)) or :decided(_, :recipe(true)) => true
  else => false
}

// A saved reading lasts while it fits every cell and currency sign. Text fits anything, so if it's
// tentative it only lasts while inference would ask nothing and rewrite no cell.
spec fn is_outgrown(saved: Lesson, cells: [Str]) -> Bool {
  kept = saved.reading else return false
  not kept.fits(cells)
    or (kept.kind is :number and not currency_rules.are_expected(cells, saved.signs))
    or (saved.is_tentative
      and not (inference.infer(cells) is :settled(reading)
        and every cell in cells { reading.read(cell) == cell }))
}

// Whether a column that nobody has answered about may be decided like this.
pub spec fn is_warranted(decision: Decision, cells: [Str], saved: Lesson) -> Bool {
  match (decision, saved.reading) {
    (:decided(reading, basis), some(kept)) =>
      reading == kept and not is_outgrown(saved, cells) and basis == :recipe(saved.is_tentative)
    (:asking(question), some(kept)) => is_outgrown(saved, cells) and question.outgrown == kept
    (:waived(_), some(_)) => false
    (:decided(reading, basis), none) => inference.infer(cells) == :settled(reading)
      and if cells.all(cell => cell.is_empty()) {
        basis is :all_empty
      } else {
        basis is :inferred(evidence)
          and (if reading is :text { (evidence is not none) == cells.any(numbers.is_zero_padded) })
      }
    (:asking(question) | :waived(question), none) => question.outgrown is none
      and inference.infer(cells) is :open(choices)
      and question.choices.map(choice => choice.reading) == choices
  }
}

pub fn decide(column: Column, saved: Lesson) -> Decision {
  // **A saved reading** is kept exactly when it isn't outgrown, and is otherwise questioned.
  // Without one, a question is asked exactly when inference leaves the column open.
  claim is_warranted(result, column.cells, saved)
  claim result is not :waived(_)

  // A question has just the choices that inference found.
  claim if result is :asking(question) {
    offered = question.choices.map(choice => choice.reading)
    match saved.reading {
      some(outgrown) => offered == inference.choices_against(outgrown, column.cells)
      none => inference.infer(column.cells) is :open(choices) and offered == choices
    }
  }

  if saved.reading is some(reading) {
    if reading.fits(column.cells)
        and not currency_rules.meets_unexpected_signs(reading, column.cells, saved.signs)
        and (not saved.is_tentative or inference.leaves_as_written(column.cells)) {
      return :decided(reading, :recipe(saved.is_tentative))
    }

    readings = inference.choices_against(reading, column.cells)
    return :asking(question_among(readings, column, saved))
  }

  match inference.infer(column.cells) {
    :settled(reading) if column.cells.all(cell => cell.is_empty()) => :decided(reading, :all_empty)
    :settled(reading) => :decided(reading, :inferred(evidence_for(reading, column)))
    :open(readings) => :asking(question_among(readings, column, Lesson {}))
  }
}

fn evidence_for(reading: Reading, column: Column) -> Evidence? {
  rules_out = if reading is :text { Reading.integer } else { try reading.opposite() }
  at = try column.cells.find_where(cell => {
    if reading is :text { numbers.is_zero_padded(cell) } else { not rules_out.can_read(cell) }
  })

  Evidence { line: column.lines[at], cell: column.cells[at], rules_out }
}

fn question_among(readings: [Reading], column: Column, saved: Lesson) -> Question {
  choices = readings.map(reading => Choice {
    reading,
    rejects: column.cells.count(cell => not reading.can_read(cell)),
  })

  found = currency_rules.signs_in(column.cells, readings)
  currencies: Currencies? = if currency_rules.is_unexpected(found, saved.signs) {
    Currencies { found, saved: saved.signs }
  } else {
    none
  }

  examples = examples_among(readings, column, currencies?.found else [])
  Question { choices, examples, outgrown: saved.reading, currencies }
}

// Picks rows on which the readings disagree. They include one for each of these currency signs, one
// that each reading would reject, and one for each pair of readings.
fn examples_among(readings: [Reading], column: Column, signs: [Text]) -> List<Example> {
  var rows = signs.filter_map(sign => currency_rules.first_row_with(sign, column.cells, readings))
  for reading in readings {
    if column.cells.find_where(cell => not reading.can_read(cell)) is some(row) {
      rows.push_unique(row)
    }
  }

  for i, first in readings {
    for second in readings[i + 1..] {
      if rows.any(row => not first.agrees_with(second, [column.cells[row]])) { continue }
      row = column.cells.find_where(cell => not first.agrees_with(second, [cell]))
      rows.push(row else panic("each choice loads something different"))
    }
  }

  // Text disagrees about nearly every row, so it only counts if it's the one alternative.
  rivals = readings.filter(reading => readings.size == 2 or reading != :text)
  for row, cell in column.cells {
    if rows.size >= usual_examples { break }
    is_new = not rows.any(shown => column.cells[shown] == cell)
    if is_new and rivals.any(rival => not rival.agrees_with(rivals[0], [cell])) { rows.push(row) }
  }

  rows.sorted().map(row => Example {
    line: column.lines[row],
    values: readings.map(reading => reading.read(column.cells[row])),
  })
}
