// What a caller can rely on after any dialogue, whatever its table, recipe and answers were. These
// lemmas join up the claims of the other modules. Nothing here runs.
import ./currency_rules
import ./dates
import ./dialogue { Dialogue }
import ./history { answer_for, is_saved_marker, lesson_in_use, recipe_answer, ruling_for }
import ./inference
import ./numbers
import ./plans { Plan }
import ./readings { Kind, Reading }
import ./recipes { Lesson, Recipe }
import ./sheets { Sheet }
import ./waivers

// Whether the caller has said that this text means "no value" in this column: by the latest ruling
// on it, or if there's none, in a recipe that isn't forgotten.
spec fn means_no_value(dialogue: Dialogue, column: Int, name: Str, text: Str) -> Bool {
  ruling_for(dialogue.history.answers, column + 1, text)
    else (recipe_answer(dialogue.history.answers) != :forget
      and is_saved_marker(dialogue.saved, name, text))
}

spec fn saved_for(dialogue: Dialogue, name: Str) -> Lesson {
  lesson_in_use(dialogue.saved, dialogue.history.answers, name)
}

// **The table that's judged and loaded** is the one that was sent, with the caller's markers empty.
pub proof fn only_markers_are_emptied(dialogue: Dialogue, plan: Plan, sent: Sheet, row: Int) {
  require dialogue.plan() == plan, 0 <= row < plan.sheet.records.size
  require Sheet(dialogue.lines.value, plan.sheet.separator) == sent

  claim sent.names == plan.sheet.names and sent.records.size == plan.sheet.records.size
  claim sent.records[row].line == plan.sheet.records[row].line
  claim match sent.records[row].content {
    :flawed(flaw) => plan.sheet.records[row].content == :flawed(flaw)
    :cells(written) => plan.sheet.records[row].content is :cells(cells)
      and cells.size == written.size
      and every i in 0..cells.size {
        if means_no_value(dialogue, i, sent.names[i], written[i]) {
          cells[i].is_empty()
        } else {
          cells[i] == written[i]
        }
      }
  }
}

// **A cell loads as null** exactly when it was sent empty, or the caller said that its text means
// "no value" in its column.
pub proof fn null_is_the_callers_word(
  dialogue: Dialogue,
  plan: Plan,
  sent: Sheet,
  row: Int,
  column: Int,
) {
  require dialogue.plan() == plan,
    0 <= row < plan.sheet.records.size,
    0 <= column < plan.readings.size
  require Sheet(dialogue.lines.value, plan.sheet.separator) == sent

  claim if plan.load()[row].outcome is :loaded(values) {
    sent.records[row].content is :cells(written)
      and values[column].is_empty()
        == (written[column].is_empty()
          or means_no_value(dialogue, column, sent.names[column], written[column]))
  }

  // Only a marker is emptied before it's read.
  only_markers_are_emptied(dialogue, plan, sent, row)

  // Then the cell is read under its column's reading, and no reading empties a cell.
  loads_own_cells(dialogue, plan, row)
}

// **What's loaded for a column** is that column's own cell in that record of the table that was
// sent, or nothing if that's a marker, under the column's reading.
pub proof fn loads_own_cells(dialogue: Dialogue, plan: Plan, row: Int) {
  require dialogue.plan() == plan, 0 <= row < plan.sheet.records.size

  claim Sheet(dialogue.lines.value, plan.sheet.separator)
      .without_markers(dialogue.history.rulings())
    == plan.sheet.value
  claim plan.load().size == plan.sheet.records.size
  claim plan.load()[row].line == plan.sheet.records[row].line
  claim if plan.load()[row].outcome is :loaded(values) {
    plan.sheet.records[row].content is :cells(cells)
      and values.size == cells.size
      and every i in 0..cells.size { plan.readings[i].read(cells[i]) == values[i] }
  }
}

// **A column's reading** is the caller's latest answer about it. Failing that, it's the one that's
// saved for its name, and fits all of its cells. Failing that, it's inferred from those cells,
// or is text because its question was waived.
pub proof fn readings_are_grounded(dialogue: Dialogue, plan: Plan, column: Int) {
  require dialogue.plan() == plan, 0 <= column < plan.readings.size

  spec reading = plan.readings[column]
  spec cells = plan.sheet.column(column).cells
  spec saved = saved_for(dialogue, plan.sheet.names[column]).reading
  claim match (answer_for(dialogue.history.answers, column + 1), saved) {
    (some(answered), _) => reading == answered
    (none, some(kept)) => reading == kept and kept.fits(cells)
    (none, none) => inference.infer(cells) == :settled(reading)
      or (inference.infer(cells) is :open(_) and reading is :text)
  }
}

// **Tentative text hides nothing.** It's only used unasked if, with no recipe, nothing would have
// been asked and no cell rewritten.
pub proof fn tentative_text_changes_nothing(dialogue: Dialogue, plan: Plan, column: Int) {
  require dialogue.plan() == plan, 0 <= column < plan.readings.size
  require answer_for(dialogue.history.answers, column + 1) is none
  require saved_for(dialogue, plan.sheet.names[column]).reading == :text
  require saved_for(dialogue, plan.sheet.names[column]).is_tentative
  require inference.infer(plan.sheet.column(column).cells) returns _  // as it did for this dialogue

  spec cells = plan.sheet.column(column).cells
  claim inference.infer(cells) is :settled(reading)
    and every cell in cells { reading.read(cell) == cell }
}

// **Other text is never questioned,** and stays text until the caller says otherwise.
pub proof fn firm_text_stays_text(dialogue: Dialogue, column: Int) {
  claim if dialogue.stage is :reading_columns(sheet, decisions)
      and 0 <= column < decisions.size
      and answer_for(dialogue.history.answers, column + 1) is none
      and saved_for(dialogue, sheet.names[column]).reading == :text
      and not saved_for(dialogue, sheet.names[column]).is_tentative
      and Reading.text.fits(sheet.column(column).cells) returns _ {
    decisions[column] is :decided(:text, _)
  }
}

// **What's saved as tentative** is never an answer. It's text that already was, or that has just
// been inferred from cells with no leading zero.
pub proof fn only_unchosen_text_is_tentative(
  dialogue: Dialogue,
  plan: Plan,
  recipe: Recipe,
  column: Int,
) {
  require dialogue.plan() == plan, dialogue.recipe() == recipe, 0 <= column < plan.readings.size

  spec name = plan.sheet.names[column]
  spec cells = plan.sheet.column(column).cells
  spec saved = saved_for(dialogue, name).reading
  claim recipe.lesson_for(name).is_tentative
    == match (answer_for(dialogue.history.answers, column + 1), saved) {
      (some(_), _) => false
      (none, some(_)) => saved_for(dialogue, name).is_tentative
      (none, none) =>
        recipe.lesson_for(name).reading == :text and not cells.any(numbers.is_zero_padded)
    }
}

// **A waived question hides nothing.** If inference left a column open and nobody answered, each of
// its choices would have loaded the same value.
pub proof fn waived_choices_agree(dialogue: Dialogue, plan: Plan, row: Int, column: Int) {
  require dialogue.plan() == plan,
    0 <= row < plan.sheet.records.size,
    0 <= column < plan.readings.size
  require answer_for(dialogue.history.answers, column + 1) is none
  require saved_for(dialogue, plan.sheet.names[column]).reading is none

  claim if inference.infer(plan.sheet.column(column).cells) is :open(choices)
      and plan.load()[row].outcome is :loaded(values)
      and plan.sheet.records[row].content is :cells(cells) {
    every choice in choices { choice.read(cells[column]) == values[column] }
  }

  if dialogue.stage is :reading_columns(sheet, decisions)
      and inference.infer(plan.sheet.column(column).cells) is :open(choices)
      and plan.load()[row].outcome is :loaded(values)
      and plan.sheet.records[row].content is :cells(cells) {
    prove decisions[column] is :waived(_)
    prove values[column] == cells[column]
    prove waivers.fit_decided_columns(cells, decisions)
    if decisions[column] is :waived(question) {
      prove every i in 0..choices.size { choices[i] == question.choices[i].reading }
    }
  }
}

spec fn could_be_two_days(cell: Str) -> Bool {
  dates.read(cell, :day_first, 2000) is some(one)
    and dates.read(cell, :month_first, 2000) is some(other)
    and one != other
}

// **No silent guess.** If nobody chose a column's reading, a cell that could be two days is only
// loaded as a date if a cell of the same column rules out the other order.
pub proof fn no_date_is_guessed(dialogue: Dialogue, plan: Plan, column: Int, cell: Str) {
  require dialogue.plan() == plan, 0 <= column < plan.readings.size
  require answer_for(dialogue.history.answers, column + 1) is none
  require saved_for(dialogue, plan.sheet.names[column]).reading is none
  require inference.infer(plan.sheet.column(column).cells) returns _  // as it did for this dialogue

  spec reading = plan.readings[column]
  spec cells = plan.sheet.column(column).cells
  claim if cells.has(cell) and could_be_two_days(cell) and reading.kind is :date {
    (reading is :dmy and not Reading.mdy.fits(cells))
      or (reading is :mdy and not Reading.dmy.fits(cells))
  }

  readings_are_grounded(dialogue, plan, column)
  if cells.has(cell) and could_be_two_days(cell) and reading.kind is :date {
    inferred_order_has_evidence(reading, cells, cell)
  }
}

proof fn inferred_order_has_evidence(reading: Reading, cells: [Str], cell: Str) {
  require inference.infer(cells) == :settled(reading), reading.kind is :date
  require cells.has(cell), could_be_two_days(cell)

  claim (reading is :dmy and not Reading.mdy.fits(cells))
    or (reading is :mdy and not Reading.dmy.fits(cells))

  // The two orders disagree on this cell, so inference can't have settled if both fit.
  prove Reading.dmy.read(cell) != Reading.mdy.read(cell)
}

spec fn could_be_two_amounts(cell: Str) -> Bool {
  numbers.read(cell, :point) is some(one)
    and numbers.read(cell, :comma) is some(other)
    and one != other
}

spec fn could_be_read_two_ways(cell: Str, kind: Kind) -> Bool {
  if kind is :date { could_be_two_days(cell) } else { could_be_two_amounts(cell) }
}

// **No typo outvotes its column.** If nobody chose a column's order or mark, the cells that show it
// aren't outnumbered by those that could be read two ways.
pub proof fn evidence_is_not_outnumbered(dialogue: Dialogue, plan: Plan, column: Int) {
  require dialogue.plan() == plan, 0 <= column < plan.readings.size
  require answer_for(dialogue.history.answers, column + 1) is none
  require saved_for(dialogue, plan.sheet.names[column]).reading is none
  require inference.infer(plan.sheet.column(column).cells) returns _  // as it did for this dialogue

  spec reading = plan.readings[column]
  spec cells = plan.sheet.column(column).cells
  claim if reading.opposite() is some(other) {
    cells.count(cell => other.read(cell) is none)
      >= cells.count(cell => could_be_read_two_ways(cell, reading.kind))
  }

  // A waived column is text, so one that has an order or a mark was settled by inference.
  readings_are_grounded(dialogue, plan, column)
  if reading.opposite() is some(other) { settled_column_has_enough_evidence(reading, other, cells) }
}

proof fn settled_column_has_enough_evidence(reading: Reading, other: Reading, cells: [Str]) {
  require inference.infer(cells) == :settled(reading), reading.opposite() == other

  claim cells.count(cell => other.read(cell) is none)
    >= cells.count(cell => could_be_read_two_ways(cell, reading.kind))

  prove every cell in cells {
    could_be_read_two_ways(cell, reading.kind)
      == (other.read(cell) is not none and other.read(cell) != reading.read(cell))
  } by {
    opposites_differ_on_ambiguous_cells(reading, other, cell)
  }

  count_same(
    cells,
    cell => could_be_read_two_ways(cell, reading.kind),
    cell => other.read(cell) is not none and other.read(cell) != reading.read(cell),
  )
}

proof fn opposites_differ_on_ambiguous_cells(reading: Reading, other: Reading, cell: Str) {
  require reading.opposite() == other, not reading.assumes_century(), reading.read(cell) is not none

  claim could_be_read_two_ways(cell, reading.kind)
    == (other.read(cell) is not none and other.read(cell) != reading.read(cell))
}

// **Identifiers** keep their leading zeros, whichever reading their column ends up with.
pub proof fn digits_are_kept(dialogue: Dialogue, plan: Plan, row: Int, column: Int) {
  require dialogue.plan() == plan,
    0 <= row < plan.sheet.records.size,
    0 <= column < plan.readings.size

  claim if plan.load()[row].outcome is :loaded(values)
      and plan.sheet.records[row].content is :cells(cells)
      and numbers.is_digits(cells[column]) {
    values[column] == cells[column]
  }
}

// **Amounts** keep their value. A number is loaded as it's written, or as `numbers.read` gives it
// under one of the two marks.
pub proof fn amounts_are_kept(dialogue: Dialogue, plan: Plan, row: Int, column: Int) {
  require dialogue.plan() == plan,
    0 <= row < plan.sheet.records.size,
    0 <= column < plan.readings.size

  claim if plan.load()[row].outcome is :loaded(values)
      and plan.sheet.records[row].content is :cells(cells)
      and plan.readings[column].kind is not :date {
    values[column] == cells[column]
      or numbers.read(cells[column], :point) == values[column]
      or numbers.read(cells[column], :comma) == values[column]
  }
}

// **Currencies aren't mixed unasked.** A column that's inferred as numbers has at most one sign.
pub proof fn currencies_are_not_mixed(dialogue: Dialogue, plan: Plan, column: Int) {
  require dialogue.plan() == plan, 0 <= column < plan.readings.size
  require answer_for(dialogue.history.answers, column + 1) is none
  require saved_for(dialogue, plan.sheet.names[column]).reading is none
  require inference.infer(plan.sheet.column(column).cells) returns _  // as it did for this dialogue

  claim not currency_rules.mixes_currencies(plan.readings[column], plan.sheet.column(column).cells)
}

// **Nor are they changed.** A saved reading of numbers is only used unasked if each of the column's
// signs is saved with it. If none is, the column has at most one.
pub proof fn currencies_are_not_changed(dialogue: Dialogue, plan: Plan, column: Int) {
  require dialogue.plan() == plan, 0 <= column < plan.readings.size
  require answer_for(dialogue.history.answers, column + 1) is none
  require saved_for(dialogue, plan.sheet.names[column]).reading is not none
  require plan.readings[column].kind is :number

  spec cells = plan.sheet.column(column).cells
  spec saved = saved_for(dialogue, plan.sheet.names[column]).signs
  claim currency_rules.are_expected(cells, saved)
}
