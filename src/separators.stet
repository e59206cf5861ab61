// Finds the character that separates a table's cells. A decimal comma can make that ambiguous too.
import ./columns { Example }
import ./numbers { Mark }
import ./recipes { Recipe }
import ./sheets { Line, Record, Separator, Sheet }

pub type Decision = decided(Separator) | asking(Question)

pub data Question { choices: List<Choice>, examples: List<Example> }
pub data Choice { separator: Separator, columns: Size, rejects: Size, is_over_limit: Bool = false }

// How a table would look under one separator. `keeps_amounts` is true if the commas that it leaves
// seem to belong there: one is in a name such as `fee, EUR`, and most of the rest are in numbers.
data Trial {
  choice: Choice,
  reads_most: Bool,
  keeps_amounts: Bool,
  header: Record,
  first_record: Record?,
}

pub fn decide(lines: [Line], saved: Recipe? = none) -> Decision fails sheets.TableError {
  if saved is some(recipe) and recipe.knows_separator() and has_header_of(recipe, lines) {
    return :decided(recipe.separator)
  }

  var candidates = List<Separator>()
  for separator in Separator.all {
    if width(sheets.read_header(lines, separator)) > 1 { candidates.push(separator) }
  }

  // A table of one column is read as a spreadsheet pastes it, so that 1,50 stays in one piece.
  if candidates == [Separator.comma] and may_be_one_column(lines) { candidates.push(:tab) }
  if candidates.size <= 1 { return :decided(candidates.first() else :tab) }

  var trials = candidates.map(separator => try_out(lines, separator))
  if trials.any(trial => trial.reads_most) {
    trials.retain(trial => trial.reads_most or trial.keeps_amounts)
  }

  if trials.size > 1 { apply_limits(edit trials, lines) }

  // If the table is over a limit with every separator, reading it will say which.
  if trials.size == 1 or trials.all(trial => trial.choice.is_over_limit) {
    return :decided(trials[0].choice.separator)
  }

  :asking(question_among(trials))
}

// Being over a limit doesn't make a separator the wrong one, since the table may just be too large.
// It's only dropped if another finds over twice its columns, and so it has run names together.
fn apply_limits(edit trials: List<Trial>, lines: [Line]) {
  var most_columns = 0
  for edit trial in trials {
    _ = Sheet(lines, trial.choice.separator) catch _ {
      trial.choice.is_over_limit = true
      continue
    }

    most_columns = max(most_columns, trial.choice.columns)
  }

  trials.retain(trial => not trial.choice.is_over_limit or 2 * trial.choice.columns >= most_columns)
}

fn has_header_of(recipe: Recipe, lines: [Line]) -> Bool fails sheets.TableError {
  header = sheets.read_header(lines, recipe.separator)
  names = sheets.column_names(header) catch _ { return false }  // Another separator may suit it.
  recipe.has_columns(names)
}

fn may_be_one_column(lines: [Line]) -> Bool fails sheets.TableError {
  has_comma_in_name(sheets.read_header(lines, :tab)) and try_out(lines, :tab).keeps_amounts
}

// A program that separates cells by commas puts no space after them, but a person does.
fn has_comma_in_name(header: Record) -> Bool {
  header.content is :cells(names) and names.any(name => name.contains(", "))
}

fn is_amount(cell: Str) -> Bool { Mark.all.any(mark => numbers.read(cell, mark) is not none) }

// How many cells a record has. Counting stops at one over the limit.
fn width(record: Record) -> Size {
  match record.content {
    :cells(cells) => cells.size
    :flawed(:bad_csv(:too_many_cells)) => sheets.max_columns + 1
    :flawed(_) => 0
  }
}

// This keeps just one record, so it can judge a table that's too large to be a sheet.
fn try_out(lines: [Line], separator: Separator) -> Trial fails sheets.TableError {
  header = sheets.read_header(lines, separator)
  var fitting = 0, misfits = 0, empty = 0
  var cells_with_comma = 0, amounts_with_comma = 0
  var first_record: Record? = none
  var done = header.last_line
  while done < lines.size {
    record = sheets.read_record(lines, done, separator)
    done = record.last_line
    if record.content is :flawed(:empty) {
      empty += 1
      continue
    }

    if width(record) == width(header) { fitting += 1 } else { misfits += 1 }
    if record.content is :cells(cells) {
      cells_with_comma += cells.count(cell => cell.has(','))
      amounts_with_comma += cells.count(cell => cell.has(',') and is_amount(cell))
    }

    if first_record is none { first_record = record }
  }

  Trial {
    choice: Choice { separator, columns: width(header), rejects: misfits + empty },
    reads_most: fitting >= misfits,
    keeps_amounts: has_comma_in_name(header)
      and amounts_with_comma > 0
      and 2 * amounts_with_comma >= cells_with_comma,
    header,
    first_record,
  }
}

fn question_among(trials: [Trial]) -> Question {
  var examples: List<Example> = [example_of(trials.map(trial => trial.header))]
  records = trials.filter_map(trial => trial.first_record)
  if records.size == trials.size { examples.push(example_of(records)) }
  Question { choices: trials.map(trial => trial.choice), examples }
}

// The records are one row, as each separator splits it.
fn example_of(records: [Record]) -> Example {
  Example {
    line: records[0].line,
    values: records.map(record => {
      if record.content is :cells(cells) { some(cells.join(" | ")) } else { none }
    }),
  }
}
