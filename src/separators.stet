// Finds the character that separates a table's cells. A decimal comma can make that ambiguous too.
import ./columns { Example }
import ./recipes { Recipe }
import ./sheets { Line, Record, Separator, Sheet }

pub type Decision = decided(Separator) | asking(Question)

pub data Question { choices: List<Choice>, examples: List<Example> }
pub data Choice { separator: Separator, columns: Size, rejects: Size }

// How a table would look under one separator.
data Trial { choice: Choice, reads_most: Bool, header: Record, first_record: Record? }

pub fn decide(lines: [Line], saved: Recipe? = none) -> Decision fails sheets.TableError {
  if saved is some(recipe) and has_header_of(recipe, lines) { return :decided(recipe.separator) }

  var candidates = List<Separator>()
  for separator in Separator.all {
    if splits(sheets.read_header(lines, separator)) { candidates.push(separator) }
  }

  // A table of one column is read as a spreadsheet pastes it, so that 1,50 stays in one piece.
  if candidates.size <= 1 { return :decided(candidates.first() else :tab) }

  var trials = candidates.filter_map(separator => try_out(lines, separator))
  if trials.any(trial => trial.reads_most) { trials.retain(trial => trial.reads_most) }
  match trials {
    [] => :decided(candidates[0])  // Reading the table with it will say which limit it's over.
    [only] => :decided(only.choice.separator)
    else => :asking(question_among(trials))
  }
}

fn has_header_of(recipe: Recipe, lines: [Line]) -> Bool fails sheets.TableError {
  header = sheets.read_header(lines, recipe.separator)
  names = sheets.column_names(header) catch _ { return false }  // Another separator may suit it.
  recipe.has_columns(names)
}

fn splits(header: Record) -> Bool {
  match header.content {
    :cells(cells) => cells.size > 1
    :flawed(flaw) => flaw is :bad_csv(:too_many_cells)
  }
}

// Returns none if the table is over a limit with this separator.
fn try_out(lines: [Line], separator: Separator) -> Trial? {
  sheet = Sheet(lines, separator) catch _ { return none }
  header = sheets.read_header(lines, separator) catch _ { panic("the sheet has a header") }
  filled = sheet.records.count(record => record.content is not :flawed(:empty))
  rejects = sheet.records.count(record => record.content is :flawed(_))
  Trial {
    choice: Choice { separator, columns: sheet.names.size, rejects },
    reads_most: 2 * (sheet.records.size - rejects) >= filled,
    header,
    first_record: sheet.records.first_where(record => record.content is not :flawed(:empty)),
  }
}

fn question_among(trials: [Trial]) -> Question {
  var examples: List<Example> = [example_of(trials.map(trial => trial.header))]
  records = trials.filter_map(trial => trial.first_record)
  if records.size == trials.size { examples.push(example_of(records)) }
  Question { choices: trials.map(trial => trial.choice), examples }
}

// The records are one row, as each separator splits it.
fn example_of(records: [Record]) -> Example {
  Example {
    line: records[0].line,
    values: records.map(record => {
      if record.content is :cells(cells) { some(cells.join(" | ")) } else { none }
    }),
  }
}
