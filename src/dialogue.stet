// One import, from its table to the point where it can be confirmed. Nothing here waits.
import ./columns { Decision }
import ./recipes { RecipeName }
import ./separators
import ./sheets { Line, Separator, Sheet, TableError }

pub type Stage =
  | choosing_separator(separators.Question)
  | reading_columns(sheet: Frozen<Sheet>, decisions: List<Decision>)

// The large parts are frozen, so that a dialogue is cheap to pass to another thread and back.
pub type Dialogue {
  pub readonly name: RecipeName,
  pub readonly lines: Frozen<List<Line>>,
  pub readonly stage: Stage,
}

pub fn Dialogue.new(name: RecipeName, lines: Frozen<List<Line>>) -> Dialogue fails TableError {
  stage: Stage = match separators.decide(lines.value) {
    :decided(separator) => split_with(separator, lines.value)
    :asking(question) => :choosing_separator(question)
  }

  Dialogue { name, lines, stage }
}

fn split_with(separator: Separator, lines: [Line]) -> Stage fails TableError {
  sheet = Frozen.of(Sheet(lines, separator))
  decisions = List.filled_by(sheet.names.size, index => columns.decide(sheet.column(index)))
  :reading_columns(sheet, decisions)
}
