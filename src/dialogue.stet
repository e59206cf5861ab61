// One import, from its table to the point where it can be confirmed. Nothing here waits.
import ./columns { Decision }
import ./readings { Reading }
import ./recipes { RecipeName }
import ./separators
import ./sheets { Line, Separator, Sheet, TableError }

pub type Stage =
  | choosing_separator(separators.Question)
  | reading_columns(sheet: Frozen<Sheet>, decisions: List<Decision>)

// The large parts are frozen, so that a dialogue is cheap to pass to another thread and back.
pub type Dialogue {
  pub readonly name: RecipeName,
  pub readonly lines: Frozen<List<Line>>,
  pub readonly stage: Stage,
}

pub fn Dialogue.new(name: RecipeName, lines: Frozen<List<Line>>) -> Dialogue fails TableError {
  stage: Stage = match separators.decide(lines.value) {
    :decided(separator) => split_with(separator, lines.value)
    :asking(question) => :choosing_separator(question)
  }

  Dialogue { name, lines, stage }
}

// Columns are numbered from 1.
pub type Answer = separator(Separator) | column(number: Int, reading: Reading)

pub data NoSuchTopic {}

// Returns the dialogue after an answer, which may also overrule something that wasn't asked.
// Another separator makes other columns, so it starts the questions again.
pub fn Dialogue.after(self, answer: Answer) -> Dialogue fails TableError | NoSuchTopic {
  var next = copy self
  match answer {
    :separator(separator) => next.stage = split_with(separator, @lines.value)
    :column(number, reading) => {
      :reading_columns(_, decisions) = edit next.stage else fail NoSuchTopic {}
      if not (1 <= number <= decisions.size) { fail NoSuchTopic {} }
      decisions[number - 1] = :decided(reading, :answered)
    }
  }

  next
}

fn split_with(separator: Separator, lines: [Line]) -> Stage fails TableError {
  sheet = Frozen.of(Sheet(lines, separator))
  decisions = List.filled_by(sheet.names.size, index => columns.decide(sheet.column(index)))
  :reading_columns(sheet, decisions)
}
