// Turns each record into clean values, or rejects it.
import ./readings { Reading }
import ./sheets { Content, Flaw, Sheet }

pub data Entry { line: Int, last_line: Int, outcome: Outcome }

// A record is rejected for its first cell that doesn't fit. That cell's column counts from 0.
pub type Outcome = loaded(values: List<Text>) | flawed(Flaw) | unreadable(column: Int)

// Whether a record was loaded with its readings' values, or else rejected for a true reason.
spec fn is_right(outcome: Outcome, content: Content, readings: [Reading]) -> Bool {
  match (outcome, content) {
    (:loaded(values), :cells(cells)) => values.size == cells.size
      and cells.size == readings.size
      and every i in 0..cells.size { readings[i].read(cells[i]) == some(values[i]) }
    (:unreadable(i), :cells(cells)) =>
      0 <= i < cells.size and i < readings.size and readings[i].read(cells[i]) is none
    (:flawed(reported), :flawed(flaw)) => reported == flaw
    else => false
  }
}

pub fn load(sheet: Sheet, readings: [Reading]) -> List<Entry> {
  require readings.size == sheet.names.size

  // **Every record is accounted for,** once, in order and with its own line numbers.
  claim result.size == sheet.records.size
  claim every i in 0..result.size {
    record = sheet.records[i]
    result[i].line == record.line
      and result[i].last_line == record.last_line
      and is_right(result[i].outcome, record.content, readings)
  }

  sheet.records.map(record => Entry {
    line: record.line,
    last_line: record.last_line,
    outcome: outcome_of(record.content, readings),
  })
}

fn outcome_of(content: Content, readings: [Reading]) -> Outcome {
  require if content is :cells(cells) { cells.size == readings.size }
  claim is_right(result, content, readings)

  match content {
    :flawed(flaw) => :flawed(flaw)
    :cells(cells) => {
      var values = List<Text>()
      for column, cell in cells {
        values.push(readings[column].read(cell) else return :unreadable(column))
      }

      :loaded(values)
    }
  }
}

pub fn loads_any(sheet: Sheet, readings: [Reading]) -> Bool {
  require readings.size == sheet.names.size

  sheet.records.any(record => outcome_of(record.content, readings) is :loaded(_))
}

pub fn count_loaded(entries: [Entry]) -> Size {
  entries.count(entry => entry.outcome is :loaded(_))
}
