// Sets aside a question whose choices only differ on records that other columns reject. A row of
// totals, say, only has to be rejected once.
import ./columns { Decision }
import ./sheets { Record, Sheet }

// Whether the answer about this column could change a record that no decided column rejects.
pub spec fn matters(index: Int, records: [Record], decisions: [Decision]) -> Bool {
  any record in records { depends_on(index, record, decisions) }
}

pub spec fn depends_on(index: Int, record: Record, decisions: [Decision]) -> Bool {
  record.content is :cells(cells)
    and 0 <= index < cells.size == decisions.size
    and has_choice_that_changes(decisions[index], cells[index])
    and fit_decided_columns(cells, decisions)
}

// Text is always among the outcomes, so the choices only agree on a cell if none changes it.
spec fn has_choice_that_changes(decision: Decision, cell: Str) -> Bool {
  decision is :asking(question) | :waived(question)
    and any choice in question.choices { choice.reading.read(cell) != cell }
}

pub spec fn fit_decided_columns(cells: [Text], decisions: [Decision]) -> Bool {
  cells.size == decisions.size and every i in 0..decisions.size {
    if decisions[i] is :decided(reading, _) { reading.read(cells[i]) is not none }
  }
}

// Returns the decisions with each question either asked or waived, as the answers now stand. One
// about a saved reading is always asked, since the recipe has stopped fitting.
pub fn review(sheet: Sheet, decisions: [Decision]) -> List<Decision> {
  require decisions.size == sheet.names.size

  // **A question is waived** exactly when no record that may be loaded depends on its answer.
  claim result.size == decisions.size
  claim every i in 0..decisions.size {
    if decisions[i] is :asking(question) | :waived(question) and question.outgrown is none {
      if matters(i, sheet.records, decisions) {
        result[i] == :asking(question)
      } else {
        result[i] == :waived(question)
      }
    } else {
      result[i] == decisions[i]
    }
  }

  claim every i in 0..decisions.size {
    matters(i, sheet.records, result) == matters(i, sheet.records, decisions)
  }

  idle = idle_columns(sheet, decisions)
  List.filled_by(decisions.size, index => {
    if decisions[index] is :asking(question) | :waived(question) and question.outgrown is none {
      if idle.has(index) { Decision.waived(question) } else { Decision.asking(question) }
    } else {
      decisions[index]
    }
  })
}

// The undecided columns whose answer doesn't matter. The first few records usually rule out all.
fn idle_columns(sheet: Sheet, decisions: [Decision]) -> List<Int> {
  require decisions.size == sheet.names.size

  claim every i in 0..decisions.size {
    result.has(i)
      == (decisions[i] is not :decided(_, _) and not matters(i, sheet.records, decisions))
  }

  var idle = List.filled_by(decisions.size, index => index)
  idle.retain(index => decisions[index] is not :decided(_, _))
  for row, record in sheet.records {
    invariant every i in idle { 0 <= i < decisions.size }
    invariant every i in 0..decisions.size {
      idle.has(i)
        == (decisions[i] is not :decided(_, _)
          and every done in 0..row { not depends_on(i, sheet.records[done], decisions) })
    }

    if idle.is_empty() { break }
    :cells(cells) = record.content else continue
    if idle.any(index => is_disputed(decisions[index], cells[index]))
        and not is_rejected(cells, decisions) {
      idle.retain(index => not is_disputed(decisions[index], cells[index]))
    }
  }

  idle
}

fn is_disputed(decision: Decision, cell: Str) -> Bool {
  claim result == has_choice_that_changes(decision, cell)

  decision is :asking(question) | :waived(question)
    and question.choices.any(choice => choice.reading.read(cell) != cell)
}

fn is_rejected(cells: [Text], decisions: [Decision]) -> Bool {
  require cells.size == decisions.size
  claim result == not fit_decided_columns(cells, decisions)

  for index, decision in decisions {
    if decision is :decided(reading, _) and not reading.can_read(cells[index]) { return true }
  }

  false
}
