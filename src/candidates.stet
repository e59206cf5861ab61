// Asks whether a text that exports often write for "no value" means that here. It's never assumed,
// since NA is also Namibia.
import ./columns
import ./markers { MarkerText, Ruling }
import ./sheets { Column, Sheet }

// `examples` has the lines of the first few records that it's about.
pub data Question { text: MarkerText, found: List<Found>, examples: List<Int> }

// A column that has the text, and no ruling on it. Columns are numbered from 1.
pub data Found { number: Int, count: Size, first_line: Int }

spec fn is_undecided(text: Str, cells: [Str], rulings: [Ruling]) -> Bool {
  cells.has(text) and every ruling in rulings { ruling.text != text }
}

pub spec fn are_all_decided(sheet: Sheet, rulings: [List<Ruling>]) -> Bool {
  rulings.size == sheet.names.size and every i in 0..rulings.size {
    every text in markers.candidates { not is_undecided(text, sheet.column(i).cells, rulings[i]) }
  }
}

// Whether a question names exactly the columns where its candidate is undecided, and there are
// some.
pub spec fn is_due(asked: Question, sheet: Sheet, rulings: [List<Ruling>]) -> Bool {
  rulings.size == sheet.names.size
    and markers.candidates.has(asked.text)
    and (any i in 0..rulings.size { is_undecided(asked.text, sheet.column(i).cells, rulings[i]) })
    and every i in 0..rulings.size {
      (any found in asked.found { found.number == i + 1 })
        == is_undecided(asked.text, sheet.column(i).cells, rulings[i])
    }
}

// The question about the first candidate that's in a column where it's undecided.
pub fn question(sheet: Sheet, rulings: [List<Ruling>]) -> Question? {
  require rulings.size == sheet.names.size

  // **A question is asked** exactly while some column has a candidate that's undecided there.
  claim match result {
    none => are_all_decided(sheet, rulings)
    some(asked) => is_due(asked, sheet, rulings)
  }

  undecided =
    List.filled_by(rulings.size, index => undecided_in(sheet.column(index).cells, rulings[index]))
  text =
    try markers.candidates.first_where(candidate => undecided.any(texts => texts.has(candidate)))

  var found = List<Found>(), examples = List<Int>()
  for index, texts in undecided {
    invariant every i in 0..rulings.size {
      (any named in found { named.number == i + 1 }) == (i < index and undecided[i].has(text))
    }

    if not texts.has(text) { continue }
    lines = lines_with(text, sheet.column(index))
    found.push(Found { number: index + 1, count: lines.size, first_line: lines[0] })
    for line in lines.first_items(columns.usual_examples) { examples.push_unique(line) }
  }

  Question { text, found, examples: examples.sorted().first_items(columns.usual_examples) }
}

fn undecided_in(cells: [Str], rulings: [Ruling]) -> List<MarkerText> {
  claim every text in markers.candidates { result.has(text) == is_undecided(text, cells, rulings) }

  markers.candidates.filter(
    text => not rulings.any(ruling => ruling.text == text) and cells.has(text)
  )
}

fn lines_with(text: Str, column: Column) -> List<Int> {
  var lines = List<Int>()
  for row, cell in column.cells {
    if cell == text { lines.push(column.lines[row]) }
  }

  lines
}
