// Asks whether a text that exports often write for "no value" means that here. It's never assumed,
// since NA is also Namibia.
import ./columns
import ./markers { MarkerText, Ruling }
import ./sheets { Column, Sheet }

// `examples` has the lines of the first few records that it's about.
pub data Question { text: MarkerText, found: List<Found>, examples: List<Int> }

// A column that has the text, and no ruling on it. Columns are numbered from 1.
pub data Found { number: Int, count: Size, first_line: Int }

// The question about the first candidate that's in a column where it's undecided.
pub fn question(sheet: Sheet, rulings: [List<Ruling>]) -> Question? {
  require rulings.size == sheet.names.size

  undecided =
    List.filled_by(rulings.size, index => undecided_in(sheet.column(index).cells, rulings[index]))
  text =
    try markers.candidates.first_where(candidate => undecided.any(texts => texts.has(candidate)))

  var found = List<Found>(), examples = List<Int>()
  for index, texts in undecided {
    if not texts.has(text) { continue }
    lines = lines_with(text, sheet.column(index))
    found.push(Found { number: index + 1, count: lines.size, first_line: lines[0] })
    for line in lines.first_items(columns.usual_examples) { examples.push_unique(line) }
  }

  Question { text, found, examples: examples.sorted().first_items(columns.usual_examples) }
}

fn undecided_in(cells: [Str], rulings: [Ruling]) -> List<MarkerText> {
  markers.candidates.filter(
    text => not rulings.any(ruling => ruling.text == text) and cells.has(text)
  )
}

fn lines_with(text: Str, column: Column) -> List<Int> {
  var lines = List<Int>()
  for row, cell in column.cells {
    if cell == text { lines.push(column.lines[row]) }
  }

  lines
}
