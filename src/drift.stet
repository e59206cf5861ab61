// Finds the changes which show that a table no longer comes from the export that its recipe
// describes. Then even a column that fits the recipe may have changed its meaning, as 03/04/2026
// can without showing it. Beside a new layout, there are two rules, and both look for a *turned*
// cell, which only fits the opposite of a saved order or mark:
// - A *turn* is such a cell in the very column that the order or mark is saved for.
// - A *contradiction* is one in a neighbor of a column that has only the recipe to go on.
import ./inference
import ./readings { Reading }
import ./recipes { Lesson, Recipe }
import ./sheets { Separator, Sheet }

pub type Change =
  | separator(was: Separator, now: Separator)
  | missing_column(name: Text)
  | new_column(name: Text)
  | turn(name: Text, line: Int, cell: Text, was: Reading, now: Reading)
  | contradiction(name: Text, line: Int, cell: Text, doubted_name: Text, doubted: Reading)

spec fn has_same_layout(recipe: Recipe, sheet: Sheet) -> Bool {
  recipe.separator == sheet.separator
    and (every column in recipe.columns { sheet.names.has(column.name) })
    and (every name in sheet.names {
      any column in recipe.columns { column.name == name }
    })
}

spec fn has_order_or_mark(reading: Reading) -> Bool {
  reading.order() is not none or reading.mark() is not none
}

// Whether the cell is a date or a number under the other order or mark, and not under the saved
// one. The reading for 20xx stands for its order, since it takes years of either length.
spec fn is_turned(cell: Str, saved: Reading) -> Bool {
  match (saved.order(), saved.mark()) {
    (some(:day_first), _) => only_first_reads(:mdy_20xx, :dmy_20xx, cell)
    (some(:month_first), _) => only_first_reads(:dmy_20xx, :mdy_20xx, cell)
    (none, some(:point)) => only_first_reads(:decimal_comma, :decimal_point, cell)
    (none, some(:comma)) => only_first_reads(:decimal_point, :decimal_comma, cell)
    (none, none) => false
  }
}

spec fn only_first_reads(first: Reading, second: Reading, cell: Str) -> Bool {
  first.read(cell) is not none and second.read(cell) is none
}

// Whether one column has turned, while another would go on using a saved order or mark.
spec fn has_turn(recipe: Recipe, sheet: Sheet) -> Bool {
  (any i in 0..sheet.names.size { has_turned_cell(recipe, sheet, i) })
    and any i in 0..sheet.names.size { keeps_order_or_mark(recipe, sheet, i) }
}

spec fn has_turned_cell(recipe: Recipe, sheet: Sheet, index: Int) -> Bool {
  0 <= index < sheet.names.size
    and recipe.lesson_for(sheet.names[index]).reading is some(saved)
    and any cell in sheet.column(index).cells { is_turned(cell, saved) }
}

spec fn keeps_order_or_mark(recipe: Recipe, sheet: Sheet, index: Int) -> Bool {
  0 <= index < sheet.names.size
    and recipe.lesson_for(sheet.names[index]).reading is some(saved)
    and has_order_or_mark(saved)
    and saved.fits(sheet.column(index).cells)
}

// Whether this column would go on using its saved order or mark with no cell of its own to show it,
// while a neighbor shows the opposite one.
spec fn is_contradicted(recipe: Recipe, sheet: Sheet, index: Int) -> Bool {
  0 <= index < sheet.names.size
    and recipe.lesson_for(sheet.names[index]).reading is some(saved)
    and is_taken_on_trust(saved, sheet.column(index).cells)
    and has_neighbor_against(saved, recipe, sheet)
}

spec fn has_neighbor_against(saved: Reading, recipe: Recipe, sheet: Sheet) -> Bool {
  any i in 0..sheet.names.size { speaks_against(saved, recipe, sheet, i) }
}

spec fn is_taken_on_trust(saved: Reading, cells: [Str]) -> Bool {
  saved.opposite() is some(other)
    and (every cell in cells {
      saved.read(cell) is not none and other.read(cell) is not none
    })
    and any cell in cells { other.read(cell) != saved.read(cell) }
}

// A column that's saved with an order or a mark of its own says nothing about another's. Nor does
// one that's saved as text, until it has outgrown that.
spec fn speaks_against(saved: Reading, recipe: Recipe, sheet: Sheet, index: Int) -> Bool {
  0 <= index < sheet.names.size
    and not has_own_order_or_mark(recipe.lesson_for(sheet.names[index]), saved)
    and (any cell in sheet.column(index).cells { is_turned(cell, saved) })
    and (recipe.lesson_for(sheet.names[index]).reading != :text
      or (recipe.lesson_for(sheet.names[index]).is_tentative and has_outgrown_text(sheet, index)))
}

spec fn has_own_order_or_mark(lesson: Lesson, saved: Reading) -> Bool {
  lesson.reading is some(own)
    and ((own.order() is not none and saved.order() is not none)
      or (own.mark() is not none and saved.mark() is not none))
}

spec fn has_outgrown_text(sheet: Sheet, index: Int) -> Bool {
  0 <= index < sheet.names.size and not inference.leaves_as_written(sheet.column(index).cells)
}

spec fn has_contradiction(recipe: Recipe, sheet: Sheet) -> Bool {
  any i in 0..sheet.names.size { is_contradicted(recipe, sheet, i) }
}

pub fn changes(recipe: Recipe, sheet: Sheet) -> List<Change> {
  // **A recipe is doubted** exactly when the layout has changed, an order or a mark has, or a
  // neighbor contradicts one.
  claim result.is_empty()
    == (has_same_layout(recipe, sheet)
      and not has_turn(recipe, sheet)
      and not has_contradiction(recipe, sheet))

  var found = List<Change>()
  if recipe.separator != sheet.separator {
    found.push(:separator(recipe.separator, sheet.separator))
  }

  for index, column in recipe.columns {
    invariant found.is_empty()
      == (recipe.separator == sheet.separator
        and every i in 0..index { sheet.names.has(recipe.columns[i].name) })

    if not sheet.names.has(column.name) { found.push(:missing_column(column.name)) }
  }

  spec was_same = found.is_empty()
  for index, name in sheet.names {
    invariant found.is_empty()
      == (was_same and every i in 0..index {
        any column in recipe.columns { column.name == sheet.names[i] }
      })

    if not recipe.columns.any(column => column.name == name) { found.push(:new_column(name)) }
  }

  found + turns(recipe, sheet) + contradictions(recipe, sheet)
}

// Finds columns with a turned cell. Such a column gets its own question anyway, so it's only
// reported if another would go on using a saved order or mark.
fn turns(recipe: Recipe, sheet: Sheet) -> List<Change> {
  claim result.is_empty() == not has_turn(recipe, sheet)

  var found = List<Change>(), is_any_unquestioned = false
  for index, name in sheet.names {
    invariant is_any_unquestioned == any i in 0..index { keeps_order_or_mark(recipe, sheet, i) }
    invariant found.is_empty() == every i in 0..index { not has_turned_cell(recipe, sheet, i) }

    saved = recipe.lesson_for(name).reading else continue
    opposite = saved.opposite() else continue
    column = sheet.column(index)
    if saved.fits(column.cells) {
      is_any_unquestioned = true
    } else if first_turned_row(column.cells, saved) is some(row) {
      found.push(:turn(name, column.lines[row], column.cells[row], saved, opposite))
    }
  }

  if is_any_unquestioned { found } else { [] }
}

// A column that would go on using its saved order or mark, with no cell of its own to show it.
data Trusted { name: Text, reading: Reading }

// A neighbor's first turned cell. `against` is the position of the trusted column that it's about.
data Objection { against: Int, change: Change }

// Finds neighbors that contradict an order or a mark which has only the recipe to go on.
fn contradictions(recipe: Recipe, sheet: Sheet) -> List<Change> {
  claim result.is_empty() == not has_contradiction(recipe, sheet)

  trusted = taken_on_trust(recipe, sheet)
  if trusted.is_empty() { return [] }

  var found = List<Objection>()
  for index, _ in sheet.names {
    invariant found.is_empty() == every i in 0..index { not objects(trusted, recipe, sheet, i) }

    found.append(objections(trusted, recipe, sheet, index))
  }

  prove every i in 0..sheet.names.size {
    if objects(trusted, recipe, sheet, i) { has_contradiction(recipe, sheet) }
  }

  prove found.is_empty() == not has_contradiction(recipe, sheet)
  found.sorted_by(objection => objection.against).map(objection => objection.change)
}

// Columns that share a saved reading have the same neighbors against them, so only the first is
// listed.
fn taken_on_trust(recipe: Recipe, sheet: Sheet) -> List<Trusted> {
  claim every reading: Reading {
    (any column in result { column.reading == reading })
      == any i in 0..sheet.names.size { trusts(reading, recipe, sheet, i) }
  }

  var trusted = List<Trusted>()
  for index, name in sheet.names {
    invariant every reading: Reading {
      (any column in trusted { column.reading == reading })
        == any i in 0..index { trusts(reading, recipe, sheet, i) }
    }

    saved = recipe.lesson_for(name).reading else continue
    opposite = saved.opposite() else continue
    if trusted.any(column => column.reading == saved) { continue }

    cells = sheet.column(index).cells
    if cells.any(cell => saved.opposite_changes(cell))
        and opposite.fits(cells)
        and saved.fits(cells) {
      trusted.push(Trusted { name, reading: saved })
    }
  }

  trusted
}

// What the column at `index` has against each of the trusted ones.
fn objections(trusted: [Trusted], recipe: Recipe, sheet: Sheet, index: Int) -> List<Objection> {
  require 0 <= index < sheet.names.size
  claim result.is_empty() == not objects(trusted, recipe, sheet, index)

  name = sheet.names[index]
  own = recipe.lesson_for(name)
  if trusted.all(doubted => is_excused(own, doubted.reading)) { return [] }

  column = sheet.column(index)
  var found = List<Objection>()
  for against, doubted in trusted {
    invariant found.is_empty() == every i in 0..against {
      is_excused(own, trusted[i].reading)
        or every cell in column.cells { not is_turned(cell, trusted[i].reading) }
    }

    if is_excused(own, doubted.reading) { continue }
    row = first_turned_row(column.cells, doubted.reading) else continue
    change = Change.contradiction(
      name,
      column.lines[row],
      column.cells[row],
      doubted.name,
      doubted.reading,
    )
    found.push(Objection { against, change })
  }

  // Tentative text only speaks once it's outgrown. Inferring a column is slow, so that's asked
  // last.
  if not found.is_empty() and own.reading == :text and inference.leaves_as_written(column.cells) {
    return []
  }

  found
}

// Whether a neighbor's own lesson accounts for any cell that's turned against the doubted reading.
fn is_excused(own: Lesson, doubted: Reading) -> Bool {
  claim if has_order_or_mark(doubted) {
    result
      == (has_own_order_or_mark(own, doubted) or (own.reading == :text and not own.is_tentative))
  }

  match own.reading {
    some(:text) => not own.is_tentative
    some(reading) => reading.kind == doubted.kind and reading.opposite() is not none
    none => false
  }
}

// A date shows its order even if its year is too short for the saved reading, as in 04/25/26.
fn first_turned_row(cells: [Str], saved: Reading) -> Int? {
  claim match result {
    some(row) => 0 <= row < cells.size and is_turned(cells[row], saved)
    none => every cell in cells { not is_turned(cell, saved) }
  }

  claim every cell in cells {
    if is_turned(cell, saved) { saved.read(cell) is none }
  } by {
    turned_cell_is_rejected(cell, saved)
  }

  any_year: Reading = match saved {
    :dmy | :dmy_19xx => :dmy_20xx
    :mdy | :mdy_19xx => :mdy_20xx
    else => saved
  }

  other = try any_year.opposite()
  cells.find_where(cell => other.can_read(cell) and not any_year.can_read(cell))
}

// ## Proofs

proof fn turned_cell_is_rejected(cell: Str, saved: Reading) {
  claim if is_turned(cell, saved) { saved.read(cell) is none }
}

spec fn trusts(reading: Reading, recipe: Recipe, sheet: Sheet, index: Int) -> Bool {
  0 <= index < sheet.names.size
    and recipe.lesson_for(sheet.names[index]).reading == reading
    and is_taken_on_trust(reading, sheet.column(index).cells)
}

spec fn objects(trusted: [Trusted], recipe: Recipe, sheet: Sheet, index: Int) -> Bool {
  any doubted in trusted { speaks_against(doubted.reading, recipe, sheet, index) }
}
