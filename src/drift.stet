// Finds the signs that a table no longer comes from the export that its recipe describes. Then even
// a column that fits the recipe may have changed its meaning, as 03/04/2026 can without showing it.
import ./readings { Reading }
import ./recipes { Recipe }
import ./sheets { Separator, Sheet }

pub type Change =
  | separator(was: Separator, now: Separator)
  | missing_column(name: Text)
  | new_column(name: Text)
  | reversed(name: Text, line: Int, cell: Text, was: Reading, now: Reading)

pub fn changes(recipe: Recipe, sheet: Sheet) -> List<Change> {
  var found = List<Change>()
  if recipe.separator != sheet.separator {
    found.push(:separator(recipe.separator, sheet.separator))
  }

  for column in recipe.columns {
    if not sheet.names.has(column.name) { found.push(:missing_column(column.name)) }
  }

  for name in sheet.names {
    if not recipe.columns.any(column => column.name == name) { found.push(:new_column(name)) }
  }

  found + reversals(recipe, sheet)
}

// Finds columns with a cell in the opposite date order or decimal mark. Such a column gets its own
// question anyway, so it's only reported if another would go on using a saved order or mark.
fn reversals(recipe: Recipe, sheet: Sheet) -> List<Change> {
  var found = List<Change>(), is_any_unquestioned = false
  for index, name in sheet.names {
    saved = recipe.reading_of(name) else continue
    opposite = saved.opposite() else continue
    column = sheet.column(index)
    if saved.fits(column.cells) {
      is_any_unquestioned = true
    } else if column.cells.find_where(cell => contradicts(cell, saved)) is some(row) {
      found.push(:reversed(name, column.lines[row], column.cells[row], saved, opposite))
    }
  }

  if is_any_unquestioned { found } else { [] }
}

// Whether the cell only fits the opposite order or mark. A date shows its order even if its year is
// too short for the saved reading, as in 04/25/26.
fn contradicts(cell: Str, saved: Reading) -> Bool {
  any_year: Reading = match saved {
    :dmy | :dmy_19xx => :dmy_20xx
    :mdy | :mdy_19xx => :mdy_20xx
    else => saved
  }

  any_year.opposite() is some(other) and other.can_read(cell) and not any_year.can_read(cell)
}
