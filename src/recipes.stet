// A recipe records how a confirmed table was read, so that the next file can be read the same way.
import ./markers { Ruling }
import ./readings { Reading }
import ./sheets { Separator }

pub type RecipeName = Text where is_recipe_name(it)

fn is_recipe_name(text: Str) -> Bool {
  1 <= text.size <= 64
    and text.bytes.all(c => c.is_letter() or c.is_digit() or c is '-' | '_' | '.')
}

// A column that has always been empty has no reading yet. Text is tentative if it was only
// inferred, and not from a leading zero. Text that was saved before recipes had this field isn't
// tentative.
pub data RecipeColumn {
  name: Text,
  reading: Reading?,
  is_tentative: Bool = false,
  rulings: List<Ruling> = [],
}

// The currency signs of a column that's read as numbers, if it has any. As a field of every column,
// they'd take so much memory that recipes which had filled an earlier version wouldn't open.
pub data ColumnSigns { name: Text, signs: List<Text> }

// A separator is known if the caller chose it, or a loaded record showed it. Otherwise it was
// guessed from the header.
pub data Recipe {
  separator: Separator,
  columns: List<RecipeColumn>,
  currencies: List<ColumnSigns> = [],
  is_separator_known: Bool? = none,  // It's none if it was saved before recipes had this field.
}

// An older recipe doesn't say, but one that has no reading at all has never loaded a value.
pub fn Recipe.knows_separator(self) -> Bool {
  @is_separator_known else @columns.any(column => column.reading is not none)
}

// Columns are matched by name, so they can move.
pub fn Recipe.reading_of(self, name: Str) -> Reading? {
  claim match @columns.find_where(column => column.name == name) {
    some(at) => result == @columns[at].reading
    none => result is none
  }

  (try @columns.first_where(column => column.name == name)).reading
}

pub fn Recipe.is_tentative(self, name: Str) -> Bool {
  @columns.any(column => column.name == name and column.is_tentative)
}

pub fn Recipe.rulings_of(self, name: Str) -> List<Ruling> {
  claim match @columns.find_where(column => column.name == name) {
    some(at) => result == @columns[at].rulings
    none => result.is_empty()
  }

  (@columns.first_where(column => column.name == name) else return []).rulings
}

pub fn Recipe.signs_of(self, name: Str) -> List<Text> {
  claim match @currencies.find_where(column => column.name == name) {
    some(at) => result == @currencies[at].signs
    none => result.is_empty()
  }

  (@currencies.first_where(column => column.name == name) else return []).signs
}

pub fn Recipe.has_columns(self, names: [Text]) -> Bool {
  @columns.map(column => column.name).sorted() == names.sorted()
}
