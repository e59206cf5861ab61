// A recipe records how a confirmed table was read, so that the next file can be read the same way.
import ./markers { Ruling }
import ./readings { Reading }
import ./sheets { Separator }

pub type RecipeName = Text where is_recipe_name(it)

fn is_recipe_name(text: Str) -> Bool {
  1 <= text.size <= 64
    and text.bytes.all(c => c.is_letter() or c.is_digit() or c is '-' | '_' | '.')
}

// All that a recipe has learned about one column. One that it doesn't have gets `Lesson {}`.
pub data Lesson {
  reading: Reading? = none,    // A column that has always been empty has none yet.
  is_tentative: Bool = false,  // It's text that was only inferred, and not from a leading zero.
  signs: List<Text> = [],      // the currency signs of a column that's read as numbers
  rulings: List<Ruling> = [],
}

// How a lesson is saved, apart from its signs. Text from before `is_tentative` isn't tentative.
pub data RecipeColumn {
  name: Text,
  reading: Reading?,
  is_tentative: Bool = false,
  rulings: List<Ruling> = [],
}

// Signs are only saved for the columns that have any. As a field of every column, they'd take so
// much memory that recipes which had filled an earlier version wouldn't open.
pub data ColumnSigns { name: Text, signs: List<Text> }

// A separator is known if the caller chose it, or a loaded record showed it. Otherwise it was
// guessed from the header.
pub data Recipe {
  separator: Separator,
  columns: List<RecipeColumn>,
  currencies: List<ColumnSigns> = [],
  is_separator_known: Bool? = none,  // It's none if it was saved before recipes had this field.
}

pub fn Recipe.new(
  separator: Separator,
  is_separator_known: Bool,
  names: [Text],
  lessons: [Lesson],
) -> Recipe {
  require names.size == lessons.size
  proved require every i in 0..names.size {
    every j in 0..i { names[j] != names[i] }
  }

  // **Each lesson is saved whole,** under its own column's name.
  claim result.separator == separator and result.columns.map(column => column.name) == names
  claim every i in 0..names.size { result.lesson_for(names[i]) == lessons[i] }

  columns = List.filled_by(names.size, index => RecipeColumn {
    name: names[index],
    reading: lessons[index].reading,
    is_tentative: lessons[index].is_tentative,
    rulings: lessons[index].rulings,
  })

  currencies = List
    .filled_by(names.size, index => ColumnSigns { name: names[index], signs: lessons[index].signs })
    .filter(column => not column.signs.is_empty())
  Recipe { separator, columns, currencies, is_separator_known }
}

// An older recipe doesn't say, but one that has no reading at all has never loaded a value.
pub fn Recipe.knows_separator(self) -> Bool {
  @is_separator_known else @columns.any(column => column.reading is not none)
}

// Columns are matched by name, so they can move.
pub fn Recipe.lesson_for(self, name: Str) -> Lesson {
  claim match @columns.find_where(column => column.name == name) {
    some(at) => result.reading == @columns[at].reading
      and result.is_tentative == @columns[at].is_tentative
      and result.rulings == @columns[at].rulings
    none => result.reading is none and not result.is_tentative and result.rulings.is_empty()
  }

  claim match @currencies.find_where(column => column.name == name) {
    some(at) => result.signs == @currencies[at].signs
    none => result.signs.is_empty()
  }

  signs = @currencies.first_where(column => column.name == name)?.signs else []
  saved = @columns.first_where(column => column.name == name) else return Lesson { signs }
  Lesson { reading: saved.reading, is_tentative: saved.is_tentative, signs, rulings: saved.rulings }
}

pub fn Recipe.has_columns(self, names: [Text]) -> Bool {
  @columns.map(column => column.name).sorted() == names.sorted()
}
