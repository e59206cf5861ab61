// The supported ways to read a column. Callers name a reading by its case, and recipes save it.
import time { Date }
import ./currency
import ./dates
import ./numbers

pub type Kind = number | date | text

// Where several readings give a column the same values, the earliest here is the one that's
// offered.
pub table Reading | kind: Kind | meaning: Str {
  integer         | :number    | "a whole number in plain digits"
  decimal_point   | :number    | "a number with a decimal point, as in 1,234.50"
  decimal_comma   | :number    | "a number with a decimal comma, as in 1.234,50"
  decimal         | :number    | "a number with either mark, if it can only mean one amount"
  dmy             | :date      | "a date with the day first"
  mdy             | :date      | "a date with the month first"
  date            | :date      | "a date in either order, if it can only mean one day"
  dmy_20xx        | :date      | "day first, and a two-digit year is 20xx"
  mdy_20xx        | :date      | "month first, and a two-digit year is 20xx"
  date_20xx       | :date      | "either order if it can only mean one day, and a two-digit year is 20xx"
  dmy_19xx        | :date      | "day first, and a two-digit year is 19xx"
  mdy_19xx        | :date      | "month first, and a two-digit year is 19xx"
  date_19xx       | :date      | "either order if it can only mean one day, and a two-digit year is 19xx"
  text            | :text      | "text, kept as it's written"
}

// The reading that has the other date order or the other decimal mark.
pub table Reading.opposite(self) -> Reading? {
  :decimal_point => :decimal_comma
  :decimal_comma => :decimal_point
  :dmy           => :mdy
  :mdy           => :dmy
  :dmy_20xx      => :mdy_20xx
  :mdy_20xx      => :dmy_20xx
  :dmy_19xx      => :mdy_19xx
  :mdy_19xx      => :dmy_19xx
  :integer or :decimal or :date or :date_20xx or :date_19xx or :text => none
}

pub fn Reading.assumes_century(self) -> Bool {
  claim result == (@century() is not none)

  self is :dmy_20xx | :mdy_20xx | :date_20xx | :dmy_19xx | :mdy_19xx | :date_19xx
}

// The order, century and mark that a reading's name promises.
pub spec fn Reading.order(self) -> dates.Order? {
  match self {
    :dmy | :dmy_20xx | :dmy_19xx => :day_first
    :mdy | :mdy_20xx | :mdy_19xx => :month_first
    else => none
  }
}

pub spec fn Reading.century(self) -> dates.Century? {
  match self {
    :dmy_20xx | :mdy_20xx | :date_20xx => 2000
    :dmy_19xx | :mdy_19xx | :date_19xx => 1900
    else => none
  }
}

pub spec fn Reading.mark(self) -> numbers.Mark? {
  match self {
    :decimal_point => :point
    :decimal_comma => :comma
    else => none
  }
}

pub proof fn opposites_only_differ_in_order_or_mark(reading: Reading) {
  claim match reading.opposite() {
    none => reading.order() is none and reading.mark() is none
    some(other) => other != reading
      and other.century() == reading.century()
      and ((reading.order() is not none and other.order() is not none)
        or (reading.mark() is not none and other.mark() is not none))
  }
}

// Returns the value that's loaded for a cell, or none if the cell doesn't fit. An empty cell fits
// every reading, and stays empty.
pub fn Reading.read(self, cell: Str) -> Text? {
  // **Identifiers.** No reading changes a cell of digits: it's loaded as it is, or not at all.
  claim if numbers.is_digits(cell) and result is some(value) { value == cell }
  claim if self is :text { result is some(value) and value == cell }

  // **No reading empties a cell,** so none loads one as null.
  claim if result is some(value) { value.is_empty() == cell.is_empty() }

  // **Dates.** The value is the day that the cell names under the reading's order and century.
  claim if @kind is :date and not cell.is_empty() {
    match dates.read(cell, @order(), @century()) {
      some(date) => result is some(value) and Date.parse(value) == date
      none => result is none
    }
  }

  // **Amounts.** The value is the cell's under the reading's mark. If it has none, no mark gives
  // another value.
  claim if @mark() is some(mark) and not cell.is_empty() { result == numbers.read(cell, mark) }
  claim if self is :decimal and not cell.is_empty() {
    result == numbers.read_with_either_mark(cell)
  }

  claim if self is :integer and result is some(value) { value == cell }

  if cell.is_empty() { return "" }
  match self {
    :integer => if numbers.is_integer(cell) { cell } else { none }
    :decimal_point => numbers.read(cell, :point)
    :decimal_comma => numbers.read(cell, :comma)
    :decimal => numbers.read_with_either_mark(cell)
    :dmy => read_date(cell, :day_first, none)
    :mdy => read_date(cell, :month_first, none)
    :date => read_date(cell, none, none)
    :dmy_20xx => read_date(cell, :day_first, 2000)
    :mdy_20xx => read_date(cell, :month_first, 2000)
    :date_20xx => read_date(cell, none, 2000)
    :dmy_19xx => read_date(cell, :day_first, 1900)
    :mdy_19xx => read_date(cell, :month_first, 1900)
    :date_19xx => read_date(cell, none, 1900)
    :text => cell
  }
}

fn read_date(cell: Str, order: dates.Order?, century: dates.Century?) -> Text? {
  "{try dates.read(cell, order, century)}"
}

pub fn Reading.can_read(self, cell: Str) -> Bool { @read(cell) is not none }

// Whether this loads the cell as a number, and drops this currency sign from it.
pub fn Reading.drops_sign(self, cell: Str, sign: Str) -> Bool {
  claim if result and currency.signs.has(sign) { @read(cell) != cell }

  @kind is :number and cell.contains(sign) and @can_read(cell)
}

// Whether the opposite order or mark would load this cell as another value.
pub fn Reading.opposite_changes(self, cell: Str) -> Bool {
  @opposite() is some(other) and other.read(cell) is some(value) and @read(cell) != value
}

pub fn Reading.fits(self, cells: [Str]) -> Bool {
  claim result == every cell in cells { @read(cell) is not none }

  cells.all(cell => @can_read(cell))
}

// Whether both readings load the same values from these cells, and reject the same ones.
pub fn Reading.agrees_with(self, other: Reading, cells: [Str]) -> Bool {
  claim result == every cell in cells { @read(cell) == other.read(cell) }

  cells.all(cell => @read(cell) == other.read(cell))
}
