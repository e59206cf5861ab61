// Reads dates that are written as three numbers, such as 03/04/2026, 3.4.26 and 2026-04-03.
import time { Date }

pub type Order = day_first | month_first
pub type Century = Int where it == 1900 or it == 2000

// A date's numbers, in the order that they were written.
type Written =
  | year_first(year: Int, month: Int, day: Int)
  | year_last(first: Int, second: Int, year: Int)
  | short_year(first: Int, second: Int, year: ShortYear)

type ShortYear = Int where 0 <= it <= 99

const separators = ascii_set("/.-")

// Whether someone who wrote this could have meant that day.
spec fn could_mean(written: Written, date: Date) -> Bool {
  match written {
    :year_first(year, month, day) => date.year == year and date.month == month and date.day == day
    :year_last(a, b, year) => date.year == year and has_day_and_month(date, a, b)
    :short_year(a, b, year) => date.year % 100 == year and has_day_and_month(date, a, b)
  }
}

spec fn has_day_and_month(date: Date, a: Int, b: Int) -> Bool {
  (date.day == a and date.month == b) or (date.day == b and date.month == a)
}

// Whether it's that day to someone who writes in this order. A short year needs a century.
spec fn means(written: Written, order: Order, century: Century?, date: Date) -> Bool {
  (a, b) = if order is :day_first { (date.day, date.month) } else { (date.month, date.day) }
  match written {
    :year_first(year, month, day) => date.year == year and date.month == month and date.day == day
    :year_last(first, second, year) => first == a and second == b and date.year == year
    :short_year(first, second, year) =>
      first == a and second == b and century is some(start) and date.year == start + year
  }
}

spec fn means_in_some_order(written: Written, century: Century?, date: Date) -> Bool {
  means(written, :day_first, century, date) or means(written, :month_first, century, date)
}

// Whether the cell is just these three numbers, with this separator between them.
spec fn is_spelling(cell: [u8], separator: u8, written: Written) -> Bool {
  [a, b, c] = cell.parts(separator) else return false
  match written {
    :year_first(x, y, z) =>
      is_number(a, x, 4, 4) and is_number(b, y, 1, 2) and is_number(c, z, 1, 2)
    :year_last(x, y, z) => is_number(a, x, 1, 2) and is_number(b, y, 1, 2) and is_number(c, z, 4, 4)
    :short_year(x, y, z) =>
      is_number(a, x, 1, 2) and is_number(b, y, 1, 2) and is_number(c, z, 2, 2)
  }
}

spec fn is_number(digits: [u8], value: Int, shortest: Int, longest: Int) -> Bool {
  shortest <= digits.size <= longest and digits.parse_digits(10) is some(found) and found == value
}

// Returns the day that the cell names, or none if it names none. `order` and `century` are what's
// known about the column. A cell that needs more than is known is also none.
pub fn read(cell: Str, order: Order?, century: Century?) -> Date? {
  claim if result is some(date) { split(cell) is some(written) and could_mean(written, date) }

  // **No guessing.** If nothing is known, a date is read only if it can't mean any other day.
  claim if order is none
      and century is none
      and result is some(date)
      and split(cell) is some(written) {
    every other: Date {
      if could_mean(written, other) { other == date }
    }
  }

  // A known order is followed: every real day is read in it, and in the century that was given.
  claim if order is some(known) {
    every date: Date {
      (result == date) == (split(cell) is some(written) and means(written, known, century, date))
    }
  }

  // With no order, a date is read unless the two orders give it different days.
  claim if order is none and split(cell) is some(written) {
    every date: Date {
      (result == date)
        == (means_in_some_order(written, century, date) and every other: Date {
          if means_in_some_order(written, century, other) { other == date }
        })
    }
  }

  match try split(cell) {
    :year_first(year, month, day) => Date.of(year, month, day)
    :year_last(first, second, year) => in_order(year, first, second, order)
    :short_year(first, second, year) => in_order((try century) + year, first, second, order)
  }
}

fn in_order(year: Int, first: Int, second: Int, order: Order?) -> Date? {
  day_first = Date.of(year, second, first)
  month_first = Date.of(year, first, second)
  match order {
    some(:day_first) => day_first
    some(:month_first) => month_first
    none if day_first is none => month_first
    none if month_first is none or first == second => day_first
    none => none
  }
}

fn split(cell: Str) -> Written? {
  claim if result is some(written) {
    any separator in "/.-".bytes { is_spelling(cell.bytes, separator, written) }
  }

  separator = Ascii.of(cell[try cell.find_in(separators)]) else panic("the separators are ASCII")
  (a, after_a) = cell.cut(separator)
  (b, after_b) = (try after_a).cut(separator)
  c = try after_b
  proof parts_three(cell.bytes, separator)
  (first, second, third) = (try a.parse_digits(10), try b.parse_digits(10), try c.parse_digits(10))
  match (a.size, b.size, c.size) {
    (4, 1..=2, 1..=2) => :year_first(first, second, third)
    (1..=2, 1..=2, 4) => :year_last(first, second, third)
    (1..=2, 1..=2, 2) => :short_year(first, second, try ShortYear.of(third))
    else => none
  }
}
