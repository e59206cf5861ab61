// Helpers that several modules' tests share.
import ./sheets { Line }

pub fn lines_of(text: Str) -> List<Line> { text.lines().map(line => copy line.bytes) }

// One cell of each sort that inference tells apart, to generate columns from.
pub table Cell    | written: Str {
  blank           | ""
  word            | "n/a"
  padded          | "007"
  whole           | "42"
  point           | "12.50"
  comma           | "12,50"
  either_mark     | "1,234"
  whole_amount    | "¥80"
  either_amount   | "($1,234)"
  iso             | "2026-03-04"
  day_first       | "13/04/2026"
  month_first     | "04/13/2026"
  either_order    | "03/04/2026"
  same_either_way | "05/05/2026"
  short_year      | "03/04/26"
}
