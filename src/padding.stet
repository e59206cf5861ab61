// Drops the spaces that stand outside a cell's quotes, as in `1, "Smith, J"`, which strict CSV
// refuses. csv.repair would drop tabs too, and a quote after one of those is a stray quote.

const byte_order_mark = "\u{feff}"

// Whether these are spaces between a cell's start and its opening quote, or between its closing
// quote and its end.
spec fn is_padding(row: [u8], start: Int, end: Int, separator: u8) -> Bool {
  if not (0 <= start < end <= row.size) { return false }
  begins_cell = start == 0 or row[..start] == byte_order_mark.bytes or row[start - 1] == separator
  ends_cell = end == row.size or row[end] == separator
  (every i in start..end { row[i] == ' ' })
    and row[..start].count(c => c == '"') % 2 == 0
    and ((begins_cell and end < row.size and row[end] == '"')
      or (ends_cell and start > 0 and row[start - 1] == '"'))
}

spec fn is_in_padding(row: [u8], at: Int, separator: u8) -> Bool {
  any start in 0..at + 1 {
    any end in at + 1..row.size + 1 { is_padding(row, start, end, separator) }
  }
}

// The bytes before `end` that aren't padding.
pub spec fn unpadded(row: [u8], end: Int, separator: u8) -> [u8] {
  decreases end

  if not (0 < end <= row.size) { return [] }
  before = unpadded(row, end - 1, separator)
  if is_in_padding(row, end - 1, separator) { before } else { before + [row[end - 1]] }
}

pub fn remove(row: [u8], separator: u8) -> List<u8> {
  proved require separator != ' '

  // **Padding is dropped,** and nothing else.
  claim result == unpadded(row, row.size, separator)

  var kept = List<u8>(), is_quoted = false, is_dropping = false
  kept.reserve(row.size)
  for at, c in row {
    // A run of spaces is padding as a whole or not at all, so it's judged once, at its first space.
    invariant kept == unpadded(row, at, separator)
    invariant is_quoted == (row[..at].count(it => it == '"') % 2 == 1)
    invariant if at > 0 { is_dropping == is_in_padding(row, at - 1, separator) }

    if c != ' ' {
      is_dropping = false
    } else if at == 0 or row[at - 1] != ' ' {
      is_dropping = not is_quoted and begins_padding(row, at, separator)
    }

    if c == '"' { is_quoted = not is_quoted }
    if not is_dropping { kept.push(c) }
  }

  kept
}

// Whether the run of spaces that begins here has a quote on one side and a cell's edge on the
// other.
fn begins_padding(row: [u8], at: Int, separator: u8) -> Bool {
  proved require 0 <= at < row.size and row[at] == ' ' and separator != ' '
  proved require at == 0 or row[at - 1] != ' '
  claim if row[..at].count(c => c == '"') % 2 == 0 { result == is_in_padding(row, at, separator) }

  before = row[..at]
  end = row.skip(at, " ")
  next = row.get(end)
  found = if next == '"' {
    before.is_empty() or before == byte_order_mark.bytes or before.last() == separator
  } else {
    before.last() == '"' and (next is none or next == separator)
  }

  prove if row[..at].count(c => c == '"') % 2 == 0 { found == is_padding(row, at, end, separator) }
  found
}
