// Reads numbers as spreadsheets write them. A value stays a string of digits from start to finish,
// so it can have any length and is never rounded.
import ./currency

pub table Mark | symbol: Ascii | group_symbol: Str {
  point        | '.'           | ","
  comma        | ','           | "."
}

// These separate thousands under either mark: a space, a no-break space, a narrow one, and the
// Swiss apostrophe.
const neutral_group_symbols: List<Text> = [" ", "\u{a0}", "\u{202f}", "'"]

pub fn is_digits(text: Str) -> Bool {
  claim result == (text.size > 0 and every c in text.bytes { '0' <= c <= '9' })

  not text.is_empty() and text.bytes.all(c => c.is_digit())
}

// Whether this is a code such as 007, which would lose its zeros as a number.
pub fn is_zero_padded(text: Str) -> Bool { is_digits(text) and text.size > 1 and text[0] == '0' }

// Whether this is a whole number that's already written as it would be loaded.
pub fn is_integer(cell: Str) -> Bool {
  digits = cell.trim_prefix("-")
  is_digits(digits) and not is_zero_padded(digits)
}

spec fn digits_of(text: [u8]) -> [u8] { text.filter(c => c.is_digit()) }

spec fn shows_debt(text: [u8]) -> Bool { text.has('-') or text.has('(') }

// Whether the value has just the cell's digits, and perhaps the zero of 0.5.
spec fn has_digits_of(cell: [u8], value: [u8]) -> Bool {
  digits_of(value) == digits_of(cell) or digits_of(value) == "0".bytes + digits_of(cell)
}

pub spec fn is_plain(value: [u8]) -> Bool {
  every c in value { c.is_digit() or c is '-' | '.' }
}

// Returns the number with no grouping or currency sign and a point for its mark, as in -1234.50, or
// none if the cell isn't a number under this mark.
pub fn read(cell: Str, mark: Mark) -> Text? {
  // **A currency sign decides nothing.** Under either mark, an amount is read just as its number
  // is.
  claim match currency.without_sign(cell) {
    some(bare) => currency.is_amount_for(cell.bytes, bare.bytes) and result == read_bare(bare, mark)
    none => result == read_bare(cell, mark)
  }

  // **No digit is lost or made up, and no debt becomes a credit** or the other way round.
  claim if result is some(value) { has_digits_of(cell.bytes, value.bytes) }
  claim if result is some(value) { value.starts_with("-") == shows_debt(cell.bytes) }
  claim if result is some(value) { is_plain(value.bytes) }

  // A cell of digits is a number unless it's zero-padded, and then it keeps every digit.
  claim if is_digits(cell) { (result is none) == is_zero_padded(cell) }
  claim if is_digits(cell) and result is some(value) { value == cell }

  if currency.without_sign(cell) is some(bare) {
    proof amount_says_what_its_number_does(cell.bytes, bare.bytes)
    read_bare(bare, mark)
  } else {
    read_bare(cell, mark)
  }
}

// Reads a number that has no currency sign.
fn read_bare(cell: Str, mark: Mark) -> Text? {
  // **Exact amounts.** The value has the cell's sign, the digits before its mark, and everything
  // after it. The only digit that's ever added is the zero of 0.5.
  claim if result is some(value) {
    at = cell.bytes.find_or_end(mark.symbol)
    whole = digits_of(cell.bytes[..at])
    value.bytes
      == (if cell.starts_with("-") { "-".bytes } else { "".bytes })
        + (if whole.size == 0 { "0".bytes } else { whole })
        + (if at == cell.size { "".bytes } else { ".".bytes + cell.bytes[at + 1..] })
  }

  claim if result is some(value) { has_digits_of(cell.bytes, value.bytes) }
  claim if result is some(value) { value.starts_with("-") == shows_debt(cell.bytes) }
  claim if result is some(value) { is_plain(value.bytes) }

  (before, after) = cell.cut(mark.symbol)
  whole = before.strip_prefix("-") else before.trim_prefix("+")
  if not (is_whole_part(whole, mark) or (whole.is_empty() and after is not none)) { return none }
  if after is some(fraction) and not is_digits(fraction) { return none }

  digits = keep_digits(before)
  var value: Text = if cell.starts_with("-") { "-" } else { "" }
  value.add(if digits.is_empty() { "0" } else { digits })
  if after is some(fraction) {
    value.add(".")
    value.add(fraction)
  }

  proof filter_all(digits.bytes, c => c.is_digit())
  prove digits_of(digits.bytes) == digits.bytes
  if after is some(fraction) {
    prove cell.bytes == before.bytes + [mark.symbol] + fraction.bytes
    prove digits_of(cell.bytes) == digits.bytes + digits_of(fraction.bytes)
  }

  value
}

// Reads a number whose mark isn't known. It's none if the mark would change its value, as in 1,234.
pub fn read_with_either_mark(cell: Str) -> Text? {
  claim if result is not none {
    every mark: Mark { read(cell, mark) is none or read(cell, mark) == result }
  }

  claim result is none or result == read(cell, :point) or result == read(cell, :comma)

  match (read(cell, :point), read(cell, :comma)) {
    (some(as_point), some(as_comma)) => if as_point == as_comma { as_point } else { none }
    (some(value), none) | (none, some(value)) => value
    (none, none) => none
  }
}

fn keep_digits(text: Str) -> Text {
  claim result.bytes == digits_of(text.bytes)

  var digits = ""
  for c in text.bytes {
    if c.is_digit() { digits.push(c) }
  }

  digits
}

fn is_whole_part(text: Str, mark: Mark) -> Bool {
  claim if result { not shows_debt(text.bytes) }

  if is_digits(text) { return not is_zero_padded(text) }
  is_grouped(text, mark.group_symbol)
    or neutral_group_symbols.any(symbol => is_grouped(text, symbol))
}

// Whether this is written as 12,345,678 is, with `symbol` in place of the commas.
fn is_grouped(text: Str, symbol: Str) -> Bool {
  claim if result and shows_debt(text.bytes) { shows_debt(symbol.bytes) }

  (first, after_first) = text.cut_text(symbol)
  rest = after_first else return false
  proof groups_show_no_debt(rest.bytes, symbol.bytes)
  is_digits(first)
    and first.size <= 3
    and first[0] != '0'
    and rest.split_text(symbol).all(group => group.size == 3 and is_digits(group))
}

// ## Proofs

proof fn groups_show_no_debt(text: [u8], symbol: [u8]) {
  decreases text.size
  claim if shows_debt(text) and not shows_debt(symbol) {
    any group in text.text_parts(symbol) { shows_debt(group) }
  }

  spec at = first_split_index(text, symbol, 0)
  if symbol.size > 0 and at >= 0 {
    spec rest = text[at + symbol.size..]
    groups_show_no_debt(rest, symbol)
  }
}

// A sign, its space and parentheses hold no digit, and don't change whether an amount is a debt.
proof fn amount_says_what_its_number_does(cell: [u8], bare: [u8]) {
  require currency.is_amount_for(cell, bare)

  claim digits_of(cell) == digits_of(bare) and shows_debt(cell) == shows_debt(bare)

  if cell.size >= 2 and cell[0] == '(' and cell[cell.size - 1] == ')' {
    spec inner = cell[1..cell.size - 1]
    sign_says_nothing(inner, bare[1..])
  } else {
    // With no parentheses, the sign and its space are all that differ.
    sign_says_nothing(cell, bare)
  }
}

spec fn says_nothing(text: [u8]) -> Bool {
  every c in text { c == '$' or c == ' ' or c >= 0x80 }
}

proof fn sign_says_nothing(amount: [u8], bare: [u8]) {
  require currency.adds_sign(amount, bare)

  claim digits_of(amount) == digits_of(bare) and shows_debt(amount) == shows_debt(bare)

  spec is_same = digits_of(amount) == digits_of(bare) and shows_debt(amount) == shows_debt(bare)
  prove every sign in currency.signs {
    if currency.is_joined(amount, bare, sign.bytes, []) { is_same }
  } by {
    joining_says_nothing(amount, bare, sign.bytes, [])
  }

  prove every sign in currency.signs {
    every space in currency.spaces {
      if currency.is_joined(amount, bare, sign.bytes, space.bytes) { is_same }
    }
  } by {
    joining_says_nothing(amount, bare, sign.bytes, space.bytes)
  }
}

proof fn joining_says_nothing(amount: [u8], bare: [u8], sign: [u8], gap: [u8]) {
  require says_nothing(sign), says_nothing(gap)

  claim if currency.is_joined(amount, bare, sign, gap) {
    digits_of(amount) == digits_of(bare) and shows_debt(amount) == shows_debt(bare)
  }

  filter_none(sign, c => c.is_digit())
  filter_none(gap, c => c.is_digit())  // Nor does the space add a digit.
}
