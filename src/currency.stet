// Takes the currency sign off an amount. Nothing here knows about decimal marks, so no sign can
// decide one.

pub const signs: List<Text> = ["$", "€", "£", "¥"]

// One of these may stand between a sign and its number: a space, a no-break space or a narrow one.
pub const spaces: List<Text> = [" ", "\u{a0}", "\u{202f}"]

// Whether the cell is `bare` with a currency sign added, and perhaps parentheses for its minus.
pub spec fn is_amount_for(cell: [u8], bare: [u8]) -> Bool {
  if cell.size >= 2 and cell[0] == '(' and cell[cell.size - 1] == ')' {
    bare.size >= 1 and bare[0] == '-' and adds_sign(cell[1..cell.size - 1], bare[1..])
  } else {
    adds_sign(cell, bare)
  }
}

pub spec fn adds_sign(amount: [u8], bare: [u8]) -> Bool {
  any sign in signs {
    is_joined(amount, bare, sign.bytes, [])
      or any space in spaces { is_joined(amount, bare, sign.bytes, space.bytes) }
  }
}

pub spec fn is_joined(amount: [u8], bare: [u8], sign: [u8], gap: [u8]) -> Bool {
  amount == sign + gap + bare
    or amount == bare + gap + sign
    or (bare.size >= 1 and bare[0] is '-' | '+' and amount == bare[..1] + sign + gap + bare[1..])
}

// Returns the cell as it would be written with no currency sign, as -3.10 for ($3.10), or none if
// it has no sign where an amount would. What's left may not be a number: (-$3) gives --3.
pub fn without_sign(cell: Str) -> Text? {
  // **Only a sign is dropped,** with its space, and parentheses become a minus.
  claim if result is some(bare) { is_amount_for(cell.bytes, bare.bytes) }

  // Every cell is read many times, so one that plainly has no sign is turned away first.
  if not cell.bytes.any(c => c == '$' or c >= 0x80) { return none }

  if cell.strip_prefix("(") is some(rest) and rest.strip_suffix(")") is some(amount) {
    return "-" + try drop_sign(amount)
  }

  drop_sign(cell)
}

pub fn has_sign(cell: Str) -> Bool { without_sign(cell) is not none }

fn drop_sign(amount: Str) -> Text? {
  claim if result is some(bare) { adds_sign(amount.bytes, bare.bytes) }

  (lead, rest) = cut_plus_or_minus(amount)
  if strip_any_prefix(rest, signs) is some(after) {
    return lead + (strip_any_prefix(after, spaces) else after)
  }

  before = try strip_any_suffix(amount, signs)
  strip_any_suffix(before, spaces) else before
}

fn cut_plus_or_minus(text: Str) -> (Str, Str) {
  if text.strip_prefix("-") is some(rest) { return ("-", rest) }
  if text.strip_prefix("+") is some(rest) { return ("+", rest) }
  ("", text)
}

fn strip_any_prefix(text: Str, prefixes: [Text]) -> Str? {
  claim if result is some(rest) {
    any prefix in prefixes { text.bytes == prefix.bytes + rest.bytes }
  }

  for prefix in prefixes {
    if text.strip_prefix(prefix) is some(rest) { return rest }
  }

  none
}

fn strip_any_suffix(text: Str, suffixes: [Text]) -> Str? {
  claim if result is some(rest) {
    any suffix in suffixes { text.bytes == rest.bytes + suffix.bytes }
  }

  for suffix in suffixes {
    if text.strip_suffix(suffix) is some(rest) { return rest }
  }

  none
}
