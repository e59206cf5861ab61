// Takes the currency sign off an amount. Nothing here knows about decimal marks, so no sign can
// decide one.

const signs: List<Text> = ["$", "€", "£", "¥"]

// One of these may stand between a sign and its number: a space, a no-break space or a narrow one.
const spaces: List<Text> = [" ", "\u{a0}", "\u{202f}"]

// Returns the cell as it would be written with no currency sign, as -3.10 for ($3.10), or none if
// it has no sign where an amount would. What's left may not be a number: (-$3) gives --3.
pub fn without_sign(cell: Str) -> Text? {
  // Every cell is read many times, so one that plainly has no sign is turned away first.
  if not cell.bytes.any(c => c == '$' or c >= 0x80) { return none }

  if cell.strip_prefix("(") is some(rest) and rest.strip_suffix(")") is some(amount) {
    return "-" + try drop_sign(amount)
  }

  drop_sign(cell)
}

pub fn has_sign(cell: Str) -> Bool { without_sign(cell) is not none }

fn drop_sign(amount: Str) -> Text? {
  (lead, rest) = cut_plus_or_minus(amount)
  if strip_any_prefix(rest, signs) is some(after) {
    return lead + (strip_any_prefix(after, spaces) else after)
  }

  before = try strip_any_suffix(amount, signs)
  strip_any_suffix(before, spaces) else before
}

fn cut_plus_or_minus(text: Str) -> (Str, Str) {
  if text.strip_prefix("-") is some(rest) { return ("-", rest) }
  if text.strip_prefix("+") is some(rest) { return ("+", rest) }
  ("", text)
}

fn strip_any_prefix(text: Str, prefixes: [Text]) -> Str? {
  for prefix in prefixes {
    if text.strip_prefix(prefix) is some(rest) { return rest }
  }

  none
}

fn strip_any_suffix(text: Str, suffixes: [Text]) -> Str? {
  for suffix in suffixes {
    if text.strip_suffix(suffix) is some(rest) { return rest }
  }

  none
}
