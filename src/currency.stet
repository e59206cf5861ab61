// Takes the currency sign off an amount. Nothing here knows about decimal marks, so no sign can
// decide one.

pub const signs: List<Text> = ["$", "€", "£", "¥"]

// One of these may stand between a sign and its number: a space, a no-break space or a narrow one.
const spaces: List<Text> = [" ", "\u{a0}", "\u{202f}"]

// Whether the cell is `bare` with a currency sign added, and perhaps parentheses for its minus.
pub spec fn is_amount_for(cell: [u8], bare: [u8]) -> Bool {
  if cell.size >= 2 and cell[0] == '(' and cell[cell.size - 1] == ')' {
    bare.size >= 1 and bare[0] == '-' and adds_sign(cell[1..cell.size - 1], bare[1..])
  } else {
    adds_sign(cell, bare)
  }
}

spec fn adds_sign(amount: [u8], bare: [u8]) -> Bool {
  any sign in signs {
    is_joined(amount, bare, sign.bytes, [])
      or any space in spaces { is_joined(amount, bare, sign.bytes, space.bytes) }
  }
}

spec fn is_joined(amount: [u8], bare: [u8], sign: [u8], gap: [u8]) -> Bool {
  amount == sign + gap + bare
    or amount == bare + gap + sign
    or (bare.size >= 1 and bare[0] is '-' | '+' and amount == bare[..1] + sign + gap + bare[1..])
}

// Returns the cell as it would be written with no currency sign, as -3.10 for ($3.10), or none if
// it has no sign where an amount would. What's left may not be a number: (-$3) gives --3.
pub fn without_sign(cell: Str) -> Text? {
  // **Only a sign is dropped,** with its space, and parentheses become a minus.
  claim if result is some(bare) { is_amount_for(cell.bytes, bare.bytes) }

  // Every cell is read many times, so one that plainly has no sign is turned away first.
  if not cell.bytes.any(c => c == '$' or c >= 0x80) { return none }

  if cell.strip_prefix("(") is some(rest) and rest.strip_suffix(")") is some(amount) {
    return "-" + try drop_sign(amount)
  }

  drop_sign(cell)
}

pub fn has_sign(cell: Str) -> Bool { without_sign(cell) is not none }

pub spec fn is_among(sign: Str, cells: [Str]) -> Bool {
  any cell in cells { cell.contains(sign) }
}

pub spec fn are_mixed(cells: [Str]) -> Bool {
  any one in signs {
    any other in signs {
      one != other and is_among(one, cells) and is_among(other, cells)
    }
  }
}

// Whether each sign in these cells is among the saved ones. If there are none, any one will do.
pub spec fn are_expected(cells: [Str], saved: [Text]) -> Bool {
  if saved.size == 0 { return not are_mixed(cells) }
  every sign in signs {
    if is_among(sign, cells) { saved.has(sign) }
  }
}

// Whether a column whose amounts have these signs mixes currencies, or changes those of its recipe.
pub fn is_unexpected(found: [Text], saved: [Text]) -> Bool {
  claim result
    == if saved.is_empty() {
      any one in found {
        any other in found { one != other }
      }
    } else {
      any sign in found { not saved.has(sign) }
    }

  has_new_sign(found, if saved.is_empty() { found.first_items(1) } else { saved })
}

pub fn has_new_sign(found: [Text], saved: [Text]) -> Bool { found.any(sign => not saved.has(sign)) }

fn drop_sign(amount: Str) -> Text? {
  claim if result is some(bare) { adds_sign(amount.bytes, bare.bytes) }

  (lead, rest) = cut_plus_or_minus(amount)
  if strip_any_prefix(rest, signs) is some(after) {
    return lead + (strip_any_prefix(after, spaces) else after)
  }

  before = try strip_any_suffix(amount, signs)
  strip_any_suffix(before, spaces) else before
}

fn cut_plus_or_minus(text: Str) -> (Str, Str) {
  if text.strip_prefix("-") is some(rest) { return ("-", rest) }
  if text.strip_prefix("+") is some(rest) { return ("+", rest) }
  ("", text)
}

fn strip_any_prefix(text: Str, prefixes: [Text]) -> Str? {
  claim if result is some(rest) {
    any prefix in prefixes { text.bytes == prefix.bytes + rest.bytes }
  }

  for prefix in prefixes {
    if text.strip_prefix(prefix) is some(rest) { return rest }
  }

  none
}

fn strip_any_suffix(text: Str, suffixes: [Text]) -> Str? {
  claim if result is some(rest) {
    any suffix in suffixes { text.bytes == rest.bytes + suffix.bytes }
  }

  for suffix in suffixes {
    if text.strip_suffix(suffix) is some(rest) { return rest }
  }

  none
}

// ## Proofs

pub spec fn digits_of(text: [u8]) -> [u8] { text.filter(c => c.is_digit()) }

pub spec fn shows_debt(text: [u8]) -> Bool { text.has('-') or text.has('(') }

// A sign, its space and parentheses hold no digit, and don't change whether an amount is a debt.
pub proof fn amount_says_what_its_number_does(cell: [u8], bare: [u8]) {
  require is_amount_for(cell, bare)

  claim digits_of(cell) == digits_of(bare) and shows_debt(cell) == shows_debt(bare)

  if cell.size >= 2 and cell[0] == '(' and cell[cell.size - 1] == ')' {
    spec inner = cell[1..cell.size - 1]
    sign_says_nothing(inner, bare[1..])
  } else {
    // With no parentheses, the sign and its space are all that differ.
    sign_says_nothing(cell, bare)
  }
}

spec fn says_nothing(text: [u8]) -> Bool {
  every c in text { c == '$' or c == ' ' or c >= 0x80 }
}

proof fn sign_says_nothing(amount: [u8], bare: [u8]) {
  require adds_sign(amount, bare)

  claim digits_of(amount) == digits_of(bare) and shows_debt(amount) == shows_debt(bare)

  spec is_same = digits_of(amount) == digits_of(bare) and shows_debt(amount) == shows_debt(bare)
  prove every sign in signs {
    if is_joined(amount, bare, sign.bytes, []) { is_same }
  } by {
    joining_says_nothing(amount, bare, sign.bytes, [])
  }

  prove every sign in signs {
    every space in spaces {
      if is_joined(amount, bare, sign.bytes, space.bytes) { is_same }
    }
  } by {
    joining_says_nothing(amount, bare, sign.bytes, space.bytes)
  }
}

proof fn joining_says_nothing(amount: [u8], bare: [u8], sign: [u8], gap: [u8]) {
  require says_nothing(sign), says_nothing(gap)

  claim if is_joined(amount, bare, sign, gap) {
    digits_of(amount) == digits_of(bare) and shows_debt(amount) == shows_debt(bare)
  }

  filter_none(sign, c => c.is_digit())
  filter_none(gap, c => c.is_digit())  // Nor does the space add a digit.
}
