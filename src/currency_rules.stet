// The rules for the currency signs of a whole column. A number is loaded without its sign, so $5
// and €5 both load as 5, and the caller is asked before a column mixes currencies or changes them.
import ./currency
import ./readings { Reading }

spec fn is_among(sign: Str, cells: [Str]) -> Bool {
  any cell in cells { cell.contains(sign) }
}

spec fn are_mixed(cells: [Str]) -> Bool {
  any one in currency.signs {
    any other in currency.signs {
      one != other and is_among(one, cells) and is_among(other, cells)
    }
  }
}

// Whether each sign in these cells is among the saved ones. If there are none, any one will do.
pub spec fn are_expected(cells: [Str], saved: [Text]) -> Bool {
  if saved.size == 0 { return not are_mixed(cells) }
  every sign in currency.signs {
    if is_among(sign, cells) { saved.has(sign) }
  }
}

// Whether this reading would load amounts in two currencies as plain numbers.
pub spec fn mixes_currencies(reading: Reading, cells: [Str]) -> Bool {
  reading.kind is :number and are_mixed(cells)
}

// The signs that any of these readings drops from these cells, always in the same order.
pub fn signs_in(cells: [Str], readings: [Reading]) -> List<Text> {
  claim every sign: Text {
    result.has(sign)
      == (currency.signs.has(sign) and any cell in cells {
        any reading in readings { reading.drops_sign(cell, sign) }
      })
  }

  currency.signs.filter(sign => first_row_with(sign, cells, readings) is not none)
}

// The first amount with this sign that one of the readings would load as a number.
pub fn first_row_with(sign: Str, cells: [Str], readings: [Reading]) -> Int? {
  claim (result is not none) == any cell in cells {
    any reading in readings { reading.drops_sign(cell, sign) }
  }

  // Most columns have no amounts, and most cells don't have this sign, so those are ruled out
  // first.
  if not readings.any(reading => reading.kind is :number) { return none }
  cells.find_where(cell => {
    cell.contains(sign) and readings.any(reading => reading.drops_sign(cell, sign))
  })
}

// Whether this reading would load amounts whose signs are mixed, or aren't the saved ones.
pub fn meets_unexpected_signs(reading: Reading, cells: [Str], saved: [Text]) -> Bool {
  proved require reading.fits(cells)
  claim result == (reading.kind is :number and not are_expected(cells, saved))
  claim if result {
    any cell in cells { reading.read(cell) != cell }
  }

  found = signs_in(cells, [reading])
  prove every sign in currency.signs {
    found.has(sign) == (reading.kind is :number and is_among(sign, cells))
  }

  prove every sign in found { currency.signs.has(sign) }
  prove (any one in found {
    any other in found { one != other }
  }) == (reading.kind is :number and are_mixed(cells))

  is_unexpected(found, saved)
}

// Whether a column whose amounts have these signs mixes currencies, or changes those of its recipe.
pub fn is_unexpected(found: [Text], saved: [Text]) -> Bool {
  claim result
    == if saved.is_empty() {
      any one in found {
        any other in found { one != other }
      }
    } else {
      any sign in found { not saved.has(sign) }
    }

  // With no signs saved, any one will do, so long as it's the only one.
  if saved.is_empty() { found.any(sign => sign != found[0]) } else { has_new_sign(found, saved) }
}

pub fn has_new_sign(found: [Text], saved: [Text]) -> Bool { found.any(sign => not saved.has(sign)) }
