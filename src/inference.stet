// Decides from its cells whether a column has one reading, or needs a question.
import ./currency
import ./currency_rules { meets_unexpected_signs, mixes_currencies }
import ./numbers
import ./readings { Kind, Reading }

pub type Verdict = settled(Reading) | open(choices: List<Reading>)

// Whether any two of these readings would load something different from the cells.
spec fn all_differ(choices: [Reading], cells: [Str]) -> Bool {
  every i in 0..choices.size {
    every j in 0..i { not choices[j].agrees_with(choices[i], cells) }
  }
}

spec fn load_alike(first: Reading, second: Reading, cells: [Str]) -> Bool {
  every cell in cells { first.read(cell) == second.read(cell) }
}

// Whether one of the choices would load just what this reading does.
spec fn offers(choices: [Reading], reading: Reading, cells: [Str]) -> Bool {
  any choice in choices { load_alike(choice, reading, cells) }
}

// Whether the cells that rule out the opposite order or mark are at least as many as those that it
// would load as another value.
spec fn has_enough_evidence(chosen: Reading, cells: [Str]) -> Bool {
  other = chosen.opposite() else return true
  cells.count(cell => other.read(cell) is none)
    >= cells.count(cell => other.read(cell) is not none and other.read(cell) != chosen.read(cell))
}

pub fn infer(cells: [Str]) -> Verdict {
  // **No silent guess.** Without a question, no cell is rejected and no century is assumed, and
  // every reading as a date or a number that fits the column would have loaded the same values.
  claim if result is :settled(chosen) {
    not chosen.assumes_century() and (chosen == :text or chosen.fits(cells))
  }

  claim if result is :settled(chosen) {
    every other: Reading {
      if other != :text and other.fits(cells) {
        every cell in cells { other.read(cell) == chosen.read(cell) }
      }
    }
  }

  // **No thin evidence.** An order or a mark is never settled by cells that are outnumbered.
  claim if result is :settled(chosen) { has_enough_evidence(chosen, cells) }

  // **No mixed currencies.** A column is never settled as numbers if it has two signs.
  claim if result is :settled(chosen) { not mixes_currencies(chosen, cells) }

  // **No idle question.** Each choice loads something different.
  claim if result is :open(choices) { all_differ(choices, cells) }
  claim if result is :open(choices) { choices.size >= 2 }

  // An order or a mark is only named if it makes a difference.
  claim match result {
    :settled(chosen) => not is_moot(chosen, cells)
    :open(choices) => none_is_moot(choices, cells)
  }

  // **No missing choice.** A question offers the outcome of every reading that fits.
  claim if result is :open(choices) {
    every reading: Reading {
      if reading.fits(cells) { offers(choices, reading, cells) }
    }
  }

  if cells.all(cell => cell.is_empty()) { return :settled(:text) }

  fitting = fitting_readings(cells)
  if fitting.is_empty() {
    partial = partial_readings(cells)
    proof partial_reading_is_a_choice(partial, cells)
    prove if partial.size > 0 { not fitting.has(partial[0]) and not partial[0].fits(cells) }
    prove if partial.size > 0 { not load_alike(partial[0], :text, cells) }
    return if partial.is_empty() {
      :settled(:text)
    } else {
      :open(distinct_choices(none, partial, cells))
    }
  }

  if agreed_reading(fitting, cells) is some(chosen) {
    verdict = settle_or_ask(chosen, cells)
    if verdict is :open(choices) {
      prove every other in fitting { offers(choices, other, cells) } by {
        same_outcome_is_offered(choices, chosen, other, cells)
      }
    }

    return verdict
  }

  offered = distinct_choices(none, fitting, cells)
  prove every reading in fitting { offers(offered, reading, cells) }
  :open(offered)
}

// The reading that stands for all those that fit, if they agree and it's safe to assume.
fn agreed_reading(fitting: [Reading], cells: [Str]) -> Reading? {
  proved require fitting.size > 0, is_in_order(fitting)
  proved require every reading: Reading {
    fitting.has(reading)
      == (reading != :text and every cell in cells { reading.read(cell) is not none })
  }

  claim if result is some(chosen) {
    fitting.has(chosen)
      and not chosen.assumes_century()
      and not is_moot(chosen, cells)
      and every other in fitting { load_alike(other, chosen, cells) }
  }

  claim if result is none {
    any reading in fitting { not load_alike(reading, :text, cells) }
  }

  if weakest_assumption(fitting) is some(chosen)
      and not chosen.assumes_century()
      and fitting.all(other => other == chosen or other.agrees_with(chosen, cells))
      and not might_rewrite_identifiers(chosen, cells) {
    prove every other in fitting { load_alike(other, chosen, cells) }
    prove if chosen.opposite() is some(other) { other != :text and not other.fits(cells) }
    return chosen
  }

  proof unchanged_column_needs_no_assumption(fitting, cells)
  none
}

// Whether a column with no recipe would be loaded just as it's written, with no question.
pub fn leaves_as_written(cells: [Str]) -> Bool {
  claim result
    == (infer(cells) is :settled(reading) and every cell in cells { reading.read(cell) == cell })

  infer(cells) is :settled(reading) and reading.agrees_with(:text, cells)
}

// The choices for a column that its saved reading no longer fits. Keeping that one comes first.
pub fn choices_against(saved: Reading, cells: [Str]) -> List<Reading> {
  claim all_differ(result, cells)
  claim result.first() == saved
  claim every reading: Reading {
    if reading.fits(cells) { offers(result, reading, cells) }
  }

  match infer(cells) {
    :settled(reading) => distinct_choices(saved, [reading], cells)
    :open(choices) => distinct_choices(saved, choices, cells)
  }
}

// The readings as a date or a number that can read every cell.
fn fitting_readings(cells: [Str]) -> List<Reading> {
  claim every reading: Reading {
    result.has(reading) == (reading != :text and reading.fits(cells))
  }

  claim every reading in result {
    if is_moot(reading, cells) { result.has(neutral(reading)) }
  } by {
    neutral_agrees(reading, cells)
  }

  claim is_in_order(result)

  Reading.all.filter(reading => reading != :text and reading.fits(cells))
}

// Picks a reading that names an order or a mark only if the column rules out the opposite one.
// Otherwise a recipe would remember a choice that nobody made.
fn weakest_assumption(fitting: [Reading]) -> Reading? {
  claim if result is some(chosen) { fitting.has(chosen) }
  claim if result is some(chosen) and chosen.opposite() is some(other) { not fitting.has(other) }
  claim if is_in_order(fitting) and has_plain_reading(fitting) {
    result is some(chosen) and not chosen.assumes_century()
  }

  fitting.first_where(reading => not (reading.opposite() is some(other) and fitting.has(other)))
}

// Settles a column on the reading that fits it, unless its evidence is thin or it mixes currencies.
fn settle_or_ask(chosen: Reading, cells: [Str]) -> Verdict {
  proved require not is_moot(chosen, cells), chosen.fits(cells)
  claim match result {
    :settled(reading) => reading == chosen
      and has_enough_evidence(chosen, cells)
      and not mixes_currencies(chosen, cells)
    :open(choices) => (not has_enough_evidence(chosen, cells) or mixes_currencies(chosen, cells))
      and all_differ(choices, cells)
      and choices.size >= 2
      and none_is_moot(choices, cells)
      and offers(choices, chosen, cells)
      and offers(choices, :text, cells)
  }

  // The few cells that show an order or a mark may be typos, so the opposite one is offered too.
  if chosen.opposite() is some(other) and is_outnumbered(chosen, other, cells) {
    both = Reading.all.filter(reading => reading == chosen or reading == other)
    prove both.has(chosen)
    offered = distinct_choices(none, both, cells)
    prove offers(offered, chosen, cells)
    return :open(offered)
  }

  // Only text would keep the currencies apart.
  if meets_unexpected_signs(chosen, cells, saved: []) { return :open([chosen, :text]) }
  :settled(chosen)
}

fn is_outnumbered(chosen: Reading, other: Reading, cells: [Str]) -> Bool {
  proved require chosen.opposite() == other
  claim result == not has_enough_evidence(chosen, cells)

  showing = cells.count(cell => not other.can_read(cell))
  showing < cells.count(cell => chosen.opposite_changes(cell))
}

fn might_rewrite_identifiers(reading: Reading, cells: [Str]) -> Bool {
  claim if result { not load_alike(reading, :text, cells) }

  match reading.kind {
    // Whole numbers such as +4915112345678 and 12.345.678 may be phone or tax numbers, whose
    // punctuation would be lost. A comma, a minus sign or a fraction shows that they're amounts.
    // A cell with a currency sign is an amount itself, so it may be rewritten.
    :number => not cells.any(cell => cell.has(','))
      and cells.all(cell => cell.is_empty() or numbers.is_digits(reading.read(cell) else ""))
      and cells.any(cell => not currency.has_sign(cell) and reading.read(cell) != cell)

    // A year with a leading zero, as in 01-13-0042, is likelier to be part of an account code.
    :date => cells.any(cell => {
      reading.read(cell) is some(day) and day.starts_with("0") and day != cell
    })
    :text => false
  }
}

// The readings that are worth asking about when none fits the whole column.
fn partial_readings(cells: [Str]) -> List<Reading> {
  claim not result.has(:text)
  claim has_whole_kinds(result, cells)

  var kinds = List<Kind>()
  if is_mostly(:number, cells) and not are_padded_identifiers(cells) { kinds.push(:number) }
  if is_mostly(:date, cells) { kinds.push(:date) }
  partial = Reading.all.filter(reading => kinds.has(reading.kind) and can_read_some(reading, cells))
  prove every reading: Reading {
    partial.has(reading) == (kinds.has(reading.kind) and reads_any(reading, cells))
  }

  partial
}

fn can_read_some(reading: Reading, cells: [Str]) -> Bool {
  claim result == reads_any(reading, cells)

  cells.any(cell => not cell.is_empty() and reading.can_read(cell))
}

// Whether at least half of the cells that aren't empty are of this kind.
fn is_mostly(kind: Kind, cells: [Str]) -> Bool {
  filled = cells.count(cell => not cell.is_empty())
  2 * cells.count(cell => not cell.is_empty() and is_of_kind(kind, cell)) >= filled
}

fn is_of_kind(kind: Kind, cell: Str) -> Bool {
  Reading.all.any(reading => reading.kind == kind and reading.can_read(cell))
}

// In a column such as 007, 120 and A12, the cells that look like numbers are identifiers too.
fn are_padded_identifiers(cells: [Str]) -> Bool {
  cells.any(numbers.is_zero_padded)
    and cells.all(
      cell => cell.is_empty() or numbers.is_digits(cell) or not is_of_kind(:number, cell)
    )
}

// Returns one choice for each outcome that the candidates or text would have. An order or a mark
// that makes no difference here isn't offered, since choosing it would say nothing true of later
// files. The reading that leaves it open is among the candidates, and has the same outcome.
fn distinct_choices(first: Reading?, candidates: [Reading], cells: [Str]) -> List<Reading> {
  claim all_differ(result, cells)
  claim if first is not none { result.first() == first } else { none_is_moot(result, cells) }
  claim offers(result, :text, cells)
  claim every reading in candidates {
    if not is_moot(reading, cells) or candidates.has(neutral(reading)) {
      offers(result, reading, cells)
    }
  }

  var choices = List<Reading>()
  if first is some(reading) { choices.push(reading) }
  considered = candidates + [Reading.text]
  for done, candidate in considered {
    invariant every i in 0..done {
      is_moot(considered[i], cells) or offers(choices, considered[i], cells)
    }

    if candidate.opposite() is some(other) and other.agrees_with(candidate, cells) { continue }
    if not choices.any(choice => choice.agrees_with(candidate, cells)) { choices.push(candidate) }
  }

  prove every reading in candidates { is_moot(reading, cells) or offers(choices, reading, cells) }
  prove every reading in candidates {
    if is_moot(reading, cells) { load_alike(neutral(reading), reading, cells) }
  } by {
    neutral_agrees(reading, cells)
  }

  choices
}

// ## Proofs

// Whether the reading names an order or a mark that makes no difference to these cells.
spec fn is_moot(reading: Reading, cells: [Str]) -> Bool {
  reading.opposite() is some(other) and load_alike(other, reading, cells)
}

spec fn none_is_moot(readings: [Reading], cells: [Str]) -> Bool {
  every reading in readings { not is_moot(reading, cells) }
}

// The same reading, with its order or mark left open.
spec fn neutral(reading: Reading) -> Reading {
  match reading {
    :decimal_point | :decimal_comma => :decimal
    :dmy | :mdy => :date
    :dmy_20xx | :mdy_20xx => :date_20xx
    :dmy_19xx | :mdy_19xx => :date_19xx
    else => reading
  }
}

proof fn neutral_reads_alike(reading: Reading, cell: Str) {
  claim if reading.opposite() is some(other) and other.read(cell) == reading.read(cell) {
    neutral(reading).read(cell) == reading.read(cell)
  }
}

proof fn neutral_agrees(reading: Reading, cells: [Str]) {
  claim if is_moot(reading, cells) { load_alike(neutral(reading), reading, cells) }

  prove every cell in cells {
    if is_moot(reading, cells) { neutral(reading).read(cell) == reading.read(cell) }
  } by {
    neutral_reads_alike(reading, cell)
  }
}

proof fn same_outcome_is_offered(choices: [Reading], one: Reading, other: Reading, cells: [Str]) {
  claim if offers(choices, one, cells) and load_alike(other, one, cells) {
    offers(choices, other, cells)
  }
}

spec fn reads_any(reading: Reading, cells: [Str]) -> Bool {
  any cell in cells { not cell.is_empty() and reading.read(cell) is not none }
}

// Whether these are all the readings of their kinds that can read something here.
spec fn has_whole_kinds(readings: [Reading], cells: [Str]) -> Bool {
  every reading in readings {
    reads_any(reading, cells) and every other: Reading {
      if other.kind == reading.kind and reads_any(other, cells) { readings.has(other) }
    }
  }
}

// The first of the partial readings is offered, itself or by its neutral form.
proof fn partial_reading_is_a_choice(partial: [Reading], cells: [Str]) {
  require has_whole_kinds(partial, cells)

  claim if partial.size > 0 and is_moot(partial[0], cells) { partial.has(neutral(partial[0])) }

  if partial.size > 0 { neutral_agrees(partial[0], cells) }
}

// Whether one of these assumes no century, and has no opposite among the rest.
spec fn has_plain_reading(fitting: [Reading]) -> Bool {
  any reading in fitting {
    reading != :text
      and not reading.assumes_century()
      and not (reading.opposite() is some(other) and fitting.has(other))
  }
}

spec fn is_in_order(readings: [Reading]) -> Bool {
  every i in 0..readings.size {
    every j in 0..i { Int(readings[j]) < Int(readings[i]) }
  }
}

// If every reading that fits loads the cells as they're written, one of those readings assumes no
// order, mark or century. So such a column isn't asked about.
proof fn unchanged_column_needs_no_assumption(fitting: [Reading], cells: [Str]) {
  require fitting.size > 0
  require every reading: Reading {
    fitting.has(reading)
      == (reading != :text and every cell in cells { reading.read(cell) is not none })
  }

  claim if every reading in fitting { load_alike(reading, :text, cells) } {
    has_plain_reading(fitting)
  }

  spec first = fitting[0]
  if every reading in fitting { load_alike(reading, :text, cells) } {
    if first.kind is :date {
      prove every cell in cells { Reading.date.read(cell) is not none } by {
        unchanged_date_needs_no_century(first, cell)
      }
    } else if first.opposite() is some(other) and fitting.has(other) {
      neutral_agrees(first, cells)
    }
  }
}

proof fn unchanged_date_needs_no_century(reading: Reading, cell: Str) {
  claim if reading.kind is :date and reading.read(cell) == Reading.text.read(cell) {
    Reading.date.read(cell) is not none
  }
}
