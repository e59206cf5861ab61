fn shown(cell: Str, order: Order?, century: Century? = none) -> Text {
  if read(cell, order, century) is some(date) { "{date}" } else { "none" }
}

test "each cell means these days if it's day first, if it's month first, and if nobody knows" {
  for (cell, day_first, month_first, unknown) in [
    ("03/04/2026", "2026-04-03", "2026-03-04", "none"),
    ("3.4.2026", "2026-04-03", "2026-03-04", "none"),
    ("13-04-2026", "2026-04-13", "none", "2026-04-13"),
    ("04/13/2026", "none", "2026-04-13", "2026-04-13"),
    ("05/05/2026", "2026-05-05", "2026-05-05", "2026-05-05"),
    ("2026-03-04", "2026-03-04", "2026-03-04", "2026-03-04"),
    ("9999/12/31", "9999-12-31", "9999-12-31", "9999-12-31"),
    ("29/02/2028", "2028-02-29", "none", "2028-02-29"),
  ] {
    expect shown(cell, :day_first) == day_first
    expect shown(cell, :month_first) == month_first
    expect shown(cell, none) == unknown
  }
}

test "a two-digit year needs a century, which leaves a full year alone" {
  expect shown("13/04/26", :day_first) == "none"
  expect shown("13/04/26", :day_first, 1900) == "1926-04-13"
  expect shown("13/04/26", none, 2000) == "2026-04-13"
  expect shown("03/04/26", none, 2000) == "none"
  expect shown("13/04/1985", :day_first, 2000) == "1985-04-13"
}

test "these aren't dates under any reading" {
  cell = each(
    "",
    "//",
    "29/02/2027",
    "31/04/2026",
    "13/13/2026",
    "0/1/2026",
    "2026-13-01",
    "1/2-2026",
    "1/2/202",
    "1/2/20266",
    "001/2/2026",
    "1/2/2026/3",
    "1/+2/2026",
    "20260304",
    "1/2/2026 10:30",
  )
  expect shown(cell, each(some(Order.day_first), some(Order.month_first), none), 2000) == "none"
}

test "any day reads back in the order that it was written" (date: Date) {
  year = Int(date.year).zero_pad(4)
  expect read("{date.day}/{date.month}/{year}", :day_first, none) == date
  expect read("{date.month}/{date.day}/{year}", :month_first, none) == date
  expect read("{date}", none, none) == date
}
