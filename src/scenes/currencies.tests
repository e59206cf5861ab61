// Amounts with currency signs, and columns that mix or change them.
import tasks
import server/scenarios
import ../main { with_server }
import ./caller {
  confirm_table, confirmed_records, import_table, last_line, lines_with, restart, say, send,
}

with scenarios

// Confirms a table of two columns, and lists what's loaded for the second.
fn confirmed_amounts() -> Text {
  confirmed_records().map(record => copy record.cut_last(':').1 else "").join(" ").replace("}", "")
}

test "dollars load as plain numbers, and their recipe keeps the mark" {
  with_server(() => {
    reply = import_table(
      "us",
      "id;total / 007;$1,234.50 / 008;-$12.00 / 009;($0.99) / 010;$-3.10 / 011;7.25",
    )
    expect reply.contains(`COLUMN 2 "total" decimal_point (inferred`)
    expect last_line(reply).starts_with("OK ready")
    expect confirmed_amounts() == `"1234.50" "-12.00" "-0.99" "-3.10" "7.25"`

    expect last_line(import_table("us", "id;total / 012;$2,500")).starts_with("OK ready")
    expect confirmed_records() == [`RECORD 2 {"id":"012","total":"2500"}`]
  })
}

test "euros load as plain numbers, with any of the three spaces" {
  rows = ["1;1.234,50 €", "2;-9,90€", "3;€ 5,00", "4;(2,00 €)"].join("\n")
  table = "id;total / " + rows.replace(" ", each(" ", "\u{a0}", "\u{202f}"))
  with_server(() => {
    reply = import_table("eu", table)
    expect reply.contains(`COLUMN 2 "total" decimal_comma (inferred`)
    expect last_line(reply).starts_with("OK ready")
    expect confirmed_amounts() == `"1234.50" "-9.90" "5.00" "-2.00"`
  })
}

test "a pound sign doesn't choose the decimal point" {
  with_server(() => {
    expect last_line(import_table("uk", "id;fee / 1;£1,234 / 2;£52,000"))
      == "ASK 2 decimal_point decimal_comma text"
    _ = say("ANSWER 2 decimal_point")
    expect confirmed_amounts() == `"1234" "52000"`
  })
}

test "whole amounts aren't taken for identifiers, and aren't integers" {
  with_server(() => {
    table = "id;fee / 1;¥1200 / 2;¥80"
    reply = import_table("jp", table)
    expect reply.contains(`COLUMN 2 "fee" decimal (inferred)`)
    expect last_line(reply).starts_with("OK ready")
    expect confirmed_amounts() == `"1200" "80"`

    _ = import_table("jp", table)
    expect say("ANSWER 2 integer") == "OK ready: CONFIRM will load 0 and reject 2"
  })
}

test "cells that only resemble amounts are text, and are rejected as numbers" {
  with_server(() => {
    reply = import_table(
      "odd",
      "id;fee / 1;$5.00 / 2;$ / 3;$$5 / 4;$5$ / 5;(-$5) / 6;$007 / 7;(5.00) / 8;$5k / 9;US$5",
    )
    expect reply.contains(`COLUMN 2 "fee" text (inferred)`)
    expect last_line(reply).starts_with("OK ready")

    _ = say("ANSWER 2 decimal_point")
    records = confirmed_records()
    expect records.size == 9 and records[0] == `RECORD 2 {"id":"1","fee":"5.00"}`
    for line in 3..=10 { expect records[line - 2].starts_with("REJECT {line} ") }
  })
}

test "a marker matches an amount as it's written" {
  with_server(() => {
    expect last_line(import_table("dues", "id;due / 1;$0.00 / 2;0.00 / 3;$4.50"))
      .starts_with("OK ready")
    _ = say("MISSING 2 yes $0.00")
    expect confirmed_amounts() == `null "0.00" "4.50"`
  })
}

test "HELP gives the spellings of an amount, and a question's choices don't" {
  with_server(() => {
    help = send("ann", "HELP\n")
    for spelling in ["$, €, £ or ¥", "9,90 €", "-$3.10", "$-3.10", "($3.10)"] {
      expect help.contains(spelling)
    }

    expect lines_with("CHOICE", import_table("t", "fee / 1.234")) == [
      "CHOICE decimal_point: a number with a decimal point, as in 1,234.50; rejects 0",
      "CHOICE decimal_comma: a number with a decimal comma, as in 1.234,50; rejects 0",
    ]
  })
}

test "a column that mixes currencies is asked about, and so is a later one that adds another" {
  with_server(() => {
    table = "id;total / 1;$12.00 / 2;€12.00 / 3;¥12"
    expect last_line(import_table("mixed", table)) == "ASK 2 decimal_point text"
    _ = say("ANSWER 2 decimal_point")
    expect confirmed_amounts() == `"12.00" "12.00" "12"`

    expect last_line(import_table("mixed", "id;total / 4;€5.00")).starts_with("OK ready")
    expect confirmed_amounts() == `"5.00"`
    confirm_table("mixed", table)

    expect last_line(import_table("mixed", "id;total / 5;£5.00")) == "ASK 2 decimal_point text"
    _ = say("ANSWER 2 text")
    expect confirmed_amounts() == `"£5.00"`
  })
}

test "euros aren't read with the mark that dollars taught, even after a restart" {
  with_server(() => {
    confirm_table("turns", "id;total / 1;$1,234.50")
    confirm_table("turns", "id;total / 2;7.25")
    restart()
    expect last_line(import_table("turns", "id;total / 3;1.234 € / 4;52.000 €"))
      == "ASK 2 decimal_point decimal_comma text"
    _ = say("ANSWER 2 decimal_comma")
    expect confirmed_amounts() == `"1234" "52000"`

    expect last_line(import_table("turns", "id;total / 5;$1,234"))
      == "ASK 2 decimal_comma decimal_point text"
  })
}

test "a recipe with no signs takes one unasked but not two, and a marker's sign doesn't count" {
  with_server(() => {
    confirm_table("plain", "id;total / 1;7.25")
    expect last_line(import_table("plain", "id;total / 2;$12.00 / 3;€0 / 4;1.50"))
      == "ASK 2 decimal_point text"
    expect say("MISSING 2 yes €0").starts_with("OK ready")
    expect confirmed_amounts() == `"12.00" null "1.50"`

    expect last_line(import_table("plain", "id;total / 5;€3.00")) == "ASK 2 decimal_point text"
  })
}

test "keep brings back the signs that forget set aside, and confirming after forget replaces them" {
  with_server(() => {
    confirm_table("back", "id;fee / 1;$1.50")
    expect last_line(import_table("back", "id;fee / 2;€2.50")) == "ASK 2 decimal_point text"
    expect say("ANSWER recipe forget").starts_with("OK ready")
    expect say("ANSWER recipe keep") == "ASK 2 decimal_point text"
    expect say("ANSWER recipe forget").starts_with("OK ready")
    expect confirmed_records() == [`RECORD 2 {"id":"2","fee":"2.50"}`]

    expect last_line(import_table("back", "id;fee / 3;$3.50")) == "ASK 2 decimal_point text"
  })
}

test "a recipe learns the sign of a record that another column rejects" {
  with_server(() => {
    expect last_line(import_table("foot", "id;fee / 1;$1.50 / 2;$2.50 / Total;€4.00"))
      == "ASK 1 integer text"
    expect say("ANSWER 1 integer") == "ASK 2 decimal_point text"
    _ = say("ANSWER 2 decimal_point")
    expect confirmed_records() == [
      `RECORD 2 {"id":"1","fee":"1.50"}`,
      `RECORD 3 {"id":"2","fee":"2.50"}`,
      `REJECT 4 {"reason":"column 1 (id) can't be read as integer","text":"Total;€4.00"}`,
    ]

    confirm_table("foot", "id;fee / 3;€5.00")
    expect last_line(import_table("foot", "id;fee / 4;£5.00")) == "ASK 2 decimal_point text"
  })
}

test "a sign that a marker hid is asked about once it's uncovered, unless its column is answered" {
  with_server(() => {
    expect last_line(import_table("hid", "id;fee / 1;$1.50 / 2;€0")) == "ASK 2 decimal_point text"
    expect say("MISSING 2 yes €0").starts_with("OK ready")
    expect say("MISSING 2 no €0") == "ASK 2 decimal_point text"

    _ = import_table("hid", "id;fee / 1;$1.50 / 2;€0")
    _ = say("MISSING 2 yes €0")
    _ = say("ANSWER 2 decimal_point")
    expect say("MISSING 2 no €0").starts_with("OK ready")
    expect confirmed_amounts() == `"1.50" "0"`
  })
}

test "a column with a new sign still keeps its mark when the whole recipe is judged" {
  with_server(() => {
    confirm_table("pair", "net;tax / $1.50;2.50")
    reply = import_table("pair", "net;tax / €1.50;2,50")
    expect last_line(reply) == "ASK recipe keep forget"
    expect lines_with("CHANGE", reply)
      == [`CHANGE column "tax" was decimal_point, but "2,50" on line 2 is decimal_comma`]

    expect say("ANSWER recipe keep") == "ASK 1 decimal_point text"
    expect say("ANSWER 1 decimal_point") == "ASK 2 decimal_point decimal_comma text"
    _ = say("ANSWER 2 decimal_comma")
    expect confirmed_records() == [`RECORD 2 {"net":"1.50","tax":"2.50"}`]
  })
}

test "of two callers who give a recipe its first sign at once, one is saved and the other is told" {
  with_server(() => {
    confirm_table("t", "fee / 7.25")
    signs: List<Text> = ["$", "€"]
    for i, sign in signs { _ = send("caller-{i}", "IMPORT t\nfee\n{sign}1.50\n.\n") }
    replies = simulate(only: [], () => tasks.map_index(2, i => send("caller-{i}", "CONFIRM\n")))

    winner = replies.find_where(reply => reply.starts_with("RECORD ")) else panic("nobody won")
    expect replies[1 - winner].starts_with("ERR conflict ")
    expect last_line(import_table("t", "fee / {signs[1 - winner]}1.50"))
      == "ASK 1 decimal_point text"
  })
}
