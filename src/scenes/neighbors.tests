// A saved order or mark that a neighboring column contradicts.
import server/scenarios
import ../main { with_server }
import ./caller { confirm_table, confirmed_records, import_table, last_line, say, send }

with scenarios

test "a saved order is questioned if a column that was empty shows the opposite one" {
  with_server(() => {
    confirm_table("ship", "ordered;shipped / 13/04/2026;")
    table = "ordered;shipped / 03/04/2026;04/25/2026"
    reply = import_table("ship", table)
    expect last_line(reply) == "ASK recipe keep forget"
    expect reply.lines()[1]
      == `CHANGE column "shipped" has "04/25/2026" on line 2, which doesn't fit the dmy that's saved for "ordered"`
    expect send("ann", "CONFIRM\n").starts_with("ERR unanswered ")

    expect last_line(send("ann", "ANSWER recipe forget\n")) == "ASK 1 dmy mdy text"
    _ = send("ann", "ANSWER recipe keep\n")
    expect confirmed_records() == [`RECORD 2 {"ordered":"2026-04-03","shipped":"2026-04-25"}`]
    expect last_line(import_table("ship", table)).starts_with("OK ready")
  })
}

test "a saved order isn't questioned for a neighbor if its own column shows it" {
  with_server(() => {
    confirm_table("own", "ordered;shipped / 13/04/2026;")
    reply = import_table("own", "ordered;shipped / 03/04/2026;04/25/2026 / 14/04/2026;")
    expect last_line(reply).starts_with("OK ready")
    expect confirmed_records() == [
      `RECORD 2 {"ordered":"2026-04-03","shipped":"2026-04-25"}`,
      `RECORD 3 {"ordered":"2026-04-14","shipped":null}`,
    ]
  })
}

test "a saved mark is questioned if a column of whole numbers shows the opposite one" {
  with_server(() => {
    confirm_table("fees", "net;tax / 12,50;3")
    expect send("ann", "RECIPE fees\n")
      .contains("\"net\" decimal_comma\nCOLUMN 2 \"tax\" integer\n")
    reply = import_table("fees", "net;tax / 1,250;237.50")
    expect last_line(reply) == "ASK recipe keep forget"
    expect reply.lines()[1].starts_with(`CHANGE column "tax" has "237.50" on line 2,`)
  })
}

test "a saved order is questioned if a neighbor outgrows its text and shows the opposite one" {
  with_server(() => {
    confirm_table("late", "ordered;shipped / 13/04/2026;pending")
    table = "ordered;shipped / 03/04/2026;04/25/2026"
    reply = import_table("late", table)
    expect last_line(reply) == "ASK recipe keep forget"
    expect reply.lines()[1].starts_with(`CHANGE column "shipped" has "04/25/2026" on line 2,`)

    expect last_line(import_table("late", "{table} / 05/06/2026;pending / 07/08/2026;pending"))
      == "OK ready: CONFIRM will load 3 and reject 0"
  })
}

test "keep isn't remembered, so a neighbor questions the recipe until it's given an order" {
  with_server(() => {
    confirm_table("again", "sent;paid / 13/04/2026;2026-04-20")
    table = "sent;paid / 03/04/2026;04/25/2026"
    records: List<Text> = [`RECORD 2 {"sent":"2026-04-03","paid":"2026-04-25"}`]
    question = import_table("again", table)
    expect last_line(question) == "ASK recipe keep forget"
    _ = say("ANSWER recipe keep")
    expect confirmed_records() == records

    expect import_table("again", table) == question
    _ = say("ANSWER recipe keep")
    _ = say("ANSWER 2 mdy")
    expect confirmed_records() == records

    expect last_line(import_table("again", table)).starts_with("OK ready")
    expect confirmed_records() == records
  })
}
