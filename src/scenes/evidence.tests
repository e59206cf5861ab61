// A date order or a decimal mark that too few cells show.
import server/scenarios
import ../main { with_server }
import ./caller { confirmed_records, import_table, last_line, send }

with scenarios

test "one mistyped amount doesn't choose the mark for its column" {
  with_server(() => {
    reply = import_table("pay", "name;salary / Ann;52,000 / Bo;61,500 / Cy;48,25 / Di;75,000")
    expect last_line(reply) == "ASK 2 decimal_point decimal_comma text"
    expect reply.contains("as in 1,234.50; rejects 1\n")
    expect reply.contains("as in 1.234,50; rejects 0\n")
    expect reply.contains(`ROW 4 "Cy;48,25" decimal_point=rejected decimal_comma="48.25"`)
    expect send("ann", "CONFIRM\n").starts_with("ERR unanswered ")

    _ = send("ann", "ANSWER 2 decimal_point\n")
    expect confirmed_records() == [
      `RECORD 2 {"name":"Ann","salary":"52000"}`,
      `RECORD 3 {"name":"Bo","salary":"61500"}`,
      `REJECT 4 {"reason":"column 2 (salary) can't be read as decimal_point","text":"Cy;48,25"}`,
      `RECORD 5 {"name":"Di","salary":"75000"}`,
    ]

    expect last_line(import_table("pay", "name;salary / Ann;52,000")).starts_with("OK ready")
    expect confirmed_records() == [`RECORD 2 {"name":"Ann","salary":"52000"}`]
  })
}

const rents = "due;flat / 02/01/2026;a / 02/01/2026;b / 05/05/2026;c / 15/04/2026;d"

test "one date doesn't choose the order for two others, but a saved order isn't put to that count" {
  with_server(() => {
    reply = import_table("rent", rents)
    expect last_line(reply) == "ASK 1 dmy mdy text"
    expect reply.contains("day first; rejects 0\n") and reply.contains("month first; rejects 1\n")

    _ = send("ann", "ANSWER 1 dmy\n")
    expect confirmed_records() == [
      `RECORD 2 {"due":"2026-01-02","flat":"a"}`,
      `RECORD 3 {"due":"2026-01-02","flat":"b"}`,
      `RECORD 4 {"due":"2026-05-05","flat":"c"}`,
      `RECORD 5 {"due":"2026-04-15","flat":"d"}`,
    ]

    expect last_line(import_table("rent", rents)).starts_with("OK ready")
  })
}

test "an order is inferred if as many dates show it as could be two days" {
  with_server(() => {
    reply = import_table("tie", "{rents} / 15/04/2026;e")
    expect reply.contains(`COLUMN 1 "due" dmy (inferred`)
    expect last_line(reply).starts_with("OK ready")
  })
}
