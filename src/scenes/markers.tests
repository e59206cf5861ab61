// Texts that mean "no value", and the questions about the usual candidates.
import tasks
import server/scenarios
import ../main { with_server }
import ./caller {
  confirm_table, confirmed_records, import_table, last_line, lines_with, restart, say, send,
}

with scenarios

// The candidate that a reply asks about, and the numbers of the columns that it names.
fn asked(reply: Str) -> Text {
  expect last_line(reply) == "ASK missing yes no"
  text = lines_with("QUESTION", reply)[0].split('"').list()[1]
  "{text} in {lines_with("FOUND", reply).map(line => copy line.words().list()[1]).join(" ")}"
}

test "each candidate is asked about once for a column, and the answers outlast a restart" {
  with_server(() => {
    reply =
      import_table("crm", "id;signed;mrr / 007;13/04/2026;n/a / 008;NULL;9,90 / 009;NULL;NULL")
    expect reply.lines()[4..] == [
      `QUESTION Does "NULL" mean that a value is missing?`,
      `FOUND 2 "signed": 2 cells, first on line 3`,
      `FOUND 3 "mrr": 1 cell, first on line 4`,
      "CHOICE yes: load these cells as null",
      "CHOICE no: read them like any other cell",
      `ROW 3 "008;NULL;9,90" yes=null no="NULL"`,
      `ROW 4 "009;NULL;NULL" yes=null no="NULL"`,
      "ASK missing yes no",
    ]
    expect say("CONFIRM").starts_with("ERR unanswered ")
    expect say("ANSWER 2 dmy").starts_with("ERR topic ")
    expect say("ANSWER missing maybe").starts_with("ERR usage ")
    expect send("ann", "STATUS\n") == reply

    expect asked(send("ann", "ANSWER missing yes\n")) == "n/a in 3"
    expect say("answer Missing YES").starts_with("OK ready")
    expect confirmed_records() == [
      `RECORD 2 {"id":"007","signed":"2026-04-13","mrr":null}`,
      `RECORD 3 {"id":"008","signed":null,"mrr":"9.90"}`,
      `RECORD 4 {"id":"009","signed":null,"mrr":null}`,
    ]
    expect send("ann", "RECIPE crm\n").lines()[1..] == [
      `COLUMN 1 "id" text`,
      `COLUMN 2 "signed" dmy`,
      `COLUMN 3 "mrr" decimal_comma`,
      `MISSING 2 yes "NULL"`,
      `MISSING 3 yes "NULL"`,
      `MISSING 3 yes "n/a"`,
      "OK recipe crm",
    ]

    restart()
    expect last_line(import_table("crm", "mrr;id;signed / n/a;010;03/04/2026"))
      .starts_with("OK ready")
    expect confirmed_records() == [`RECORD 2 {"mrr":null,"id":"010","signed":"2026-04-03"}`]
    expect send("ann", "RECIPE crm\n").lines()[1..] == [
      `COLUMN 1 "mrr" decimal_comma`,
      `COLUMN 2 "id" text`,
      `COLUMN 3 "signed" dmy`,
      `MISSING 1 yes "NULL"`,
      `MISSING 1 yes "n/a"`,
      `MISSING 3 yes "NULL"`,
      "OK recipe crm",
    ]
    expect asked(import_table("crm", "mrr;id;signed / NULL;NULL;NULL")) == "NULL in 2"
  })
}

test "NA can be Namibia in one column and no value in the next, until the recipe is forgotten" {
  with_server(() => {
    table = "country;sales / NA;NA / DE;12"
    records: List<Text> = [
      `RECORD 2 {"country":"NA","sales":null}`,
      `RECORD 3 {"country":"DE","sales":"12"}`,
    ]
    expect asked(import_table("geo", table)) == "NA in 1 2"
    expect asked(send("ann", "MISSING 1 no NA\n")) == "NA in 2"
    _ = say("ANSWER missing yes")
    expect confirmed_records() == records

    expect last_line(import_table("geo", table)).starts_with("OK ready")
    expect confirmed_records() == records
    _ = import_table("geo", table)
    expect asked(send("ann", "ANSWER recipe forget\n")) == "NA in 1 2"
  })
}

test "dates among markers are asked about, and are text again if the markers are overruled" {
  with_server(() => {
    expect asked(import_table("churn", "id;left / 1;NULL / 2;NULL / 3;03/05/2026")) == "NULL in 2"
    expect say("ANSWER missing yes") == "ASK 2 dmy mdy text"
    expect say("MISSING 2 no NULL").starts_with("OK ready")
    expect confirmed_records() == [
      `RECORD 2 {"id":"1","left":"NULL"}`,
      `RECORD 3 {"id":"2","left":"NULL"}`,
      `RECORD 4 {"id":"3","left":"03/05/2026"}`,
    ]
  })
}

test "an answer about a candidate can put the recipe in question, and outlasts forgetting it" {
  with_server(() => {
    confirm_table("post", "ordered;shipped / 13/04/2026;")
    expect asked(import_table("post", "ordered;shipped / 03/04/2026;04/25/2026 / -;")) == "- in 1"
    reply = send("ann", "ANSWER missing yes\n")
    expect last_line(reply) == "ASK recipe keep forget"
    expect reply.lines()[1].starts_with(`CHANGE column "shipped" `)
    expect say("ANSWER recipe forget") == "ASK 1 dmy mdy text"
  })
}

test "the separator and the recipe are asked about before any candidate" {
  with_server(() => {
    confirm_table("t", "a;b / x;y")
    expect last_line(import_table("t", "name;fee, EUR / NULL;1,50"))
      == "ASK separator comma semicolon"
    expect say("ANSWER missing yes").starts_with("ERR topic ")
    expect say("ANSWER separator semicolon") == "ASK recipe keep forget"
    expect say("ANSWER missing yes").starts_with("ERR topic ")
    expect asked(send("ann", "ANSWER recipe keep\n")) == "NULL in 1"
  })
}

test "a date or a number can be a marker, which is then no evidence for an order" {
  with_server(() => {
    reply = import_table("terms", "ends;fee / 31/12/9999;-999 / 03/04/2026;-9990")
    expect reply.contains(`COLUMN 1 "ends" dmy `) and last_line(reply).starts_with("OK ready")
    question = send("ann", "MISSING 1 yes 31/12/9999\n")
    expect question.starts_with("QUESTION ") and last_line(question) == "ASK 1 dmy mdy text"

    _ = say("ANSWER 1 mdy")
    expect send("ann", "MISSING all yes -999\n").lines()[1..] == [
      `COLUMN 1 "ends" mdy (your answer)`,
      `COLUMN 2 "fee" integer (inferred)`,
      `MISSING 1 yes "-999"`,
      `MISSING 1 yes "31/12/9999"`,
      `MISSING 2 yes "-999"`,
      "OK ready: CONFIRM will load 2 and reject 0",
    ]
    expect confirmed_records()
      == [`RECORD 2 {"ends":null,"fee":null}`, `RECORD 3 {"ends":"2026-03-04","fee":"-9990"}`]
  })
}

test "a marker matches whole cells exactly, and a command that's refused changes nothing" {
  with_server(() => {
    expect last_line(import_table("odd", "a;b / x;not set / NULL / y;Not set"))
      .starts_with("OK ready")
    expect say("ANSWER missing yes").starts_with("ERR topic ")
    expect say("MISSING 3 yes x").starts_with("ERR topic ")
    expect say("MISSING 2 yes").starts_with("ERR usage ")
    expect say("MISSING 2 yes {"x".repeat(65)}").starts_with("ERR usage ")
    expect say("MISSING 2 yes not set").starts_with("OK ready")
    for n in 1..=9 { expect say("MISSING 2 yes m{n}").starts_with("OK ready") }

    before = send("ann", "STATUS\n")
    expect say("MISSING all yes x").starts_with("ERR quota ")
    expect send("ann", "STATUS\n") == before
    expect confirmed_records() == [
      `RECORD 2 {"a":"x","b":null}`,
      `REJECT 3 {"reason":"it has 1 cell, and the header has 2","text":"NULL"}`,
      `RECORD 4 {"a":"y","b":"Not set"}`,
    ]
  })
}

test "MISSING takes the rest of its line as it's typed, and needs a column" {
  with_server(() => {
    expect send("ann", "HELP\n").contains("HELP MISSING ")
    expect say("MISSING 1 yes x").starts_with("ERR no-import ")
    _ = import_table("t", "name;fee, EUR / Ann;1,50")
    expect say("MISSING all yes x").starts_with("ERR topic ")

    _ = say("ANSWER separator semicolon")
    expect say("MISSING 0 yes x").starts_with("ERR topic ")
    for rest in ["", "1", "1 x", "1 maybe x", "-1 yes x", "name yes x", "1 yes {"é".repeat(33)}"] {
      expect say("MISSING {rest}").starts_with("ERR usage ")
    }

    _ = say("MISSING 1 yes {"é".repeat(32)}")
    expect lines_with("MISSING", send("ann", " missing  ALL\tYes  yes \t \"no\" \r\n")) == [
      `MISSING 1 yes "yes \t \"no\""`,
      "MISSING 1 yes \"{"é".repeat(32)}\"",
      `MISSING 2 yes "yes \t \"no\""`,
    ]
  })
}

test "a marker is matched unquoted and trimmed, is never the header, and shows in a rejected row" {
  with_server(() => {
    _ = import_table("t", `?;n / " ? ";1 / ??;2 / ?;x`)
    _ = send("ann", "ANSWER 1 text\nANSWER 2 integer\nMISSING 1 yes ?\n")
    expect confirmed_records() == [
      `RECORD 2 {"?":null,"n":"1"}`,
      `RECORD 3 {"?":"??","n":"2"}`,
      `REJECT 4 {"reason":"column 2 (n) can't be read as integer","text":"?;x"}`,
    ]
  })
}

test "in a table of one column, a marker loads as null and an empty line is rejected" {
  with_server(() => {
    expect last_line(import_table("lone", "fee\nNULL\n\n5")) == "ASK missing yes no"
    _ = say("ANSWER missing yes")
    expect confirmed_records() == [
      `RECORD 2 {"fee":null}`,
      `REJECT 3 {"reason":"the line is empty","text":""}`,
      `RECORD 4 {"fee":"5"}`,
    ]
  })
}

test "of two callers who confirm at once, one gets a conflict unless their decisions are the same" {
  (commands, are_same) = each(
    ("MISSING 1 no NA\nMISSING 1 yes ?\n", true),
    ("MISSING 1 yes ?\n", false),
    ("MISSING 1 yes ?\nMISSING 1 yes NA\n", false),
  )
  with_server(() => {
    table = "IMPORT t\na\nx\n.\n"
    _ = send("bo", "{table}MISSING 1 yes ?\nMISSING 1 no NA\n")
    _ = send("cy", "{table}{commands}")
    shown = ["bo", "cy"].map(caller => lines_with("MISSING", send(caller, "STATUS\n")))
    replies = simulate(only: [], () => tasks.map(["bo", "cy"], caller => send(caller, "CONFIRM\n")))

    winner = replies.find_where(reply => reply.starts_with("RECORD ")) else panic("nobody won")
    expect replies[1 - winner].starts_with(if are_same { "RECORD " } else { "ERR conflict " })
    expect lines_with("MISSING", send("ann", "RECIPE t\n")) == shown[winner]
  })
}
