// Splitting a table into cells: its separator, and its quotes.
import server/scenarios
import ../main { with_server }
import ./caller { confirm_table, confirmed_records, import_table, last_line, restart, say, send }

with scenarios

test "the separator is asked about before any column" {
  with_server(() => {
    expect last_line(send("ann", "IMPORT t\nname;fee, EUR\nAnn;1,50\n.\n"))
      == "ASK separator comma semicolon"
    expect send("ann", "ANSWER 1 text\n").starts_with("ERR topic ")
    expect send("ann", "ANSWER separator semicolon\n").contains(`COLUMN 2 "fee, EUR" decimal_comma`)
  })
}

const fees = "fee, EUR / 12,50 / 9,90"

test "amounts aren't split by the separator of a file that loaded no record, even after a restart" {
  first = each("fee, EUR", "fee, EUR / 12 / 7")
  with_server(() => {
    confirm_table("fees", first)
    restart()
    expect last_line(import_table("fees", fees)) == "ASK separator comma tab"
    expect say("ANSWER separator tab") == "ASK recipe keep forget"
    _ = say("ANSWER recipe forget")
    expect confirmed_records() == [`RECORD 2 {"fee, EUR":"12.50"}`, `RECORD 3 {"fee, EUR":"9.90"}`]
  })
}

test "a separator that was chosen outlasts an empty export" {
  with_server(() => {
    _ = import_table("pairs", fees)
    _ = say("ANSWER separator comma")
    expect say("CONFIRM").starts_with("OK loaded 2")
    confirm_table("pairs", "fee, EUR")

    expect last_line(import_table("pairs", fees)).starts_with("OK ready")
    expect confirmed_records()
      == [`RECORD 2 {"fee":"12","EUR":"50"}`, `RECORD 3 {"fee":"9","EUR":"90"}`]
  })
}

test "a separator that was chosen outlasts a restart, and forgetting its recipe" {
  with_server(() => {
    _ = import_table("firm", "fee, EUR / 12,50")
    _ = say("ANSWER separator comma")
    expect say("CONFIRM").starts_with("OK loaded 1")
    restart()
    _ = import_table("firm", "fee, EUR")
    _ = say("ANSWER recipe forget")
    expect say("CONFIRM").starts_with("OK loaded 0")

    expect last_line(import_table("firm", "fee, EUR / 7,25")).starts_with("OK ready")
    expect confirmed_records() == [`RECORD 2 {"fee":"7","EUR":"25"}`]
  })
}

test "a space before a quote doesn't make up a record from a line of its cell" {
  with_server(() => {
    reply = import_table("homes", `id,address / 1, "Flat 2 / 5, High St / London" / 2,x`)
    expect last_line(reply).starts_with("OK ready")
    expect confirmed_records() == [
      `RECORD 2 {"id":"1","address":"Flat 2\n5, High St\nLondon"}`,
      `RECORD 5 {"id":"2","address":"x"}`,
    ]
  })
}

test "spaces around quotes are dropped, even in the header, and other stray quotes are rejected" {
  with_server(() => {
    table = `"id" , "name" / 007, "Smith, J" / 008, 5" pipe / 009, "a" b / "010" ,Lee`
    expect last_line(import_table("names", table)).starts_with("OK ready")
    records = confirmed_records()
    expect records.size == 4
    expect records[0] == `RECORD 2 {"id":"007","name":"Smith, J"}`
    expect records[1].starts_with("REJECT 3 ") and records[1].ends_with(`"text":"008, 5\" pipe"}`)
    expect records[2].starts_with("REJECT 4 ") and records[2].ends_with(`"text":"009, \"a\" b"}`)
    expect records[3] == `RECORD 5 {"id":"010","name":"Lee"}`
  })
}
