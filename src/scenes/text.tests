// Saved text, which is questioned once it's outgrown unless somebody chose it.
import tasks
import server/scenarios
import ../main { with_server }
import ./caller { confirm_table, confirmed_records, import_table, last_line, restart, say, send }

with scenarios

test "text that nobody chose is questioned once it holds dates, even after a restart" {
  with_server(() => {
    confirm_table("bills", "id;paid / 1;pending")
    confirm_table("bills", "id;paid / 2;2026-04-03")
    restart()
    shown =
      "SEPARATOR semicolon\nCOLUMN 1 \"id\" integer\nCOLUMN 2 \"paid\" text\nOK recipe bills\n"
    expect send("ann", "RECIPE bills\n") == shown
    expect last_line(import_table("bills", "id;paid / 3;03/04/2026")) == "ASK 2 text dmy mdy"

    _ = send("ann", "ANSWER 2 text\nCONFIRM\n")
    expect send("ann", "RECIPE bills\n") == shown
    expect last_line(import_table("bills", "id;paid / 4;13/04/2026")).starts_with("OK ready")
    expect confirmed_records() == [`RECORD 2 {"id":"4","paid":"13/04/2026"}`]
  })
}

test "an amount outgrows text that nobody chose, and text that's chosen keeps its sign" {
  with_server(() => {
    confirm_table("plans", "id;price / 1;free")
    table = "id;price / 2;$9.99"
    expect last_line(import_table("plans", table)) == "ASK 2 text decimal_point"
    _ = say("ANSWER 2 text")
    expect confirmed_records() == [`RECORD 2 {"id":"2","price":"$9.99"}`]

    expect last_line(import_table("plans", table)).starts_with("OK ready")
    expect confirmed_records() == [`RECORD 2 {"id":"2","price":"$9.99"}`]
  })
}

test "text that was inferred from a leading zero is never questioned" {
  with_server(() => {
    confirm_table("parts", "id;bin / 007;a")
    expect last_line(import_table("parts", "id;bin / 120;a / 130;b / A12;c"))
      .starts_with("OK ready")
    expect confirmed_records() == [
      `RECORD 2 {"id":"120","bin":"a"}`,
      `RECORD 3 {"id":"130","bin":"b"}`,
      `RECORD 4 {"id":"A12","bin":"c"}`,
    ]
  })
}

test "text that was chosen outlasts a question about the recipe, whichever way that's answered" {
  (choice, question, answer, day) = each(
    ("keep", "ASK 1 dmy mdy text", "ANSWER 1 mdy", "2026-04-03"),
    ("forget", "ASK 2 dmy mdy text", "ANSWER 2 mdy", "2026-03-04"),
  )
  with_server(() => {
    confirm_table("kept", "a;b;fee / 13/04/2026;13/04/2026;$1")
    _ = import_table("kept", "a;b;fee / 04/25/2026;03/04/2026;$5 / 04/26/2026;?;$7")
    _ = say("ANSWER 3 text")
    expect say("MISSING 2 yes ?") == "ASK recipe keep forget"
    expect say("ANSWER recipe {choice}") == question
    _ = say(answer)
    expect confirmed_records() == [
      "RECORD 2 \{\"a\":\"2026-04-25\",\"b\":\"{day}\",\"fee\":\"$5\"}",
      `RECORD 3 {"a":"2026-04-26","b":null,"fee":"$7"}`,
    ]
  })
}

test "a column that's absent from one file loses the text that was chosen for it" {
  with_server(() => {
    _ = import_table("gone", "id;fee / 1;$5")
    _ = say("ANSWER 2 text")
    expect say("CONFIRM").starts_with("OK loaded 1")
    _ = import_table("gone", "id;note / 2;a")
    _ = say("ANSWER recipe keep")
    expect say("CONFIRM").starts_with("OK loaded 1")

    expect last_line(import_table("gone", "id;note;fee / 3;b;$5")) == "ASK recipe keep forget"
    expect say("ANSWER recipe keep").starts_with("OK ready")
    expect confirmed_records() == [`RECORD 2 {"id":"3","note":"b","fee":"5"}`]
  })
}

test "text that one caller chose isn't reopened by another who confirms at the same time" {
  with_server(() => {
    table = "IMPORT bills\nid;paid\n1;pending\n.\n"
    _ = send("bo", "{table}ANSWER 2 text\n")
    _ = send("cy", table)
    (chosen, inferred) = simulate(only: [], () => {
      tasks.all(() => send("bo", "CONFIRM\n"), () => send("cy", "CONFIRM\n"))
    })

    later = last_line(import_table("bills", "id;paid / 2;03/04/2026"))
    if chosen.starts_with("RECORD ") {
      expect inferred.starts_with("ERR conflict ") and later.starts_with("OK ready")
    } else {
      expect chosen.starts_with("ERR conflict ") and later == "ASK 2 text dmy mdy"
    }
  })
}
