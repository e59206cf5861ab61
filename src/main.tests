// These scenes run the real main on a simulated network, disk and clock, and test its protocol. The
// others are in scenes/, with a file for each topic.
import server/scenarios { write_bytes }
import ./scenes/caller { last_line, send }

with scenarios

pub fn with_server(scenario: fn()) {
  scenarios.run(main, settings: ["--listen", "127.0.0.1:8090"], scenario)
}

test "a new server has no recipes" {
  with_server(() => {
    expect send("ann", "RECIPES\n\nrecipes\r\nQUIT\n") == "OK 0 saved\nOK 0 saved\nOK bye\n"
  })
}

const orders = "id;ordered;amount\n007;03/04/2026;1.234,50\n012;05/05/2026;9,90\n13;01/02/2026\n"

test "a table gets a reading for each column, and a question where one is in doubt" {
  with_server(() => {
    expected = """
      TABLE 3 records, separated by semicolon
      COLUMN 1 "id" text (inferred: "007" on line 2 can't be integer)
      COLUMN 2 "ordered" open (dmy or mdy or text)
      COLUMN 3 "amount" decimal_comma (inferred: "1.234,50" on line 2 can't be decimal_point)
      QUESTION How should column 2 "ordered" be read?
      CHOICE dmy: a date with the day first; rejects 0
      CHOICE mdy: a date with the month first; rejects 0
      CHOICE text: text, kept as it's written; rejects 0
      ROW 2 "007;03/04/2026;1.234,50" dmy="2026-04-03" mdy="2026-03-04" text="03/04/2026"
      ASK 2 dmy mdy text

      """
    expect send("ann", "IMPORT orders\n{orders}.\n") == expected
    expect send("ann", "STATUS\n") == expected
    expect send("bo", "IMPORT orders\n{orders}.\n".replace("\n", "\r\n")) == expected
  })
}

test "questions come one at a time, and can be answered in any order or overruled" {
  with_server(() => {
    table = "a;b;c\n1/2/2026;1,234;1200\n"
    expect last_line(send("ann", "IMPORT t\n{table}.\n")) == "ASK 1 dmy mdy text"
    expect send("ann", "ANSWER 3 text\n").starts_with(`QUESTION How should column 1 "a"`)
    expect last_line(send("ann", "answer 1 MDY\n")) == "ASK 2 decimal_point decimal_comma text"
    reply = send("ann", "ANSWER 2 decimal_comma\n")
    expect reply.lines()[1..4] == [
      `COLUMN 1 "a" mdy (your answer)`,
      `COLUMN 2 "b" decimal_comma (your answer)`,
      `COLUMN 3 "c" text (your answer)`,
    ]
    expect last_line(reply).starts_with("OK ready")
  })
}

test "nothing is loaded until every question is answered, and then every record is accounted for" {
  with_server(() => {
    _ = send("ann", "IMPORT orders\n{orders}\n\"0\n14\";;-,5\n15;31/02/2026;1\n.\n")
    expect send("ann", "CONFIRM\n").starts_with("ERR unanswered ")
    expect last_line(send("ann", "ANSWER 2 dmy\n")) == "OK ready: CONFIRM will load 3 and reject 3"

    reply = send("ann", "CONFIRM\n")
    expect reply.lines().first_items(6) == [
      `RECORD 2 {"id":"007","ordered":"2026-04-03","amount":"1234.50"}`,
      `RECORD 3 {"id":"012","ordered":"2026-05-05","amount":"9.90"}`,
      `REJECT 4 {"reason":"it has 2 cells, and the header has 3","text":"13;01/02/2026"}`,
      `REJECT 5 {"reason":"the line is empty","text":""}`,
      `RECORD 6 {"id":"0\n14","ordered":null,"amount":"-0.5"}`,
      `REJECT 8 {"reason":"column 2 (ordered) can't be read as dmy","text":"15;31/02/2026;1"}`,
    ]
    expect last_line(reply).starts_with("OK loaded 3, rejected 3")
    expect send("ann", "CONFIRM\n").starts_with("ERR no-import ")
  })
}

test "a bad answer changes nothing, and the dialogue goes on" {
  with_server(() => {
    before = send("ann", "IMPORT t\n\"a\",b\n1/2/2026,x\n.\n")
    for (answer, error) in [
      ("ANSWER 0 dmy", "topic"),
      ("ANSWER 3 dmy", "topic"),
      ("ANSWER 99999999999999999999 dmy", "usage"),
      ("ANSWER 1 ymd", "usage"),
      ("ANSWER 1", "usage"),
      ("ANSWER separator colon", "usage"),
      ("ANSWER separator tab", "header"),
    ] {
      expect send("ann", "{answer}\n").starts_with("ERR {error} ")
    }

    expect last_line(send("ann", "HELP\n")) == "OK help"
    expect send("ann", "STATUS\n") == before
    expect send("bo", "ANSWER 1 dmy\n").starts_with("ERR no-import ")
  })
}

test "a table that's refused leaves no import open" {
  with_server(() => {
    expect send("ann", "IMPORT orders\n{orders}.\n").starts_with("TABLE ")
    expect send("ann", "IMPORT orders\n.\n") == "ERR header The table is empty.\n"
    expect send("ann", "STATUS\n").starts_with("ERR no-import ")
  })
}

// ## Where a table ends

test "a table that has a lone dot in it can end with another marker" {
  with_server(() => {
    expect send("ann", "IMPORT marks UNTIL end\nmark\n.\nQUIT\nend\n")
      .starts_with("TABLE 2 records")
  })
}

test "a table that's cut off by a lone dot can't be confirmed by a caller that doesn't wait" {
  with_server(() => {
    reply = write_bytes("ann", "IMPORT marks\nmark\n1\n.\n2\n.\nCONFIRM\n", 10s)
    expect reply.is_closed() and not reply.bytes().contains("RECORD ")
  })
}

test "a line that isn't a command closes the connection, and the lines after it aren't run" {
  with_server(() => {
    reply = write_bytes("ann", "007,12.50\nRECIPES\n", 1s)
    expect reply.bytes().starts_with("ERR syntax ") and not reply.bytes().contains("OK")
    expect reply.is_closed()
  })
}

test "a malformed IMPORT closes the connection, so that its table isn't run as commands" {
  line = each("IMPORT", "IMPORT a b", "IMPORT a UNTIL", "IMPORT a TILL end", "IMPORT a/b")
  with_server(() => {
    reply = write_bytes("ann", "{line}\nRECIPES\n.\n", 1s)
    expect reply.bytes() == "ERR syntax Connect again, and try HELP.\n" and reply.is_closed()
  })
}
