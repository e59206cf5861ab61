// These tests run the real main on a simulated network, disk and clock.
import tasks
import server/scenarios {
  checkpoint, close, power_loss, send_sigterm, set_disk_fault, start, wait, write_bytes,
}
import ./scenes/caller {
  ambiguous_day, confirm_table, confirmed_records, hang_up, import_table, last_line, lines_with,
  restart, say, send,
}

with scenarios

pub fn with_server(scenario: fn()) {
  scenarios.run(main, settings: ["--listen", "127.0.0.1:8090"], scenario)
}

test "a new server has no recipes" {
  with_server(() => {
    expect send("ann", "RECIPES\n\nrecipes\r\nQUIT\n") == "OK 0 saved\nOK 0 saved\nOK bye\n"
  })
}

const orders = "id;ordered;amount\n007;03/04/2026;1.234,50\n012;05/05/2026;9,90\n13;01/02/2026\n"

test "a table gets a reading for each column, and a question where one is in doubt" {
  with_server(() => {
    expected = """
      TABLE 3 records, separated by semicolon
      COLUMN 1 "id" text (inferred: "007" on line 2 can't be integer)
      COLUMN 2 "ordered" open (dmy or mdy or text)
      COLUMN 3 "amount" decimal_comma (inferred: "1.234,50" on line 2 can't be decimal_point)
      QUESTION How should column 2 "ordered" be read?
      CHOICE dmy: a date with the day first; rejects 0
      CHOICE mdy: a date with the month first; rejects 0
      CHOICE text: text, kept as it's written; rejects 0
      ROW 2 "007;03/04/2026;1.234,50" dmy="2026-04-03" mdy="2026-03-04" text="03/04/2026"
      ASK 2 dmy mdy text

      """
    expect send("ann", "IMPORT orders\n{orders}.\n") == expected
    expect send("ann", "STATUS\n") == expected
    expect send("bo", "IMPORT orders\n{orders}.\n".replace("\n", "\r\n")) == expected
  })
}

test "questions come one at a time, and can be answered in any order or overruled" {
  with_server(() => {
    table = "a;b;c\n1/2/2026;1,234;1200\n"
    expect last_line(send("ann", "IMPORT t\n{table}.\n")) == "ASK 1 dmy mdy text"
    expect send("ann", "ANSWER 3 text\n").starts_with(`QUESTION How should column 1 "a"`)
    expect last_line(send("ann", "answer 1 MDY\n")) == "ASK 2 decimal_point decimal_comma text"
    reply = send("ann", "ANSWER 2 decimal_comma\n")
    expect reply.lines()[1..4] == [
      `COLUMN 1 "a" mdy (your answer)`,
      `COLUMN 2 "b" decimal_comma (your answer)`,
      `COLUMN 3 "c" text (your answer)`,
    ]
    expect last_line(reply).starts_with("OK ready")
  })
}

test "nothing is loaded until every question is answered, and then every record is accounted for" {
  with_server(() => {
    _ = send("ann", "IMPORT orders\n{orders}\n\"0\n14\";;-,5\n15;31/02/2026;1\n.\n")
    expect send("ann", "CONFIRM\n").starts_with("ERR unanswered ")
    expect last_line(send("ann", "ANSWER 2 dmy\n")) == "OK ready: CONFIRM will load 3 and reject 3"

    reply = send("ann", "CONFIRM\n")
    expect reply.lines().first_items(6) == [
      `RECORD 2 {"id":"007","ordered":"2026-04-03","amount":"1234.50"}`,
      `RECORD 3 {"id":"012","ordered":"2026-05-05","amount":"9.90"}`,
      `REJECT 4 {"reason":"it has 2 cells, and the header has 3","text":"13;01/02/2026"}`,
      `REJECT 5 {"reason":"the line is empty","text":""}`,
      `RECORD 6 {"id":"0\n14","ordered":null,"amount":"-0.5"}`,
      `REJECT 8 {"reason":"column 2 (ordered) can't be read as dmy","text":"15;31/02/2026;1"}`,
    ]
    expect last_line(reply).starts_with("OK loaded 3, rejected 3")
    expect send("ann", "CONFIRM\n").starts_with("ERR no-import ")
  })
}

test "a table that's cut off by a lone dot can't be confirmed by a caller that doesn't wait" {
  with_server(() => {
    reply = write_bytes("ann", "IMPORT marks\nmark\n1\n.\n2\n.\nCONFIRM\n", 10s)
    expect reply.is_closed() and not reply.bytes().contains("RECORD ")
  })
}

test "the separator is asked about before any column" {
  with_server(() => {
    expect last_line(send("ann", "IMPORT t\nname;fee, EUR\nAnn;1,50\n.\n"))
      == "ASK separator comma semicolon"
    expect send("ann", "ANSWER 1 text\n").starts_with("ERR topic ")
    expect send("ann", "ANSWER separator semicolon\n").contains(`COLUMN 2 "fee, EUR" decimal_comma`)
  })
}

test "a bad answer changes nothing, and the dialogue goes on" {
  with_server(() => {
    before = send("ann", "IMPORT t\n\"a\",b\n1/2/2026,x\n.\n")
    for (answer, error) in [
      ("ANSWER 0 dmy", "topic"),
      ("ANSWER 3 dmy", "topic"),
      ("ANSWER 99999999999999999999 dmy", "usage"),
      ("ANSWER 1 ymd", "usage"),
      ("ANSWER 1", "usage"),
      ("ANSWER separator colon", "usage"),
      ("ANSWER separator tab", "header"),
    ] {
      expect send("ann", "{answer}\n").starts_with("ERR {error} ")
    }

    expect last_line(send("ann", "HELP\n")) == "OK help"
    expect send("ann", "STATUS\n") == before
    expect send("bo", "ANSWER 1 dmy\n").starts_with("ERR no-import ")
  })
}

test "a table that has a lone dot in it can end with another marker" {
  with_server(() => {
    expect send("ann", "IMPORT marks UNTIL end\nmark\n.\nQUIT\nend\n")
      .starts_with("TABLE 2 records")
  })
}

test "a table that's refused leaves no import open" {
  with_server(() => {
    expect send("ann", "IMPORT orders\n{orders}.\n").starts_with("TABLE ")
    expect send("ann", "IMPORT orders\n.\n") == "ERR header The table is empty.\n"
    expect send("ann", "STATUS\n").starts_with("ERR no-import ")
  })
}

fn recipe_of_days(order: Str) -> Text {
  "SEPARATOR comma\nCOLUMN 1 \"day\" {order}\nCOLUMN 2 \"note\" unknown\nOK recipe days\n"
}

test "a confirmed recipe survives a power failure, until it's deleted" {
  with_server(() => {
    _ = send("ann", "{ambiguous_day}ANSWER 1 mdy\n")
    expect send("bo", "RECIPE days\n").starts_with("ERR no-recipe ")
    expect last_line(send("ann", "CONFIRM\n")) == "OK loaded 1, rejected 0, saved recipe days"

    power_loss()
    start([])
    expect send("cy", "RECIPES\n") == "NAME days\nOK 1 saved\n"
    expect send("cy", "RECIPE days\n") == recipe_of_days("mdy")
    expect send("cy", "{ambiguous_day}CONFIRM\n")
      .contains(`RECORD 2 {"day":"2026-03-04","note":null}`)
    expect send("cy", "DELETE days\n") == "OK deleted days\n"
    expect send("cy", "DELETE days\n").starts_with("ERR no-recipe ")
  })
}

test "a recipe that's questioned only changes once the new answers are confirmed" {
  with_server(() => {
    _ = send("ann", "{ambiguous_day}ANSWER 1 mdy\nCONFIRM\n")
    expect last_line(send("ann", "IMPORT days\nday;note\n13/04/2026;\n.\n"))
      == "ASK recipe keep forget"
    expect send("ann", "CONFIRM\n").starts_with("ERR unanswered ")
    expect last_line(send("ann", "ANSWER recipe forget\n")).starts_with("OK ready")
    expect send("bo", "RECIPE days\n") == recipe_of_days("mdy")

    expect send("ann", "CONFIRM\n").starts_with("RECORD 2 ")
    expect send("bo", "RECIPE days\n") == recipe_of_days("dmy").replace("comma", "semicolon")
  })
}

test "if the recipe can't be saved, no record is sent, and CONFIRM can be tried again" {
  with_server(() => {
    _ = send("ann", "{ambiguous_day}ANSWER 1 dmy\n")
    set_disk_fault(:full)
    expect send("ann", "CONFIRM\n").starts_with("ERR storage ")
    set_disk_fault(:ok)
    expect send("ann", "CONFIRM\n").starts_with("RECORD 2 ")
  })
}

test "whatever fails, a recipe is saved whole or not at all, and is kept if a record was sent" {
  with_server(() => {
    _ = send("ann", "{ambiguous_day}ANSWER 1 dmy\n")
    reply = simulate(() => send("ann", "CONFIRM\n"))

    recipe = send("bo", "RECIPE days\n")
    was_dropped = recipe.starts_with("ERR no-recipe ")
    expect recipe == recipe_of_days("dmy") or (was_dropped and not reply.contains("RECORD"))
  })
}

test "of two callers who confirm different answers at once, one is saved and the other is told" {
  with_server(() => {
    answers: List<Text> = ["dmy", "mdy"]
    for order in answers { _ = send(order, "{ambiguous_day}ANSWER 1 {order}\n") }
    replies = simulate(only: [], () => tasks.map(answers, order => send(order, "CONFIRM\n")))

    winner = replies.find_where(reply => reply.starts_with("RECORD ")) else panic("nobody won")
    expect replies[1 - winner].starts_with("ERR conflict ")
    expect send("cy", "RECIPE days\n") == recipe_of_days(answers[winner])
  })
}

test "a recipe that's deleted during an import doesn't come back, until its table is sent again" {
  with_server(() => {
    _ = send("ann", "{ambiguous_day}ANSWER 1 dmy\nCONFIRM\n")
    expect last_line(send("ann", ambiguous_day)).starts_with("OK ready")
    expect send("bo", "DELETE days\n") == "OK deleted days\n"

    expect send("ann", "CONFIRM\n")
      == "ERR conflict Somebody has changed this recipe. Send the table again.\n"
    expect send("bo", "RECIPES\n") == "OK 0 saved\n"
    expect last_line(send("ann", ambiguous_day)) == "ASK 1 dmy mdy text"
  })
}

test "a recipe that's deleted while another caller confirms it ends up deleted" {
  with_server(() => {
    _ = send("ann", "{ambiguous_day}ANSWER 1 dmy\nCONFIRM\n{ambiguous_day}ANSWER 1 mdy\n")
    (confirmed, deleted) = simulate(only: [], () => {
      tasks.all(() => send("ann", "CONFIRM\n"), () => send("bo", "DELETE days\n"))
    })

    expect confirmed.starts_with("RECORD 2 ") or confirmed.starts_with("ERR conflict ")
    expect deleted == "OK deleted days\n"
    expect send("cy", "RECIPES\n") == "OK 0 saved\n"
  })
}

test "a caller who confirms what another is still saving gets no record until it's on disk" {
  with_server(() => {
    for caller in ["ann", "bo"] { _ = send(caller, "{ambiguous_day}ANSWER 1 dmy\n") }
    set_disk_fault(:slow(2s))
    for caller in ["ann", "bo"] {
      expect write_bytes(caller, "CONFIRM\n", 200ms).bytes().is_empty()
    }

    expect send("bo", "").starts_with("RECORD 2 ")
    power_loss()
    set_disk_fault(:ok)
    start([])
    expect send("cy", "RECIPE days\n") == recipe_of_days("dmy")
  })
}

test "callers who confirm the same answers at once all succeed" {
  with_server(() => {
    replies = simulate(only: [], () => tasks.map_index(3, i => {
      send("caller-{i}", "{ambiguous_day}ANSWER 1 dmy\nCONFIRM\n")
    }))

    for reply in replies {
      expect last_line(reply) == "OK loaded 1, rejected 0, saved recipe days"
    }
  })
}

test "a line that isn't a command closes the connection, and the lines after it aren't run" {
  with_server(() => {
    reply = write_bytes("ann", "007,12.50\nRECIPES\n", 1s)
    expect reply.bytes().starts_with("ERR syntax ") and not reply.bytes().contains("OK")
    expect reply.is_closed()
  })
}

test "a silent caller is told why the connection closes" {
  with_server(() => {
    expect send("ann", "RECIPES\n") == "OK 0 saved\n"
    wait(31m, jumps: 5)
    expect send("ann", "").starts_with("ERR timeout ")
  })
}

test "a table that stalls for 2 minutes, or trickles in for 10, is timed out" {
  with_server(() => {
    expect write_bytes("ann", "IMPORT t\nid\n", 115s).bytes().is_empty()
    expect send("ann", "").starts_with("ERR timeout ")

    expect write_bytes("bo", "IMPORT t\nid\n", 90s).bytes().is_empty()
    for _ in 0..5 { expect write_bytes("bo", "1\n", 90s).bytes().is_empty() }
    expect write_bytes("bo", "1\n", 70s).bytes().starts_with("ERR timeout ")
  })
}

test "a malformed IMPORT closes the connection, so that its table isn't run as commands" {
  line = each("IMPORT", "IMPORT a b", "IMPORT a UNTIL", "IMPORT a TILL end", "IMPORT a/b")
  with_server(() => {
    reply = write_bytes("ann", "{line}\nRECIPES\n.\n", 1s)
    expect reply.bytes() == "ERR syntax Connect again, and try HELP.\n" and reply.is_closed()
  })
}

test "a recipe's name has 1 to 64 letters, digits, hyphens, underscores or dots" {
  with_server(() => {
    for verb in ["RECIPE", "DELETE"] {
      for name in ["a", "Q1-2026_v.2", "x".repeat(64)] {
        expect send("ann", "{verb} {name}\n").starts_with("ERR no-recipe ")
      }

      for name in ["", "a/b", "é", "x".repeat(65)] {
        expect send("ann", "{verb} {name}\n").starts_with("ERR usage ")
      }
    }
  })
}

test "a table that's over a limit is refused, whichever separator is tried" {
  with_server(() => {
    expect send("ann", "IMPORT t\n{"x".repeat(257)}\n.\n")
      == "ERR header A column's name is over 256 bytes.\n"
    expect send("ann", "IMPORT t\n{",;".repeat(999)}{"\nx".repeat(2_001)}\n.\n")
      == "ERR too-large The table has over 2,000,000 cells.\n"
  })
}

test "a separator that fits is offered even if it puts the table over a limit" {
  with_server(() => {
    word = "x".repeat(150)
    reply = send("ann", "IMPORT t\nid;{word}, {word}\n1;12,50\n.\n")
    expect reply.lines()[1..3] == [
      "CHOICE comma: 2 columns; rejects 0",
      "CHOICE semicolon: the table is over a limit, and can't be imported",
    ]
    expect send("ann", "ANSWER separator semicolon\n")
      == "ERR header A column's name is over 256 bytes.\n"
    expect send("ann", "CONFIRM\n").starts_with("ERR unanswered ")
  })
}

test "a shutdown doesn't wait for an idle caller" {
  with_server(() => {
    expect send("ann", "RECIPES\n") == "OK 0 saved\n"
    since = checkpoint()
    send_sigterm()
    expect since.exit_codes() == [0]
    expect send("ann", "").starts_with("ERR closing ")
  })
}

// The separators in this one record make it count as 2,000,000 cells, though it's cheap to reject.
// Seven such imports fit in the memory that's assumed where there's no limit, and eight don't.
fn large_import() -> Text { "IMPORT large\na\n{"\t".repeat(2_000_000)}\n.\n" }

fn fill_the_server() {
  for i in 0..7 {
    expect last_line(send("holder-{i}", large_import())).starts_with("OK ready")
  }
}

test "a large import that finds no room in 60 seconds gets ERR busy, and a small one doesn't wait" {
  with_server(() => {
    fill_the_server()
    expect write_bytes("ann", large_import() + "CONFIRM\n", 58s).bytes().is_empty()
    expect last_line(send("bo", ambiguous_day)) == "ASK 1 dmy mdy text"

    reply = write_bytes("ann", "", 3s)
    expect reply.bytes() == "ERR busy The server is full. Try again later.\n" and reply.is_closed()
    expect send("bo", "RECIPES\n") == "OK 0 saved\n"
  })
}

test "a large import that's waiting goes ahead when another ends, however that ends" {
  ending = each("CONFIRM\n", "QUIT\n", ambiguous_day, "")
  with_server(() => {
    fill_the_server()
    expect write_bytes("ann", large_import(), 30s).bytes().is_empty()
    if ending.is_empty() { close("holder-0") } else { _ = send("holder-0", ending) }
    expect last_line(send("ann", "")) == "OK ready: CONFIRM will load 0 and reject 1"
  })
}

// ## Thin evidence

test "one mistyped amount doesn't choose the mark for its column" {
  with_server(() => {
    reply = import_table("pay", "name;salary / Ann;52,000 / Bo;61,500 / Cy;48,25 / Di;75,000")
    expect last_line(reply) == "ASK 2 decimal_point decimal_comma text"
    expect reply.contains("as in 1,234.50; rejects 1\n")
    expect reply.contains("as in 1.234,50; rejects 0\n")
    expect reply.contains(`ROW 4 "Cy;48,25" decimal_point=rejected decimal_comma="48.25"`)
    expect send("ann", "CONFIRM\n").starts_with("ERR unanswered ")

    _ = send("ann", "ANSWER 2 decimal_point\n")
    expect confirmed_records() == [
      `RECORD 2 {"name":"Ann","salary":"52000"}`,
      `RECORD 3 {"name":"Bo","salary":"61500"}`,
      `REJECT 4 {"reason":"column 2 (salary) can't be read as decimal_point","text":"Cy;48,25"}`,
      `RECORD 5 {"name":"Di","salary":"75000"}`,
    ]

    expect last_line(import_table("pay", "name;salary / Ann;52,000")).starts_with("OK ready")
    expect confirmed_records() == [`RECORD 2 {"name":"Ann","salary":"52000"}`]
  })
}

const rents = "due;flat / 02/01/2026;a / 02/01/2026;b / 05/05/2026;c / 15/04/2026;d"

test "one date doesn't choose the order for two others, but a saved order isn't put to that count" {
  with_server(() => {
    reply = import_table("rent", rents)
    expect last_line(reply) == "ASK 1 dmy mdy text"
    expect reply.contains("day first; rejects 0\n") and reply.contains("month first; rejects 1\n")

    _ = send("ann", "ANSWER 1 dmy\n")
    expect confirmed_records() == [
      `RECORD 2 {"due":"2026-01-02","flat":"a"}`,
      `RECORD 3 {"due":"2026-01-02","flat":"b"}`,
      `RECORD 4 {"due":"2026-05-05","flat":"c"}`,
      `RECORD 5 {"due":"2026-04-15","flat":"d"}`,
    ]

    expect last_line(import_table("rent", rents)).starts_with("OK ready")
  })
}

test "an order is inferred if as many dates show it as could be two days" {
  with_server(() => {
    reply = import_table("tie", "{rents} / 15/04/2026;e")
    expect reply.contains(`COLUMN 1 "due" dmy (inferred`)
    expect last_line(reply).starts_with("OK ready")
  })
}

test "a saved order is questioned if a column that was empty shows the opposite one" {
  with_server(() => {
    confirm_table("ship", "ordered;shipped / 13/04/2026;")
    table = "ordered;shipped / 03/04/2026;04/25/2026"
    reply = import_table("ship", table)
    expect last_line(reply) == "ASK recipe keep forget"
    expect reply.lines()[1]
      == `CHANGE column "shipped" has "04/25/2026" on line 2, which doesn't fit the dmy that's saved for "ordered"`
    expect send("ann", "CONFIRM\n").starts_with("ERR unanswered ")

    expect last_line(send("ann", "ANSWER recipe forget\n")) == "ASK 1 dmy mdy text"
    _ = send("ann", "ANSWER recipe keep\n")
    expect confirmed_records() == [`RECORD 2 {"ordered":"2026-04-03","shipped":"2026-04-25"}`]
    expect last_line(import_table("ship", table)).starts_with("OK ready")
  })
}

test "a saved order isn't questioned for a neighbor if its own column shows it" {
  with_server(() => {
    confirm_table("own", "ordered;shipped / 13/04/2026;")
    reply = import_table("own", "ordered;shipped / 03/04/2026;04/25/2026 / 14/04/2026;")
    expect last_line(reply).starts_with("OK ready")
    expect confirmed_records() == [
      `RECORD 2 {"ordered":"2026-04-03","shipped":"2026-04-25"}`,
      `RECORD 3 {"ordered":"2026-04-14","shipped":null}`,
    ]
  })
}

test "a saved mark is questioned if a column of whole numbers shows the opposite one" {
  with_server(() => {
    confirm_table("fees", "net;tax / 12,50;3")
    expect send("ann", "RECIPE fees\n")
      .contains("\"net\" decimal_comma\nCOLUMN 2 \"tax\" integer\n")
    reply = import_table("fees", "net;tax / 1,250;237.50")
    expect last_line(reply) == "ASK recipe keep forget"
    expect reply.lines()[1].starts_with(`CHANGE column "tax" has "237.50" on line 2,`)
  })
}

test "a saved order is questioned if a neighbor outgrows its text and shows the opposite one" {
  with_server(() => {
    confirm_table("late", "ordered;shipped / 13/04/2026;pending")
    table = "ordered;shipped / 03/04/2026;04/25/2026"
    reply = import_table("late", table)
    expect last_line(reply) == "ASK recipe keep forget"
    expect reply.lines()[1].starts_with(`CHANGE column "shipped" has "04/25/2026" on line 2,`)

    expect last_line(import_table("late", "{table} / 05/06/2026;pending / 07/08/2026;pending"))
      == "OK ready: CONFIRM will load 3 and reject 0"
  })
}

test "text that nobody chose is questioned once it holds dates, even after a restart" {
  with_server(() => {
    confirm_table("bills", "id;paid / 1;pending")
    confirm_table("bills", "id;paid / 2;2026-04-03")
    restart()
    shown =
      "SEPARATOR semicolon\nCOLUMN 1 \"id\" integer\nCOLUMN 2 \"paid\" text\nOK recipe bills\n"
    expect send("ann", "RECIPE bills\n") == shown
    expect last_line(import_table("bills", "id;paid / 3;03/04/2026")) == "ASK 2 text dmy mdy"

    _ = send("ann", "ANSWER 2 text\nCONFIRM\n")
    expect send("ann", "RECIPE bills\n") == shown
    expect last_line(import_table("bills", "id;paid / 4;13/04/2026")).starts_with("OK ready")
    expect confirmed_records() == [`RECORD 2 {"id":"4","paid":"13/04/2026"}`]
  })
}

test "text that one caller chose isn't reopened by another who confirms at the same time" {
  with_server(() => {
    table = "IMPORT bills\nid;paid\n1;pending\n.\n"
    _ = send("bo", "{table}ANSWER 2 text\n")
    _ = send("cy", table)
    (chosen, inferred) = simulate(only: [], () => {
      tasks.all(() => send("bo", "CONFIRM\n"), () => send("cy", "CONFIRM\n"))
    })

    later = last_line(import_table("bills", "id;paid / 2;03/04/2026"))
    if chosen.starts_with("RECORD ") {
      expect inferred.starts_with("ERR conflict ") and later.starts_with("OK ready")
    } else {
      expect chosen.starts_with("ERR conflict ") and later == "ASK 2 text dmy mdy"
    }
  })
}

test "text that was inferred from a leading zero is never questioned" {
  with_server(() => {
    confirm_table("parts", "id;bin / 007;a")
    expect last_line(import_table("parts", "id;bin / 120;a / 130;b / A12;c"))
      .starts_with("OK ready")
    expect confirmed_records() == [
      `RECORD 2 {"id":"120","bin":"a"}`,
      `RECORD 3 {"id":"130","bin":"b"}`,
      `RECORD 4 {"id":"A12","bin":"c"}`,
    ]
  })
}

test "a column that's absent from one file loses the text that was chosen for it" {
  with_server(() => {
    _ = import_table("gone", "id;fee / 1;$5")
    _ = say("ANSWER 2 text")
    expect say("CONFIRM").starts_with("OK loaded 1")
    _ = import_table("gone", "id;note / 2;a")
    _ = say("ANSWER recipe keep")
    expect say("CONFIRM").starts_with("OK loaded 1")

    expect last_line(import_table("gone", "id;note;fee / 3;b;$5")) == "ASK recipe keep forget"
    expect say("ANSWER recipe keep").starts_with("OK ready")
    expect confirmed_records() == [`RECORD 2 {"id":"3","note":"b","fee":"5"}`]
  })
}

test "keep isn't remembered, so a neighbor questions the recipe until it's given an order" {
  with_server(() => {
    confirm_table("again", "sent;paid / 13/04/2026;2026-04-20")
    table = "sent;paid / 03/04/2026;04/25/2026"
    records: List<Text> = [`RECORD 2 {"sent":"2026-04-03","paid":"2026-04-25"}`]
    question = import_table("again", table)
    expect last_line(question) == "ASK recipe keep forget"
    _ = say("ANSWER recipe keep")
    expect confirmed_records() == records

    expect import_table("again", table) == question
    _ = say("ANSWER recipe keep")
    _ = say("ANSWER 2 mdy")
    expect confirmed_records() == records

    expect last_line(import_table("again", table)).starts_with("OK ready")
    expect confirmed_records() == records
  })
}

// ## Markers

// The candidate that a reply asks about, and the numbers of the columns that it names.
fn asked(reply: Str) -> Text {
  expect last_line(reply) == "ASK missing yes no"
  text = lines_with("QUESTION", reply)[0].split('"').list()[1]
  "{text} in {lines_with("FOUND", reply).map(line => copy line.words().list()[1]).join(" ")}"
}

test "each candidate is asked about once for a column, and the answers outlast a restart" {
  with_server(() => {
    reply =
      import_table("crm", "id;signed;mrr / 007;13/04/2026;n/a / 008;NULL;9,90 / 009;NULL;NULL")
    expect reply.lines()[4..] == [
      `QUESTION Does "NULL" mean that a value is missing?`,
      `FOUND 2 "signed": 2 cells, first on line 3`,
      `FOUND 3 "mrr": 1 cell, first on line 4`,
      "CHOICE yes: load these cells as null",
      "CHOICE no: read them like any other cell",
      `ROW 3 "008;NULL;9,90" yes=null no="NULL"`,
      `ROW 4 "009;NULL;NULL" yes=null no="NULL"`,
      "ASK missing yes no",
    ]
    expect say("CONFIRM").starts_with("ERR unanswered ")
    expect say("ANSWER 2 dmy").starts_with("ERR topic ")
    expect say("ANSWER missing maybe").starts_with("ERR usage ")
    expect send("ann", "STATUS\n") == reply

    expect asked(send("ann", "ANSWER missing yes\n")) == "n/a in 3"
    expect say("answer Missing YES").starts_with("OK ready")
    expect confirmed_records() == [
      `RECORD 2 {"id":"007","signed":"2026-04-13","mrr":null}`,
      `RECORD 3 {"id":"008","signed":null,"mrr":"9.90"}`,
      `RECORD 4 {"id":"009","signed":null,"mrr":null}`,
    ]
    expect send("ann", "RECIPE crm\n").lines()[1..] == [
      `COLUMN 1 "id" text`,
      `COLUMN 2 "signed" dmy`,
      `COLUMN 3 "mrr" decimal_comma`,
      `MISSING 2 yes "NULL"`,
      `MISSING 3 yes "NULL"`,
      `MISSING 3 yes "n/a"`,
      "OK recipe crm",
    ]

    restart()
    expect last_line(import_table("crm", "mrr;id;signed / n/a;010;03/04/2026"))
      .starts_with("OK ready")
    expect confirmed_records() == [`RECORD 2 {"mrr":null,"id":"010","signed":"2026-04-03"}`]
    expect send("ann", "RECIPE crm\n").lines()[1..] == [
      `COLUMN 1 "mrr" decimal_comma`,
      `COLUMN 2 "id" text`,
      `COLUMN 3 "signed" dmy`,
      `MISSING 1 yes "NULL"`,
      `MISSING 1 yes "n/a"`,
      `MISSING 3 yes "NULL"`,
      "OK recipe crm",
    ]
    expect asked(import_table("crm", "mrr;id;signed / NULL;NULL;NULL")) == "NULL in 2"
  })
}

test "NA can be Namibia in one column and no value in the next, until the recipe is forgotten" {
  with_server(() => {
    table = "country;sales / NA;NA / DE;12"
    records: List<Text> = [
      `RECORD 2 {"country":"NA","sales":null}`,
      `RECORD 3 {"country":"DE","sales":"12"}`,
    ]
    expect asked(import_table("geo", table)) == "NA in 1 2"
    expect asked(send("ann", "MISSING 1 no NA\n")) == "NA in 2"
    _ = say("ANSWER missing yes")
    expect confirmed_records() == records

    expect last_line(import_table("geo", table)).starts_with("OK ready")
    expect confirmed_records() == records
    _ = import_table("geo", table)
    expect asked(send("ann", "ANSWER recipe forget\n")) == "NA in 1 2"
  })
}

test "dates among markers are asked about, and are text again if the markers are overruled" {
  with_server(() => {
    expect asked(import_table("churn", "id;left / 1;NULL / 2;NULL / 3;03/05/2026")) == "NULL in 2"
    expect say("ANSWER missing yes") == "ASK 2 dmy mdy text"
    expect say("MISSING 2 no NULL").starts_with("OK ready")
    expect confirmed_records() == [
      `RECORD 2 {"id":"1","left":"NULL"}`,
      `RECORD 3 {"id":"2","left":"NULL"}`,
      `RECORD 4 {"id":"3","left":"03/05/2026"}`,
    ]
  })
}

test "an answer about a candidate can put the recipe in question, and outlasts forgetting it" {
  with_server(() => {
    confirm_table("post", "ordered;shipped / 13/04/2026;")
    expect asked(import_table("post", "ordered;shipped / 03/04/2026;04/25/2026 / -;")) == "- in 1"
    reply = send("ann", "ANSWER missing yes\n")
    expect last_line(reply) == "ASK recipe keep forget"
    expect reply.lines()[1].starts_with(`CHANGE column "shipped" `)
    expect say("ANSWER recipe forget") == "ASK 1 dmy mdy text"
  })
}

test "the separator and the recipe are asked about before any candidate" {
  with_server(() => {
    confirm_table("t", "a;b / x;y")
    expect last_line(import_table("t", "name;fee, EUR / NULL;1,50"))
      == "ASK separator comma semicolon"
    expect say("ANSWER missing yes").starts_with("ERR topic ")
    expect say("ANSWER separator semicolon") == "ASK recipe keep forget"
    expect say("ANSWER missing yes").starts_with("ERR topic ")
    expect asked(send("ann", "ANSWER recipe keep\n")) == "NULL in 1"
  })
}

test "a date or a number can be a marker, which is then no evidence for an order" {
  with_server(() => {
    reply = import_table("terms", "ends;fee / 31/12/9999;-999 / 03/04/2026;-9990")
    expect reply.contains(`COLUMN 1 "ends" dmy `) and last_line(reply).starts_with("OK ready")
    question = send("ann", "MISSING 1 yes 31/12/9999\n")
    expect question.starts_with("QUESTION ") and last_line(question) == "ASK 1 dmy mdy text"

    _ = say("ANSWER 1 mdy")
    expect send("ann", "MISSING all yes -999\n").lines()[1..] == [
      `COLUMN 1 "ends" mdy (your answer)`,
      `COLUMN 2 "fee" integer (inferred)`,
      `MISSING 1 yes "-999"`,
      `MISSING 1 yes "31/12/9999"`,
      `MISSING 2 yes "-999"`,
      "OK ready: CONFIRM will load 2 and reject 0",
    ]
    expect confirmed_records()
      == [`RECORD 2 {"ends":null,"fee":null}`, `RECORD 3 {"ends":"2026-03-04","fee":"-9990"}`]
  })
}

test "a marker matches whole cells exactly, and a command that's refused changes nothing" {
  with_server(() => {
    expect last_line(import_table("odd", "a;b / x;not set / NULL / y;Not set"))
      .starts_with("OK ready")
    expect say("ANSWER missing yes").starts_with("ERR topic ")
    expect say("MISSING 3 yes x").starts_with("ERR topic ")
    expect say("MISSING 2 yes").starts_with("ERR usage ")
    expect say("MISSING 2 yes {"x".repeat(65)}").starts_with("ERR usage ")
    expect say("MISSING 2 yes not set").starts_with("OK ready")
    for n in 1..=9 { expect say("MISSING 2 yes m{n}").starts_with("OK ready") }

    before = send("ann", "STATUS\n")
    expect say("MISSING all yes x").starts_with("ERR quota ")
    expect send("ann", "STATUS\n") == before
    expect confirmed_records() == [
      `RECORD 2 {"a":"x","b":null}`,
      `REJECT 3 {"reason":"it has 1 cell, and the header has 2","text":"NULL"}`,
      `RECORD 4 {"a":"y","b":"Not set"}`,
    ]
  })
}

test "MISSING takes the rest of its line as it's typed, and needs a column" {
  with_server(() => {
    expect send("ann", "HELP\n").contains("HELP MISSING ")
    expect say("MISSING 1 yes x").starts_with("ERR no-import ")
    _ = import_table("t", "name;fee, EUR / Ann;1,50")
    expect say("MISSING all yes x").starts_with("ERR topic ")

    _ = say("ANSWER separator semicolon")
    expect say("MISSING 0 yes x").starts_with("ERR topic ")
    for rest in ["", "1", "1 x", "1 maybe x", "-1 yes x", "name yes x", "1 yes {"é".repeat(33)}"] {
      expect say("MISSING {rest}").starts_with("ERR usage ")
    }

    _ = say("MISSING 1 yes {"é".repeat(32)}")
    expect lines_with("MISSING", send("ann", " missing  ALL\tYes  yes \t \"no\" \r\n")) == [
      `MISSING 1 yes "yes \t \"no\""`,
      "MISSING 1 yes \"{"é".repeat(32)}\"",
      `MISSING 2 yes "yes \t \"no\""`,
    ]
  })
}

test "a marker is matched unquoted and trimmed, is never the header, and shows in a rejected row" {
  with_server(() => {
    _ = import_table("t", `?;n / " ? ";1 / ??;2 / ?;x`)
    _ = send("ann", "ANSWER 1 text\nANSWER 2 integer\nMISSING 1 yes ?\n")
    expect confirmed_records() == [
      `RECORD 2 {"?":null,"n":"1"}`,
      `RECORD 3 {"?":"??","n":"2"}`,
      `REJECT 4 {"reason":"column 2 (n) can't be read as integer","text":"?;x"}`,
    ]
  })
}

test "in a table of one column, a marker loads as null and an empty line is rejected" {
  with_server(() => {
    expect last_line(import_table("lone", "fee\nNULL\n\n5")) == "ASK missing yes no"
    _ = say("ANSWER missing yes")
    expect confirmed_records() == [
      `RECORD 2 {"fee":null}`,
      `REJECT 3 {"reason":"the line is empty","text":""}`,
      `RECORD 4 {"fee":"5"}`,
    ]
  })
}

test "of two callers who confirm at once, one gets a conflict unless their decisions are the same" {
  (commands, are_same) = each(
    ("MISSING 1 no NA\nMISSING 1 yes ?\n", true),
    ("MISSING 1 yes ?\n", false),
    ("MISSING 1 yes ?\nMISSING 1 yes NA\n", false),
  )
  with_server(() => {
    table = "IMPORT t\na\nx\n.\n"
    _ = send("bo", "{table}MISSING 1 yes ?\nMISSING 1 no NA\n")
    _ = send("cy", "{table}{commands}")
    shown = ["bo", "cy"].map(caller => lines_with("MISSING", send(caller, "STATUS\n")))
    replies = simulate(only: [], () => tasks.map(["bo", "cy"], caller => send(caller, "CONFIRM\n")))

    winner = replies.find_where(reply => reply.starts_with("RECORD ")) else panic("nobody won")
    expect replies[1 - winner].starts_with(if are_same { "RECORD " } else { "ERR conflict " })
    expect lines_with("MISSING", send("ann", "RECIPE t\n")) == shown[winner]
  })
}

// ## Currency signs

// Confirms a table of two columns, and lists what's loaded for the second.
fn confirmed_amounts() -> Text {
  confirmed_records().map(record => copy record.cut_last(':').1 else "").join(" ").replace("}", "")
}

test "dollars load as plain numbers, and their recipe keeps the mark" {
  with_server(() => {
    reply = import_table(
      "us",
      "id;total / 007;$1,234.50 / 008;-$12.00 / 009;($0.99) / 010;$-3.10 / 011;7.25",
    )
    expect reply.contains(`COLUMN 2 "total" decimal_point (inferred`)
    expect last_line(reply).starts_with("OK ready")
    expect confirmed_amounts() == `"1234.50" "-12.00" "-0.99" "-3.10" "7.25"`

    expect last_line(import_table("us", "id;total / 012;$2,500")).starts_with("OK ready")
    expect confirmed_records() == [`RECORD 2 {"id":"012","total":"2500"}`]
  })
}

test "euros load as plain numbers, with any of the three spaces" {
  rows = ["1;1.234,50 €", "2;-9,90€", "3;€ 5,00", "4;(2,00 €)"].join("\n")
  table = "id;total / " + rows.replace(" ", each(" ", "\u{a0}", "\u{202f}"))
  with_server(() => {
    reply = import_table("eu", table)
    expect reply.contains(`COLUMN 2 "total" decimal_comma (inferred`)
    expect last_line(reply).starts_with("OK ready")
    expect confirmed_amounts() == `"1234.50" "-9.90" "5.00" "-2.00"`
  })
}

test "a pound sign doesn't choose the decimal point" {
  with_server(() => {
    expect last_line(import_table("uk", "id;fee / 1;£1,234 / 2;£52,000"))
      == "ASK 2 decimal_point decimal_comma text"
    _ = say("ANSWER 2 decimal_point")
    expect confirmed_amounts() == `"1234" "52000"`
  })
}

test "whole amounts aren't taken for identifiers, and aren't integers" {
  with_server(() => {
    table = "id;fee / 1;¥1200 / 2;¥80"
    reply = import_table("jp", table)
    expect reply.contains(`COLUMN 2 "fee" decimal (inferred)`)
    expect last_line(reply).starts_with("OK ready")
    expect confirmed_amounts() == `"1200" "80"`

    _ = import_table("jp", table)
    expect say("ANSWER 2 integer") == "OK ready: CONFIRM will load 0 and reject 2"
  })
}

test "cells that only resemble amounts are text, and are rejected as numbers" {
  with_server(() => {
    reply = import_table(
      "odd",
      "id;fee / 1;$5.00 / 2;$ / 3;$$5 / 4;$5$ / 5;(-$5) / 6;$007 / 7;(5.00) / 8;$5k / 9;US$5",
    )
    expect reply.contains(`COLUMN 2 "fee" text (inferred)`)
    expect last_line(reply).starts_with("OK ready")

    _ = say("ANSWER 2 decimal_point")
    records = confirmed_records()
    expect records.size == 9 and records[0] == `RECORD 2 {"id":"1","fee":"5.00"}`
    for line in 3..=10 { expect records[line - 2].starts_with("REJECT {line} ") }
  })
}

test "an amount outgrows text that nobody chose, and text that's chosen keeps its sign" {
  with_server(() => {
    confirm_table("plans", "id;price / 1;free")
    table = "id;price / 2;$9.99"
    expect last_line(import_table("plans", table)) == "ASK 2 text decimal_point"
    _ = say("ANSWER 2 text")
    expect confirmed_records() == [`RECORD 2 {"id":"2","price":"$9.99"}`]

    expect last_line(import_table("plans", table)).starts_with("OK ready")
    expect confirmed_records() == [`RECORD 2 {"id":"2","price":"$9.99"}`]
  })
}

test "a marker matches an amount as it's written" {
  with_server(() => {
    expect last_line(import_table("dues", "id;due / 1;$0.00 / 2;0.00 / 3;$4.50"))
      .starts_with("OK ready")
    _ = say("MISSING 2 yes $0.00")
    expect confirmed_amounts() == `null "0.00" "4.50"`
  })
}

test "HELP gives the spellings of an amount, and a question's choices don't" {
  with_server(() => {
    help = send("ann", "HELP\n")
    for spelling in ["$, €, £ or ¥", "9,90 €", "-$3.10", "$-3.10", "($3.10)"] {
      expect help.contains(spelling)
    }

    expect lines_with("CHOICE", import_table("t", "fee / 1.234")) == [
      "CHOICE decimal_point: a number with a decimal point, as in 1,234.50; rejects 0",
      "CHOICE decimal_comma: a number with a decimal comma, as in 1.234,50; rejects 0",
    ]
  })
}

// ## Several currencies

test "a column that mixes currencies is asked about, and so is a later one that adds another" {
  with_server(() => {
    table = "id;total / 1;$12.00 / 2;€12.00 / 3;¥12"
    expect last_line(import_table("mixed", table)) == "ASK 2 decimal_point text"
    _ = say("ANSWER 2 decimal_point")
    expect confirmed_amounts() == `"12.00" "12.00" "12"`

    expect last_line(import_table("mixed", "id;total / 4;€5.00")).starts_with("OK ready")
    expect confirmed_amounts() == `"5.00"`
    confirm_table("mixed", table)

    expect last_line(import_table("mixed", "id;total / 5;£5.00")) == "ASK 2 decimal_point text"
    _ = say("ANSWER 2 text")
    expect confirmed_amounts() == `"£5.00"`
  })
}

test "euros aren't read with the mark that dollars taught, even after a restart" {
  with_server(() => {
    confirm_table("turns", "id;total / 1;$1,234.50")
    confirm_table("turns", "id;total / 2;7.25")
    restart()
    expect last_line(import_table("turns", "id;total / 3;1.234 € / 4;52.000 €"))
      == "ASK 2 decimal_point decimal_comma text"
    _ = say("ANSWER 2 decimal_comma")
    expect confirmed_amounts() == `"1234" "52000"`

    expect last_line(import_table("turns", "id;total / 5;$1,234"))
      == "ASK 2 decimal_comma decimal_point text"
  })
}

test "a recipe with no signs takes one unasked but not two, and a marker's sign doesn't count" {
  with_server(() => {
    confirm_table("plain", "id;total / 1;7.25")
    expect last_line(import_table("plain", "id;total / 2;$12.00 / 3;€0 / 4;1.50"))
      == "ASK 2 decimal_point text"
    expect say("MISSING 2 yes €0").starts_with("OK ready")
    expect confirmed_amounts() == `"12.00" null "1.50"`

    expect last_line(import_table("plain", "id;total / 5;€3.00")) == "ASK 2 decimal_point text"
  })
}

test "of two callers who give a recipe its first sign at once, one is saved and the other is told" {
  with_server(() => {
    confirm_table("t", "fee / 7.25")
    signs: List<Text> = ["$", "€"]
    for i, sign in signs { _ = send("caller-{i}", "IMPORT t\nfee\n{sign}1.50\n.\n") }
    replies = simulate(only: [], () => tasks.map_index(2, i => send("caller-{i}", "CONFIRM\n")))

    winner = replies.find_where(reply => reply.starts_with("RECORD ")) else panic("nobody won")
    expect replies[1 - winner].starts_with("ERR conflict ")
    expect last_line(import_table("t", "fee / {signs[1 - winner]}1.50"))
      == "ASK 1 decimal_point text"
  })
}

test "keep brings back the signs that forget set aside, and confirming after forget replaces them" {
  with_server(() => {
    confirm_table("back", "id;fee / 1;$1.50")
    expect last_line(import_table("back", "id;fee / 2;€2.50")) == "ASK 2 decimal_point text"
    expect say("ANSWER recipe forget").starts_with("OK ready")
    expect say("ANSWER recipe keep") == "ASK 2 decimal_point text"
    expect say("ANSWER recipe forget").starts_with("OK ready")
    expect confirmed_records() == [`RECORD 2 {"id":"2","fee":"2.50"}`]

    expect last_line(import_table("back", "id;fee / 3;$3.50")) == "ASK 2 decimal_point text"
  })
}

test "a recipe learns the sign of a record that another column rejects" {
  with_server(() => {
    expect last_line(import_table("foot", "id;fee / 1;$1.50 / 2;$2.50 / Total;€4.00"))
      == "ASK 1 integer text"
    expect say("ANSWER 1 integer") == "ASK 2 decimal_point text"
    _ = say("ANSWER 2 decimal_point")
    expect confirmed_records() == [
      `RECORD 2 {"id":"1","fee":"1.50"}`,
      `RECORD 3 {"id":"2","fee":"2.50"}`,
      `REJECT 4 {"reason":"column 1 (id) can't be read as integer","text":"Total;€4.00"}`,
    ]

    confirm_table("foot", "id;fee / 3;€5.00")
    expect last_line(import_table("foot", "id;fee / 4;£5.00")) == "ASK 2 decimal_point text"
  })
}

test "a sign that a marker hid is asked about once it's uncovered, unless its column is answered" {
  with_server(() => {
    expect last_line(import_table("hid", "id;fee / 1;$1.50 / 2;€0")) == "ASK 2 decimal_point text"
    expect say("MISSING 2 yes €0").starts_with("OK ready")
    expect say("MISSING 2 no €0") == "ASK 2 decimal_point text"

    _ = import_table("hid", "id;fee / 1;$1.50 / 2;€0")
    _ = say("MISSING 2 yes €0")
    _ = say("ANSWER 2 decimal_point")
    expect say("MISSING 2 no €0").starts_with("OK ready")
    expect confirmed_amounts() == `"1.50" "0"`
  })
}

test "a column with a new sign still keeps its mark when the whole recipe is judged" {
  with_server(() => {
    confirm_table("pair", "net;tax / $1.50;2.50")
    reply = import_table("pair", "net;tax / €1.50;2,50")
    expect last_line(reply) == "ASK recipe keep forget"
    expect lines_with("CHANGE", reply)
      == [`CHANGE column "tax" was decimal_point, but "2,50" on line 2 is decimal_comma`]

    expect say("ANSWER recipe keep") == "ASK 1 decimal_point text"
    expect say("ANSWER 1 decimal_point") == "ASK 2 decimal_point decimal_comma text"
    _ = say("ANSWER 2 decimal_comma")
    expect confirmed_records() == [`RECORD 2 {"net":"1.50","tax":"2.50"}`]
  })
}

// ## A separator that nothing has shown

const fees = "fee, EUR / 12,50 / 9,90"

test "amounts aren't split by the separator of a file that loaded no record, even after a restart" {
  first = each("fee, EUR", "fee, EUR / 12 / 7")
  with_server(() => {
    confirm_table("fees", first)
    restart()
    expect last_line(import_table("fees", fees)) == "ASK separator comma tab"
    expect say("ANSWER separator tab") == "ASK recipe keep forget"
    _ = say("ANSWER recipe forget")
    expect confirmed_records() == [`RECORD 2 {"fee, EUR":"12.50"}`, `RECORD 3 {"fee, EUR":"9.90"}`]
  })
}

test "a separator that was chosen outlasts an empty export" {
  with_server(() => {
    _ = import_table("pairs", fees)
    _ = say("ANSWER separator comma")
    expect say("CONFIRM").starts_with("OK loaded 2")
    confirm_table("pairs", "fee, EUR")

    expect last_line(import_table("pairs", fees)).starts_with("OK ready")
    expect confirmed_records()
      == [`RECORD 2 {"fee":"12","EUR":"50"}`, `RECORD 3 {"fee":"9","EUR":"90"}`]
  })
}

test "a separator that was chosen outlasts a restart, and forgetting its recipe" {
  with_server(() => {
    _ = import_table("firm", "fee, EUR / 12,50")
    _ = say("ANSWER separator comma")
    expect say("CONFIRM").starts_with("OK loaded 1")
    restart()
    _ = import_table("firm", "fee, EUR")
    _ = say("ANSWER recipe forget")
    expect say("CONFIRM").starts_with("OK loaded 0")

    expect last_line(import_table("firm", "fee, EUR / 7,25")).starts_with("OK ready")
    expect confirmed_records() == [`RECORD 2 {"fee":"7","EUR":"25"}`]
  })
}

// ## Answers that stand

test "text that was chosen outlasts a question about the recipe, whichever way that's answered" {
  (choice, question, answer, day) = each(
    ("keep", "ASK 1 dmy mdy text", "ANSWER 1 mdy", "2026-04-03"),
    ("forget", "ASK 2 dmy mdy text", "ANSWER 2 mdy", "2026-03-04"),
  )
  with_server(() => {
    confirm_table("kept", "a;b;fee / 13/04/2026;13/04/2026;$1")
    _ = import_table("kept", "a;b;fee / 04/25/2026;03/04/2026;$5 / 04/26/2026;?;$7")
    _ = say("ANSWER 3 text")
    expect say("MISSING 2 yes ?") == "ASK recipe keep forget"
    expect say("ANSWER recipe {choice}") == question
    _ = say(answer)
    expect confirmed_records() == [
      "RECORD 2 \{\"a\":\"2026-04-25\",\"b\":\"{day}\",\"fee\":\"$5\"}",
      `RECORD 3 {"a":"2026-04-26","b":null,"fee":"$7"}`,
    ]
  })
}

// ## Spaces around quotes

test "a space before a quote doesn't make up a record from a line of its cell" {
  with_server(() => {
    reply = import_table("homes", `id,address / 1, "Flat 2 / 5, High St / London" / 2,x`)
    expect last_line(reply).starts_with("OK ready")
    expect confirmed_records() == [
      `RECORD 2 {"id":"1","address":"Flat 2\n5, High St\nLondon"}`,
      `RECORD 5 {"id":"2","address":"x"}`,
    ]
  })
}

test "spaces around quotes are dropped, even in the header, and other stray quotes are rejected" {
  with_server(() => {
    table = `"id" , "name" / 007, "Smith, J" / 008, 5" pipe / 009, "a" b / "010" ,Lee`
    expect last_line(import_table("names", table)).starts_with("OK ready")
    records = confirmed_records()
    expect records.size == 4
    expect records[0] == `RECORD 2 {"id":"007","name":"Smith, J"}`
    expect records[1].starts_with("REJECT 3 ") and records[1].ends_with(`"text":"008, 5\" pipe"}`)
    expect records[2].starts_with("REJECT 4 ") and records[2].ends_with(`"text":"009, \"a\" b"}`)
    expect records[3] == `RECORD 5 {"id":"010","name":"Lee"}`
  })
}

// ## Shared recipes, against a plain model

type Caller = ann | bo
type Order = dmy | mdy

type Action =
  | begin(Caller)
  | answer(Caller, Order)
  | confirm(Caller)
  | delete
  | hang_up(Caller)
  | crash

type Actions = List<Action> where it.size <= 16

// `seen` is the order that was saved when the table arrived.
data ModelImport { seen: Order?, order: Order? }

test "a recipe only changes when it's deleted, or confirmed by a caller who saw it" (
  first: Order?,
  actions: Actions,
) {
  with_server(() => {
    var saved = first, open = Map<Caller, ModelImport>()
    if first is some(order) {
      _ = send("cy", "{ambiguous_day}ANSWER 1 {order.name}\nCONFIRM\n")
    }

    for action in [Action.begin(:ann), :begin(:bo)] + actions {
      match action {
        :begin(caller) => {
          reply = last_line(send(caller.name, ambiguous_day))
          expect reply.starts_with(if saved is none { "ASK 1 " } else { "OK ready" })
          open[caller] = ModelImport { seen: saved, order: saved }
        }
        :answer(caller, order) => {
          _ = send(caller.name, "ANSWER 1 {order.name}\n")
          if edit open.get(caller) is some(begun) { begun.order = order }
        }
        :confirm(caller) => {
          reply = send(caller.name, "CONFIRM\n")
          match open.get(caller) {
            none => expect reply.starts_with("ERR no-import ")
            some(ModelImport { order: none, .. }) => expect reply.starts_with("ERR unanswered ")
            some(begun) if saved != begun.seen and saved != begun.order =>
              expect reply.starts_with("ERR conflict ")
            some(begun) => {
              day = if begun.order == :dmy { "2026-04-03" } else { "2026-03-04" }
              expect reply.starts_with("RECORD 2 \{\"day\":\"{day}\",")
              saved = begun.order
              open.swap_remove(caller)
            }
          }
        }
        :delete => {
          reply = send("cy", "DELETE days\n")
          expect reply.starts_with(if saved is none { "ERR no-recipe " } else { "OK deleted" })
          saved = none
        }
        :hang_up(caller) => {
          hang_up(caller.name)
          open.swap_remove(caller)
        }
        :crash => {
          power_loss()
          start([])
          for name in ["ann", "bo", "cy"] { hang_up(name) }
          open.clear()
        }
      }

      shown = send("cy", "RECIPE days\n")
      if saved is some(order) {
        expect shown == recipe_of_days(order.name)
      } else {
        expect shown.starts_with("ERR no-recipe ")
      }
    }
  })
}
