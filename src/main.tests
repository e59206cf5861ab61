// These scenes run the real main on a simulated network, disk and clock, and test its protocol. The
// others are in scenes/, with a file for each topic.
import tasks
import server/scenarios {
  checkpoint, close, power_loss, send_sigterm, set_disk_fault, start, wait, write_bytes,
}
import ./scenes/caller {
  ambiguous_day, confirm_table, confirmed_records, hang_up, import_table, last_line, restart, say,
  send,
}

with scenarios

pub fn with_server(scenario: fn()) {
  scenarios.run(main, settings: ["--listen", "127.0.0.1:8090"], scenario)
}

test "a new server has no recipes" {
  with_server(() => {
    expect send("ann", "RECIPES\n\nrecipes\r\nQUIT\n") == "OK 0 saved\nOK 0 saved\nOK bye\n"
  })
}

const orders = "id;ordered;amount\n007;03/04/2026;1.234,50\n012;05/05/2026;9,90\n13;01/02/2026\n"

test "a table gets a reading for each column, and a question where one is in doubt" {
  with_server(() => {
    expected = """
      TABLE 3 records, separated by semicolon
      COLUMN 1 "id" text (inferred: "007" on line 2 can't be integer)
      COLUMN 2 "ordered" open (dmy or mdy or text)
      COLUMN 3 "amount" decimal_comma (inferred: "1.234,50" on line 2 can't be decimal_point)
      QUESTION How should column 2 "ordered" be read?
      CHOICE dmy: a date with the day first; rejects 0
      CHOICE mdy: a date with the month first; rejects 0
      CHOICE text: text, kept as it's written; rejects 0
      ROW 2 "007;03/04/2026;1.234,50" dmy="2026-04-03" mdy="2026-03-04" text="03/04/2026"
      ASK 2 dmy mdy text

      """
    expect send("ann", "IMPORT orders\n{orders}.\n") == expected
    expect send("ann", "STATUS\n") == expected
    expect send("bo", "IMPORT orders\n{orders}.\n".replace("\n", "\r\n")) == expected
  })
}

test "questions come one at a time, and can be answered in any order or overruled" {
  with_server(() => {
    table = "a;b;c\n1/2/2026;1,234;1200\n"
    expect last_line(send("ann", "IMPORT t\n{table}.\n")) == "ASK 1 dmy mdy text"
    expect send("ann", "ANSWER 3 text\n").starts_with(`QUESTION How should column 1 "a"`)
    expect last_line(send("ann", "answer 1 MDY\n")) == "ASK 2 decimal_point decimal_comma text"
    reply = send("ann", "ANSWER 2 decimal_comma\n")
    expect reply.lines()[1..4] == [
      `COLUMN 1 "a" mdy (your answer)`,
      `COLUMN 2 "b" decimal_comma (your answer)`,
      `COLUMN 3 "c" text (your answer)`,
    ]
    expect last_line(reply).starts_with("OK ready")
  })
}

test "nothing is loaded until every question is answered, and then every record is accounted for" {
  with_server(() => {
    _ = send("ann", "IMPORT orders\n{orders}\n\"0\n14\";;-,5\n15;31/02/2026;1\n.\n")
    expect send("ann", "CONFIRM\n").starts_with("ERR unanswered ")
    expect last_line(send("ann", "ANSWER 2 dmy\n")) == "OK ready: CONFIRM will load 3 and reject 3"

    reply = send("ann", "CONFIRM\n")
    expect reply.lines().first_items(6) == [
      `RECORD 2 {"id":"007","ordered":"2026-04-03","amount":"1234.50"}`,
      `RECORD 3 {"id":"012","ordered":"2026-05-05","amount":"9.90"}`,
      `REJECT 4 {"reason":"it has 2 cells, and the header has 3","text":"13;01/02/2026"}`,
      `REJECT 5 {"reason":"the line is empty","text":""}`,
      `RECORD 6 {"id":"0\n14","ordered":null,"amount":"-0.5"}`,
      `REJECT 8 {"reason":"column 2 (ordered) can't be read as dmy","text":"15;31/02/2026;1"}`,
    ]
    expect last_line(reply).starts_with("OK loaded 3, rejected 3")
    expect send("ann", "CONFIRM\n").starts_with("ERR no-import ")
  })
}

test "a table that's cut off by a lone dot can't be confirmed by a caller that doesn't wait" {
  with_server(() => {
    reply = write_bytes("ann", "IMPORT marks\nmark\n1\n.\n2\n.\nCONFIRM\n", 10s)
    expect reply.is_closed() and not reply.bytes().contains("RECORD ")
  })
}

test "the separator is asked about before any column" {
  with_server(() => {
    expect last_line(send("ann", "IMPORT t\nname;fee, EUR\nAnn;1,50\n.\n"))
      == "ASK separator comma semicolon"
    expect send("ann", "ANSWER 1 text\n").starts_with("ERR topic ")
    expect send("ann", "ANSWER separator semicolon\n").contains(`COLUMN 2 "fee, EUR" decimal_comma`)
  })
}

test "a bad answer changes nothing, and the dialogue goes on" {
  with_server(() => {
    before = send("ann", "IMPORT t\n\"a\",b\n1/2/2026,x\n.\n")
    for (answer, error) in [
      ("ANSWER 0 dmy", "topic"),
      ("ANSWER 3 dmy", "topic"),
      ("ANSWER 99999999999999999999 dmy", "usage"),
      ("ANSWER 1 ymd", "usage"),
      ("ANSWER 1", "usage"),
      ("ANSWER separator colon", "usage"),
      ("ANSWER separator tab", "header"),
    ] {
      expect send("ann", "{answer}\n").starts_with("ERR {error} ")
    }

    expect last_line(send("ann", "HELP\n")) == "OK help"
    expect send("ann", "STATUS\n") == before
    expect send("bo", "ANSWER 1 dmy\n").starts_with("ERR no-import ")
  })
}

test "a table that has a lone dot in it can end with another marker" {
  with_server(() => {
    expect send("ann", "IMPORT marks UNTIL end\nmark\n.\nQUIT\nend\n")
      .starts_with("TABLE 2 records")
  })
}

test "a table that's refused leaves no import open" {
  with_server(() => {
    expect send("ann", "IMPORT orders\n{orders}.\n").starts_with("TABLE ")
    expect send("ann", "IMPORT orders\n.\n") == "ERR header The table is empty.\n"
    expect send("ann", "STATUS\n").starts_with("ERR no-import ")
  })
}

fn recipe_of_days(order: Str) -> Text {
  "SEPARATOR comma\nCOLUMN 1 \"day\" {order}\nCOLUMN 2 \"note\" unknown\nOK recipe days\n"
}

test "a confirmed recipe survives a power failure, until it's deleted" {
  with_server(() => {
    _ = send("ann", "{ambiguous_day}ANSWER 1 mdy\n")
    expect send("bo", "RECIPE days\n").starts_with("ERR no-recipe ")
    expect last_line(send("ann", "CONFIRM\n")) == "OK loaded 1, rejected 0, saved recipe days"

    power_loss()
    start([])
    expect send("cy", "RECIPES\n") == "NAME days\nOK 1 saved\n"
    expect send("cy", "RECIPE days\n") == recipe_of_days("mdy")
    expect send("cy", "{ambiguous_day}CONFIRM\n")
      .contains(`RECORD 2 {"day":"2026-03-04","note":null}`)
    expect send("cy", "DELETE days\n") == "OK deleted days\n"
    expect send("cy", "DELETE days\n").starts_with("ERR no-recipe ")
  })
}

test "a recipe that's questioned only changes once the new answers are confirmed" {
  with_server(() => {
    _ = send("ann", "{ambiguous_day}ANSWER 1 mdy\nCONFIRM\n")
    expect last_line(send("ann", "IMPORT days\nday;note\n13/04/2026;\n.\n"))
      == "ASK recipe keep forget"
    expect send("ann", "CONFIRM\n").starts_with("ERR unanswered ")
    expect last_line(send("ann", "ANSWER recipe forget\n")).starts_with("OK ready")
    expect send("bo", "RECIPE days\n") == recipe_of_days("mdy")

    expect send("ann", "CONFIRM\n").starts_with("RECORD 2 ")
    expect send("bo", "RECIPE days\n") == recipe_of_days("dmy").replace("comma", "semicolon")
  })
}

test "if the recipe can't be saved, no record is sent, and CONFIRM can be tried again" {
  with_server(() => {
    _ = send("ann", "{ambiguous_day}ANSWER 1 dmy\n")
    set_disk_fault(:full)
    expect send("ann", "CONFIRM\n").starts_with("ERR storage ")
    set_disk_fault(:ok)
    expect send("ann", "CONFIRM\n").starts_with("RECORD 2 ")
  })
}

test "whatever fails, a recipe is saved whole or not at all, and is kept if a record was sent" {
  with_server(() => {
    _ = send("ann", "{ambiguous_day}ANSWER 1 dmy\n")
    reply = simulate(() => send("ann", "CONFIRM\n"))

    recipe = send("bo", "RECIPE days\n")
    was_dropped = recipe.starts_with("ERR no-recipe ")
    expect recipe == recipe_of_days("dmy") or (was_dropped and not reply.contains("RECORD"))
  })
}

test "of two callers who confirm different answers at once, one is saved and the other is told" {
  with_server(() => {
    answers: List<Text> = ["dmy", "mdy"]
    for order in answers { _ = send(order, "{ambiguous_day}ANSWER 1 {order}\n") }
    replies = simulate(only: [], () => tasks.map(answers, order => send(order, "CONFIRM\n")))

    winner = replies.find_where(reply => reply.starts_with("RECORD ")) else panic("nobody won")
    expect replies[1 - winner].starts_with("ERR conflict ")
    expect send("cy", "RECIPE days\n") == recipe_of_days(answers[winner])
  })
}

test "a recipe that's deleted during an import doesn't come back, until its table is sent again" {
  with_server(() => {
    _ = send("ann", "{ambiguous_day}ANSWER 1 dmy\nCONFIRM\n")
    expect last_line(send("ann", ambiguous_day)).starts_with("OK ready")
    expect send("bo", "DELETE days\n") == "OK deleted days\n"

    expect send("ann", "CONFIRM\n")
      == "ERR conflict Somebody has changed this recipe. Send the table again.\n"
    expect send("bo", "RECIPES\n") == "OK 0 saved\n"
    expect last_line(send("ann", ambiguous_day)) == "ASK 1 dmy mdy text"
  })
}

test "a recipe that's deleted while another caller confirms it ends up deleted" {
  with_server(() => {
    _ = send("ann", "{ambiguous_day}ANSWER 1 dmy\nCONFIRM\n{ambiguous_day}ANSWER 1 mdy\n")
    (confirmed, deleted) = simulate(only: [], () => {
      tasks.all(() => send("ann", "CONFIRM\n"), () => send("bo", "DELETE days\n"))
    })

    expect confirmed.starts_with("RECORD 2 ") or confirmed.starts_with("ERR conflict ")
    expect deleted == "OK deleted days\n"
    expect send("cy", "RECIPES\n") == "OK 0 saved\n"
  })
}

test "a caller who confirms what another is still saving gets no record until it's on disk" {
  with_server(() => {
    for caller in ["ann", "bo"] { _ = send(caller, "{ambiguous_day}ANSWER 1 dmy\n") }
    set_disk_fault(:slow(2s))
    for caller in ["ann", "bo"] {
      expect write_bytes(caller, "CONFIRM\n", 200ms).bytes().is_empty()
    }

    expect send("bo", "").starts_with("RECORD 2 ")
    power_loss()
    set_disk_fault(:ok)
    start([])
    expect send("cy", "RECIPE days\n") == recipe_of_days("dmy")
  })
}

test "callers who confirm the same answers at once all succeed" {
  with_server(() => {
    replies = simulate(only: [], () => tasks.map_index(3, i => {
      send("caller-{i}", "{ambiguous_day}ANSWER 1 dmy\nCONFIRM\n")
    }))

    for reply in replies {
      expect last_line(reply) == "OK loaded 1, rejected 0, saved recipe days"
    }
  })
}

test "a line that isn't a command closes the connection, and the lines after it aren't run" {
  with_server(() => {
    reply = write_bytes("ann", "007,12.50\nRECIPES\n", 1s)
    expect reply.bytes().starts_with("ERR syntax ") and not reply.bytes().contains("OK")
    expect reply.is_closed()
  })
}

test "a silent caller is told why the connection closes" {
  with_server(() => {
    expect send("ann", "RECIPES\n") == "OK 0 saved\n"
    wait(31m, jumps: 5)
    expect send("ann", "").starts_with("ERR timeout ")
  })
}

test "a table that stalls for 2 minutes, or trickles in for 10, is timed out" {
  with_server(() => {
    expect write_bytes("ann", "IMPORT t\nid\n", 115s).bytes().is_empty()
    expect send("ann", "").starts_with("ERR timeout ")

    expect write_bytes("bo", "IMPORT t\nid\n", 90s).bytes().is_empty()
    for _ in 0..5 { expect write_bytes("bo", "1\n", 90s).bytes().is_empty() }
    expect write_bytes("bo", "1\n", 70s).bytes().starts_with("ERR timeout ")
  })
}

test "a malformed IMPORT closes the connection, so that its table isn't run as commands" {
  line = each("IMPORT", "IMPORT a b", "IMPORT a UNTIL", "IMPORT a TILL end", "IMPORT a/b")
  with_server(() => {
    reply = write_bytes("ann", "{line}\nRECIPES\n.\n", 1s)
    expect reply.bytes() == "ERR syntax Connect again, and try HELP.\n" and reply.is_closed()
  })
}

test "a recipe's name has 1 to 64 letters, digits, hyphens, underscores or dots" {
  with_server(() => {
    for verb in ["RECIPE", "DELETE"] {
      for name in ["a", "Q1-2026_v.2", "x".repeat(64)] {
        expect send("ann", "{verb} {name}\n").starts_with("ERR no-recipe ")
      }

      for name in ["", "a/b", "é", "x".repeat(65)] {
        expect send("ann", "{verb} {name}\n").starts_with("ERR usage ")
      }
    }
  })
}

test "a table that's over a limit is refused, whichever separator is tried" {
  with_server(() => {
    expect send("ann", "IMPORT t\n{"x".repeat(257)}\n.\n")
      == "ERR header A column's name is over 256 bytes.\n"
    expect send("ann", "IMPORT t\n{",;".repeat(999)}{"\nx".repeat(2_001)}\n.\n")
      == "ERR too-large The table has over 2,000,000 cells.\n"
  })
}

test "a separator that fits is offered even if it puts the table over a limit" {
  with_server(() => {
    word = "x".repeat(150)
    reply = send("ann", "IMPORT t\nid;{word}, {word}\n1;12,50\n.\n")
    expect reply.lines()[1..3] == [
      "CHOICE comma: 2 columns; rejects 0",
      "CHOICE semicolon: the table is over a limit, and can't be imported",
    ]
    expect send("ann", "ANSWER separator semicolon\n")
      == "ERR header A column's name is over 256 bytes.\n"
    expect send("ann", "CONFIRM\n").starts_with("ERR unanswered ")
  })
}

test "a shutdown doesn't wait for an idle caller" {
  with_server(() => {
    expect send("ann", "RECIPES\n") == "OK 0 saved\n"
    since = checkpoint()
    send_sigterm()
    expect since.exit_codes() == [0]
    expect send("ann", "").starts_with("ERR closing ")
  })
}

// The separators in this one record make it count as 2,000,000 cells, though it's cheap to reject.
// Seven such imports fit in the memory that's assumed where there's no limit, and eight don't.
fn large_import() -> Text { "IMPORT large\na\n{"\t".repeat(2_000_000)}\n.\n" }

fn fill_the_server() {
  for i in 0..7 {
    expect last_line(send("holder-{i}", large_import())).starts_with("OK ready")
  }
}

test "a large import that finds no room in 60 seconds gets ERR busy, and a small one doesn't wait" {
  with_server(() => {
    fill_the_server()
    expect write_bytes("ann", large_import() + "CONFIRM\n", 58s).bytes().is_empty()
    expect last_line(send("bo", ambiguous_day)) == "ASK 1 dmy mdy text"

    reply = write_bytes("ann", "", 3s)
    expect reply.bytes() == "ERR busy The server is full. Try again later.\n" and reply.is_closed()
    expect send("bo", "RECIPES\n") == "OK 0 saved\n"
  })
}

test "a large import that's waiting goes ahead when another ends, however that ends" {
  ending = each("CONFIRM\n", "QUIT\n", ambiguous_day, "")
  with_server(() => {
    fill_the_server()
    expect write_bytes("ann", large_import(), 30s).bytes().is_empty()
    if ending.is_empty() { close("holder-0") } else { _ = send("holder-0", ending) }
    expect last_line(send("ann", "")) == "OK ready: CONFIRM will load 0 and reject 1"
  })
}

const fees = "fee, EUR / 12,50 / 9,90"

test "amounts aren't split by the separator of a file that loaded no record, even after a restart" {
  first = each("fee, EUR", "fee, EUR / 12 / 7")
  with_server(() => {
    confirm_table("fees", first)
    restart()
    expect last_line(import_table("fees", fees)) == "ASK separator comma tab"
    expect say("ANSWER separator tab") == "ASK recipe keep forget"
    _ = say("ANSWER recipe forget")
    expect confirmed_records() == [`RECORD 2 {"fee, EUR":"12.50"}`, `RECORD 3 {"fee, EUR":"9.90"}`]
  })
}

test "a separator that was chosen outlasts an empty export" {
  with_server(() => {
    _ = import_table("pairs", fees)
    _ = say("ANSWER separator comma")
    expect say("CONFIRM").starts_with("OK loaded 2")
    confirm_table("pairs", "fee, EUR")

    expect last_line(import_table("pairs", fees)).starts_with("OK ready")
    expect confirmed_records()
      == [`RECORD 2 {"fee":"12","EUR":"50"}`, `RECORD 3 {"fee":"9","EUR":"90"}`]
  })
}

test "a separator that was chosen outlasts a restart, and forgetting its recipe" {
  with_server(() => {
    _ = import_table("firm", "fee, EUR / 12,50")
    _ = say("ANSWER separator comma")
    expect say("CONFIRM").starts_with("OK loaded 1")
    restart()
    _ = import_table("firm", "fee, EUR")
    _ = say("ANSWER recipe forget")
    expect say("CONFIRM").starts_with("OK loaded 0")

    expect last_line(import_table("firm", "fee, EUR / 7,25")).starts_with("OK ready")
    expect confirmed_records() == [`RECORD 2 {"fee":"7","EUR":"25"}`]
  })
}

test "a space before a quote doesn't make up a record from a line of its cell" {
  with_server(() => {
    reply = import_table("homes", `id,address / 1, "Flat 2 / 5, High St / London" / 2,x`)
    expect last_line(reply).starts_with("OK ready")
    expect confirmed_records() == [
      `RECORD 2 {"id":"1","address":"Flat 2\n5, High St\nLondon"}`,
      `RECORD 5 {"id":"2","address":"x"}`,
    ]
  })
}

test "spaces around quotes are dropped, even in the header, and other stray quotes are rejected" {
  with_server(() => {
    table = `"id" , "name" / 007, "Smith, J" / 008, 5" pipe / 009, "a" b / "010" ,Lee`
    expect last_line(import_table("names", table)).starts_with("OK ready")
    records = confirmed_records()
    expect records.size == 4
    expect records[0] == `RECORD 2 {"id":"007","name":"Smith, J"}`
    expect records[1].starts_with("REJECT 3 ") and records[1].ends_with(`"text":"008, 5\" pipe"}`)
    expect records[2].starts_with("REJECT 4 ") and records[2].ends_with(`"text":"009, \"a\" b"}`)
    expect records[3] == `RECORD 5 {"id":"010","name":"Lee"}`
  })
}

type Caller = ann | bo

type Order = dmy | mdy

type Action =
  | begin(Caller)
  | answer(Caller, Order)
  | confirm(Caller)
  | delete
  | hang_up(Caller)
  | crash

type Actions = List<Action> where it.size <= 16

// `seen` is the order that was saved when the table arrived.
data ModelImport { seen: Order?, order: Order? }

test "a recipe only changes when it's deleted, or confirmed by a caller who saw it" (
  first: Order?,
  actions: Actions,
) {
  with_server(() => {
    var saved = first, open = Map<Caller, ModelImport>()
    if first is some(order) {
      _ = send("cy", "{ambiguous_day}ANSWER 1 {order.name}\nCONFIRM\n")
    }

    for action in [Action.begin(:ann), :begin(:bo)] + actions {
      match action {
        :begin(caller) => {
          reply = last_line(send(caller.name, ambiguous_day))
          expect reply.starts_with(if saved is none { "ASK 1 " } else { "OK ready" })
          open[caller] = ModelImport { seen: saved, order: saved }
        }
        :answer(caller, order) => {
          _ = send(caller.name, "ANSWER 1 {order.name}\n")
          if edit open.get(caller) is some(begun) { begun.order = order }
        }
        :confirm(caller) => {
          reply = send(caller.name, "CONFIRM\n")
          match open.get(caller) {
            none => expect reply.starts_with("ERR no-import ")
            some(ModelImport { order: none, .. }) => expect reply.starts_with("ERR unanswered ")
            some(begun) if saved != begun.seen and saved != begun.order =>
              expect reply.starts_with("ERR conflict ")
            some(begun) => {
              day = if begun.order == :dmy { "2026-04-03" } else { "2026-03-04" }
              expect reply.starts_with("RECORD 2 \{\"day\":\"{day}\",")
              saved = begun.order
              open.swap_remove(caller)
            }
          }
        }
        :delete => {
          reply = send("cy", "DELETE days\n")
          expect reply.starts_with(if saved is none { "ERR no-recipe " } else { "OK deleted" })
          saved = none
        }
        :hang_up(caller) => {
          hang_up(caller.name)
          open.swap_remove(caller)
        }
        :crash => {
          power_loss()
          start([])
          for name in ["ann", "bo", "cy"] { hang_up(name) }
          open.clear()
        }
      }

      shown = send("cy", "RECIPE days\n")
      if saved is some(order) {
        expect shown == recipe_of_days(order.name)
      } else {
        expect shown.starts_with("ERR no-recipe ")
      }
    }
  })
}
