// The limits on time, size and memory, and shutting down.
import server/scenarios { checkpoint, close, send_sigterm, wait, write_bytes }
import ../main { with_server }
import ./caller { ambiguous_day, last_line, send }

with scenarios

test "a silent caller is told why the connection closes" {
  with_server(() => {
    expect send("ann", "RECIPES\n") == "OK 0 saved\n"
    wait(31m, jumps: 5)
    expect send("ann", "").starts_with("ERR timeout ")
  })
}

test "a table that stalls for 2 minutes, or trickles in for 10, is timed out" {
  with_server(() => {
    expect write_bytes("ann", "IMPORT t\nid\n", 115s).bytes().is_empty()
    expect send("ann", "").starts_with("ERR timeout ")

    expect write_bytes("bo", "IMPORT t\nid\n", 90s).bytes().is_empty()
    for _ in 0..5 { expect write_bytes("bo", "1\n", 90s).bytes().is_empty() }
    expect write_bytes("bo", "1\n", 70s).bytes().starts_with("ERR timeout ")
  })
}

test "a recipe's name has 1 to 64 letters, digits, hyphens, underscores or dots" {
  with_server(() => {
    for verb in ["RECIPE", "DELETE"] {
      for name in ["a", "Q1-2026_v.2", "x".repeat(64)] {
        expect send("ann", "{verb} {name}\n").starts_with("ERR no-recipe ")
      }

      for name in ["", "a/b", "é", "x".repeat(65)] {
        expect send("ann", "{verb} {name}\n").starts_with("ERR usage ")
      }
    }
  })
}

test "a table that's over a limit is refused, whichever separator is tried" {
  with_server(() => {
    expect send("ann", "IMPORT t\n{"x".repeat(257)}\n.\n")
      == "ERR header A column's name is over 256 bytes.\n"
    expect send("ann", "IMPORT t\n{",;".repeat(999)}{"\nx".repeat(2_001)}\n.\n")
      == "ERR too-large The table has over 2,000,000 cells.\n"
  })
}

test "a separator that fits is offered even if it puts the table over a limit" {
  with_server(() => {
    word = "x".repeat(150)
    reply = send("ann", "IMPORT t\nid;{word}, {word}\n1;12,50\n.\n")
    expect reply.lines()[1..3] == [
      "CHOICE comma: 2 columns; rejects 0",
      "CHOICE semicolon: the table is over a limit, and can't be imported",
    ]
    expect send("ann", "ANSWER separator semicolon\n")
      == "ERR header A column's name is over 256 bytes.\n"
    expect send("ann", "CONFIRM\n").starts_with("ERR unanswered ")
  })
}

test "a shutdown doesn't wait for an idle caller" {
  with_server(() => {
    expect send("ann", "RECIPES\n") == "OK 0 saved\n"
    since = checkpoint()
    send_sigterm()
    expect since.exit_codes() == [0]
    expect send("ann", "").starts_with("ERR closing ")
  })
}

// The separators in this one record make it count as 2,000,000 cells, though it's cheap to reject.
// Seven such imports fit in the memory that's assumed where there's no limit, and eight don't.
fn large_import() -> Text { "IMPORT large\na\n{"\t".repeat(2_000_000)}\n.\n" }

fn fill_the_server() {
  for i in 0..7 {
    expect last_line(send("holder-{i}", large_import())).starts_with("OK ready")
  }
}

test "a large import that finds no room in 60 seconds gets ERR busy, and a small one doesn't wait" {
  with_server(() => {
    fill_the_server()
    expect write_bytes("ann", large_import() + "CONFIRM\n", 58s).bytes().is_empty()
    expect last_line(send("bo", ambiguous_day)) == "ASK 1 dmy mdy text"

    reply = write_bytes("ann", "", 3s)
    expect reply.bytes() == "ERR busy The server is full. Try again later.\n" and reply.is_closed()
    expect send("bo", "RECIPES\n") == "OK 0 saved\n"
  })
}

test "a large import that's waiting goes ahead when another ends, however that ends" {
  ending = each("CONFIRM\n", "QUIT\n", ambiguous_day, "")
  with_server(() => {
    fill_the_server()
    expect write_bytes("ann", large_import(), 30s).bytes().is_empty()
    if ending.is_empty() { close("holder-0") } else { _ = send("holder-0", ending) }
    expect last_line(send("ann", "")) == "OK ready: CONFIRM will load 0 and reject 1"
  })
}
