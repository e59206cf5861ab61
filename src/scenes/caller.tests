// What the scenes share. Most have one caller, and the helpers that name no connection use hers,
// ann.
import server/scenarios { close, power_loss, start, write_bytes }

// Sends text on the named connection, which stays open, and returns the reply.
pub fn send(connection: Str, text: Str) -> Text {
  write_bytes(connection, text, 10s).bytes().utf8_lossy()
}

// Sends one command, and returns the last line of its reply.
pub fn say(command: Str) -> Text { last_line(send("ann", "{command}\n")) }

// A slash with spaces around it separates the table's lines.
pub fn import_table(name: Str, table: Str) -> Text {
  send("ann", "IMPORT {name}\n{table.replace(" / ", "\n")}\n.\n")
}

pub fn confirm_table(name: Str, table: Str) {
  expect last_line(import_table(name, table)).starts_with("OK ready")
  expect last_line(send("ann", "CONFIRM\n")).starts_with("OK loaded")
}

pub fn confirmed_records() -> List<Text> {
  send("ann", "CONFIRM\n")
    .lines()
    .map(line => copy line)
    .filter(line => not line.starts_with("OK "))
}

pub fn last_line(reply: Str) -> Text { reply.lines().last() else "" }

pub fn lines_with(word: Str, reply: Str) -> List<Text> {
  reply.lines().map(line => copy line).filter(line => line.starts_with("{word} "))
}

// A scene can only close a connection that it has opened.
pub fn hang_up(connection: Str) {
  _ = write_bytes(connection, "", 10ms)
  close(connection)
}

pub fn restart() {
  power_loss()
  start([])
  hang_up("ann")
}

pub const ambiguous_day = "IMPORT days\nday,note\n03/04/2026,\n.\n"
