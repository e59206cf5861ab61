// These tests run the real main on a simulated network, disk and clock.
import server/scenarios { checkpoint, send_sigterm, wait, write_bytes }

with scenarios

fn with_server(scenario: fn()) {
  scenarios.run(main, settings: ["--listen", "127.0.0.1:8090"], scenario)
}

// Sends text on the named connection, which stays open, and returns the reply.
fn send(connection: Str, text: Str) -> Text {
  write_bytes(connection, text, 10s).bytes().utf8_lossy()
}

test "a new server has no recipes" {
  with_server(() => {
    expect send("ann", "RECIPES\n\nrecipes\r\nQUIT\n") == "OK 0 saved\nOK 0 saved\nOK bye\n"
  })
}

test "a line that isn't a command closes the connection, and the lines after it aren't run" {
  with_server(() => {
    reply = write_bytes("ann", "007,12.50\nRECIPES\n", 1s)
    expect reply.bytes().starts_with("ERR syntax ") and not reply.bytes().contains("OK")
    expect reply.is_closed()
  })
}

test "a silent caller is told why the connection closes" {
  with_server(() => {
    expect send("ann", "RECIPES\n") == "OK 0 saved\n"
    wait(31m, jumps: 5)
    expect send("ann", "").starts_with("ERR timeout ")
  })
}

test "a shutdown doesn't wait for an idle caller" {
  with_server(() => {
    expect send("ann", "RECIPES\n") == "OK 0 saved\n"
    since = checkpoint()
    send_sigterm()
    expect since.exit_codes() == [0]
    expect send("ann", "").starts_with("ERR closing ")
  })
}
