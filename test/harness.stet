// Helpers that the scripts share.
import exec
import net
import streams

// Runs the built server with this limit on its memory and no recipes, until `work` is done.
pub fn with_server<E>(port: net.Port, memory: Str, work: fn() fails E) {
  program = Env.get("PROGRAM") else panic("PROGRAM isn't set")
  command = exec.any_program("env", [
    "STET_MEMORY={memory}",
    copy Str(program),
    "--listen",
    "127.0.0.1:{port}",
    "--data",
    "data-{Random.below(1 << 60)}",
  ])
  :started(server) = exec.start(command, exec.Start { output: :pipe, error: :inherit })
    else panic("the server didn't start")
  if Exec.stream(server, :output)?.next() is none { panic("the server didn't start") }

  work()
  if exec.stop(server, :term, 10s) is not :exited(0) { panic("the server didn't stop cleanly") }
}

// Sends a request, and returns the last line of its reply. `see` is given the lines before that.
pub fn ask(caller: net.Conn, request: Str, see: fn(Str)) -> Text {
  caller.add(request.bytes)
  var lines = streams.LineReader.new(128 << 20)
  while caller.next_line(edit lines) {
    line = lines.line().utf8_lossy()
    if line.cut(' ').0 is "OK" | "ASK" | "ERR" { return line }
    see(line)
  }

  panic("the server closed the connection")
}
