// Follows the example in README.md, so that it goes on running as it's shown.
import server/scenarios
import ../main { with_server }
import ./caller { send }

with scenarios

const readme: [u8] = embed "../../README.md"

test "the example in README.md runs as it's shown" {
  (_, rest) = readme.utf8_lossy().cut_text("without that mark.")
  (example, _) = (rest else panic("the example has moved")).cut_text("## Commands")
  var sent = "", shown = ""
  for line in example.lines() {
    text = line.strip_prefix("    ") else continue
    if text.strip_prefix("> ") is some(typed) {
      sent.add("{typed}\n")
    } else {
      shown.add("{text}\n")
    }
  }

  expect sent.count("CONFIRM") == 3
  with_server(() => { expect send("ann", sent) == shown })
}
