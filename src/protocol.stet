// Parses a line into a command. README.md lists the commands.

pub type Command = list_recipes | quit

// Returns none if the line isn't a command.
pub fn parse(line: [u8]) -> Command? {
  words = (try line.utf8()).words().list()
  verb = (try words.first()).upper_ascii()
  match (verb[..], words[1..]) {
    ("RECIPES", []) => :list_recipes
    ("QUIT", []) => :quit
    else => none
  }
}
