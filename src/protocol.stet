// Parses a line into a command. README.md lists the commands.
import ./recipes { RecipeName }

pub type Command = import_table(name: RecipeName, end_marker: Text) | status | list_recipes | quit

// Returns none if the line isn't a command.
pub fn parse(line: [u8]) -> Command? {
  words = (try line.utf8()).words().list()
  verb = (try words.first()).upper_ascii()
  match (verb[..], words[1..]) {
    ("IMPORT", [name]) => :import_table(try RecipeName.of(name), ".")
    ("IMPORT", [name, until, marker]) if until.equals_no_case_ascii("UNTIL") =>
      :import_table(try RecipeName.of(name), marker)
    ("STATUS", []) => :status
    ("RECIPES", []) => :list_recipes
    ("QUIT", []) => :quit
    else => none
  }
}
