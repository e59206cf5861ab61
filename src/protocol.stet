// Parses a line into a command. README.md lists the commands.
import ./history { Answer, RecipeChoice }
import ./markers { MarkerText, Ruling, Scope }
import ./readings { Reading }
import ./recipes { RecipeName }
import ./sheets { Separator }

pub type Command =
  | import_table(name: RecipeName, end_marker: Text)
  | answer(Answer)
  | status
  | confirm
  | list_recipes
  | show_recipe(RecipeName)
  | delete_recipe(RecipeName)
  | help
  | quit

// After `syntax`, the next line may be part of a table, so the connection can't go on.
pub type BadLine = syntax | usage

pub fn parse(line: [u8]) -> Command fails BadLine {
  text = line.utf8() else fail BadLine.syntax
  words = text.words().list()
  verb = (words.first() else fail BadLine.syntax).upper_ascii()
  match (verb[..], words[1..]) {
    ("IMPORT", rest) => parse_import(rest) else fail BadLine.syntax
    ("ANSWER", [topic, choice]) => :answer(parse_answer(topic, choice) else fail BadLine.usage)
    ("MISSING", _) => :answer(parse_ruling(text) else fail BadLine.usage)
    ("STATUS", []) => :status
    ("CONFIRM", []) => :confirm
    ("RECIPES", []) => :list_recipes
    ("RECIPE", [name]) => :show_recipe(RecipeName.of(name) else fail BadLine.usage)
    ("DELETE", [name]) => :delete_recipe(RecipeName.of(name) else fail BadLine.usage)
    ("HELP", []) => :help
    ("QUIT", []) => :quit
    ("ANSWER" | "STATUS" | "CONFIRM" | "RECIPES" | "RECIPE" | "DELETE" | "HELP" | "QUIT", _) =>
      fail BadLine.usage
    else => fail BadLine.syntax
  }
}

fn parse_import(words: [Str]) -> Command? {
  match words {
    [name] => :import_table(try RecipeName.of(name), ".")
    [name, until, marker] if until.equals_no_case_ascii("UNTIL") =>
      :import_table(try RecipeName.of(name), marker)
    else => none
  }
}

fn parse_answer(topic: Str, choice: Str) -> Answer? {
  name = choice.lower_ascii()
  if topic.equals_no_case_ascii("separator") { return :separator(try Separator.from_name(name)) }
  if topic.equals_no_case_ascii("recipe") { return :recipe(try RecipeChoice.from_name(name)) }
  if topic.equals_no_case_ascii("missing") { return :missing(try parse_yes_or_no(choice)) }
  :column(try topic.parse_digits(10), try Reading.from_name(name))
}

// The marker is the rest of the line, so the spaces inside it are kept as they are.
fn parse_ruling(line: Str) -> Answer? {
  [verb, column, choice, _, ..] = line.words().list() else return none
  var rest = line.trim()
  for word in [verb, column, choice] { rest = rest[word.size..].trim() }

  scope: Scope = if column.equals_no_case_ascii("all") {
    :all
  } else {
    :columns([try column.parse_digits(10)])
  }

  :ruling(scope, Ruling { text: try MarkerText.of(rest), is_marker: try parse_yes_or_no(choice) })
}

fn parse_yes_or_no(word: Str) -> Bool? {
  match word.lower_ascii()[..] {
    "yes" => true
    "no" => false
    else => none
  }
}
