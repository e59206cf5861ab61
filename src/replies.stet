// Words the replies. Each ends with one line that starts with OK, ASK or ERR. Whatever came from a
// table is written as a JSON string, so it can't pass for a line of the protocol.
import json { quote }
import ./candidates
import ./columns { Basis, Decision, Example }
import ./dialogue { Dialogue }
import ./drift { Change }
import ./history { Answer }
import ./loading { Entry }
import ./markers { Ruling }
import ./plans { Plan }
import ./protocol
import ./readings { Reading }
import ./recipes { Recipe, RecipeName }
import ./separators
import ./sheets { Flaw, Line, Sheet, TableError }
import ./state

// A question shows this much of a row or a value. Records are never cut.
const preview_bytes = 120

// Describes the table and its columns, and then asks the next question.
pub fn status(dialogue: Dialogue) -> Text {
  match dialogue.stage {
    :choosing_separator(question) => separator_question(question, dialogue.lines.value)
    :doubting_recipe(_, changes) => recipe_question(changes)
    :asking_missing(sheet, decisions, _) | :reading_columns(sheet, decisions) => overview(
      sheet.value,
      decisions,
      dialogue.history.rulings(),
    ) + (next_question(dialogue) else ready(dialogue))
  }
}

// Asks the next question. The columns are only listed again after an answer about the separator or
// the recipe, or once they're all decided.
pub fn after_answer(answer: Answer, dialogue: Dialogue) -> Text {
  if answer is :separator(_) | :recipe(_) { return status(dialogue) }
  next_question(dialogue) else status(dialogue)
}

fn overview(sheet: Sheet, decisions: [Decision], rulings: [List<Ruling>]) -> Text {
  var out = "TABLE {sheet.records.size.with_noun("record", "records")}, "
    + "separated by {sheet.separator.name}\n"
  for index, decision in decisions {
    out.add("COLUMN {index + 1} {quote(sheet.names[index])} ")
    match decision {
      :decided(reading, basis) => out.add("{reading.name} ({explain(basis)})\n")
      :waived(_) => out.add("text (its readings only differ on records that are rejected)\n")
      :asking(question) => {
        out.add("open ({question.choices.map(choice => choice.reading.name).join(" or ")})\n")
      }
    }
  }

  out + ruling_lines(rulings)
}

fn ruling_lines(columns: [List<Ruling>]) -> Text {
  var out = ""
  for index, rulings in columns {
    for ruling in rulings {
      out.add(
        "MISSING {index + 1} {if ruling.is_marker { "yes" } else { "no" }} {quote(ruling.text)}\n"
      )
    }
  }

  out
}

fn ready(dialogue: Dialogue) -> Text {
  entries = (dialogue.plan() else panic("no question is open")).load()
  loaded = loading.count_loaded(entries)
  "OK ready: CONFIRM will load {loaded} and reject {entries.size - loaded}\n"
}

fn explain(basis: Basis) -> Text {
  match basis {
    :inferred(none) => "inferred"
    :inferred(some(evidence)) => "inferred: {preview(evidence.cell)} on line {evidence.line} can't be {evidence.rules_out.name}"
    :all_empty => "every cell is empty"
    :recipe(_) => "from the recipe"
    :answered => "your answer"
  }
}

// ## Questions

// The question about a candidate or a column, if one is open.
fn next_question(dialogue: Dialogue) -> Text? {
  lines = dialogue.lines.value
  if dialogue.stage is :asking_missing(sheet, _, question) {
    return missing_question(question, sheet.names, lines)
  }

  :reading_columns(sheet, decisions) = dialogue.stage else return none
  for index, decision in decisions {
    if decision is :asking(question) {
      return column_question(index + 1, sheet.names[index], question, lines)
    }
  }

  none
}

fn missing_question(question: candidates.Question, names: [Text], lines: [Line]) -> Text {
  text = quote(question.text)
  var out = "QUESTION Does {text} mean that a value is missing?\n"
  for found in question.found {
    out.add("FOUND {found.number} {quote(names[found.number - 1])}: ")
    out.add("{found.count.with_noun("cell", "cells")}, first on line {found.first_line}\n")
  }

  out.add("CHOICE yes: load these cells as null\nCHOICE no: read them like any other cell\n")
  for line in question.examples { out.add("{row(line, lines)} yes=null no={text}\n") }
  out + "ASK missing yes no\n"
}

fn column_question(number: Int, name: Str, question: columns.Question, lines: [Line]) -> Text {
  var out = "QUESTION How should column {number} {quote(name)} be read?"
  if question.outgrown is some(saved) { out.add(" The recipe's {saved.name} no longer fits.") }
  if question.currencies is some(signs) {
    out.add(" It has amounts in {signs.found.join(" and ")}.")
    if not signs.saved.is_empty() { out.add(" The recipe has {signs.saved.join(" and ")}.") }
  }

  out.add("\n")
  for choice in question.choices {
    out.add("CHOICE {choice.reading.name}: {choice.reading.meaning}; rejects {choice.rejects}\n")
  }

  names = question.choices.map(choice => choice.reading.name)
  out + rows(question.examples, names, lines) + "ASK {number} {names.join(" ")}\n"
}

fn separator_question(question: separators.Question, lines: [Line]) -> Text {
  var out = "QUESTION Which character separates the cells?\n"
  for choice in question.choices {
    outcome: Text = if choice.is_over_limit {
      "the table is over a limit, and can't be imported"
    } else {
      "{choice.columns.with_noun("column", "columns")}; rejects {choice.rejects}"
    }

    out.add("CHOICE {choice.separator.name}: {outcome}\n")
  }

  names = question.choices.map(choice => choice.separator.name)
  out + rows(question.examples, names, lines) + "ASK separator {names.join(" ")}\n"
}

fn recipe_question(changes: [Change]) -> Text {
  "QUESTION This table no longer fits its recipe. Should the recipe still be used?\n"
    + changes.map(change => "CHANGE {describe_change(change)}\n").join("")
    + "CHOICE keep: use its readings where they fit, and ask about the rest\n"
    + "CHOICE forget: infer every column again\n"
    + "ASK recipe keep forget\n"
}

fn describe_change(change: Change) -> Text {
  match change {
    :separator(was, now) => "the separator was {was.name}, and is now {now.name}"
    :missing_column(name) => "column {quote(name)} is missing"
    :new_column(name) => "column {quote(name)} is new"
    :turn(name, line, cell, was, now) =>
      "column {quote(name)} was {was.name}, but {preview(cell)} on line {line} is {now.name}"
    :contradiction(name, line, cell, doubted_name, doubted) =>
      "column {quote(name)} has {preview(cell)} on line {line}, "
        + "which doesn't fit the {doubted.name} that's saved for {quote(doubted_name)}"
  }
}

fn rows(examples: [Example], choice_names: [Str], lines: [Line]) -> Text {
  var out = ""
  for example in examples {
    out.add(row(example.line, lines))
    for index, value in example.values {
      out.add(
        " {choice_names[index]}={if value is some(text) { preview(text) } else { "rejected" }}"
      )
    }

    out.add("\n")
  }

  out
}

fn row(line: Int, lines: [Line]) -> Text { "ROW {line} {preview(lines[line - 1].utf8_lossy())}" }

fn preview(text: Str) -> Text {
  if text.size <= preview_bytes { quote(text) } else { quote("{text.first_bytes(preview_bytes)}…") }
}

// ## Records

// Every value is a string, so that no reader of JSON rounds an amount or drops an identifier's
// zeros.
pub fn entry(entry: Entry, plan: Plan, lines: [Line]) -> Text {
  names = plan.sheet.names
  match entry.outcome {
    :loaded(values) => {
      var out = "RECORD {entry.line} \{"
      for index, value in values {
        if index > 0 { out.add(",") }
        json.quote_into(edit out, names[index])
        out.add(":")
        if value.is_empty() { out.add("null") } else { json.quote_into(edit out, value) }
      }

      out + "}\n"
    }
    :flawed(flaw) => rejection(entry, describe(flaw), lines)
    :unreadable(index) => {
      reason = "column {index + 1} ({names[index]}) can't be read as {plan.readings[index].name}"
      rejection(entry, reason, lines)
    }
  }
}

fn rejection(entry: Entry, reason: Str, lines: [Line]) -> Text {
  written = lines[entry.line - 1..entry.last_line].join("\n").utf8_lossy()
  "REJECT {entry.line} {json.object().put("reason", reason).put("text", written).finish()}\n"
}

pub fn confirmed(entries: [Entry], name: RecipeName) -> Text {
  loaded = loading.count_loaded(entries)
  "OK loaded {loaded}, rejected {entries.size - loaded}, saved recipe {name}\n"
}

// ## Recipes

pub fn recipe(recipe: Recipe) -> Text {
  var out = "SEPARATOR {recipe.separator.name}\n"
  for index, column in recipe.columns {
    out.add("COLUMN {index + 1} {quote(column.name)} {column.reading?.name else "unknown"}\n")
  }

  out + ruling_lines(recipe.columns.map(column => column.rulings))
}

pub fn recipe_names(names: [RecipeName]) -> Text {
  names.map(name => "NAME {name}\n").join("") + "OK {names.size} saved\n"
}

// ## Help and errors

pub fn help() -> Text {
  commands = """
    HELP IMPORT name [UNTIL marker]: then the table, then a line with only . or the marker
    HELP ANSWER column-number reading
    HELP ANSWER separator comma|semicolon|tab|bar
    HELP ANSWER recipe keep|forget
    HELP ANSWER missing yes|no
    HELP MISSING column-number|all yes|no text: says whether that text means "no value" there
    HELP STATUS: lists the columns, and repeats the question
    HELP CONFIRM: returns the records and the rejected rows, and saves the recipe
    HELP RECIPES: lists the saved recipes
    HELP RECIPE name: shows one
    HELP DELETE name: deletes one
    HELP QUIT

    """
  readings = Reading.all.map(reading => "READING {reading.name}: {reading.meaning}\n")
  amounts = """
    HELP decimal_point, decimal_comma and decimal also read one $, €, £ or ¥ before or after a number
    HELP One space may stand between them, and the sign is dropped, as in $1,234.50 and 9,90 €
    HELP -$3.10, $-3.10 and ($3.10) all load as -3.10

    """
  commands + readings.join("") + amounts + "OK help\n"
}

pub table bad_line(reason: protocol.BadLine) -> Str {
  :syntax => "ERR syntax Connect again, and try HELP.\n"
  :usage  => "ERR usage Those arguments don't fit that command. Try HELP.\n"
}

pub fn table_error(error: TableError) -> Text {
  match error {
    :no_header => "ERR header The table is empty.\n"
    :bad_header(line, flaw) => "ERR header Line {line} can't be the header: {describe(flaw)}.\n"
    :long_name => "ERR header A column's name is over {sheets.max_name_bytes} bytes.\n"
    :too_many_cells => "ERR too-large The table has over {sheets.max_cells.with_commas()} cells.\n"
  }
}

pub fn too_many_markers() -> Text {
  "ERR quota A column can have {markers.max_other_markers} markers beyond the usual ones. "
    + "Remove one with MISSING first.\n"
}

pub table save_error(error: state.SaveError) -> Str {
  :changed_meanwhile => "ERR conflict Somebody has changed this recipe. Send the table again.\n"
  :too_many_recipes  => "ERR quota There's no room for another recipe. DELETE one first.\n"
}

fn describe(flaw: Flaw) -> Text {
  match flaw {
    :empty => "the line is empty"
    :not_utf8 => "it isn't UTF-8"
    :bad_csv(:too_many_cells) => "it has over {sheets.max_columns.with_commas()} cells"
    :bad_csv(kind) => "{kind.message()}"
    :cell_count(found, expected) =>
      "it has {found.with_noun("cell", "cells")}, and the header has {expected}"
  }
}
