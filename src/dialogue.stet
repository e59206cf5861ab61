// One import, from its table to the point where it can be confirmed. Nothing here waits.
import ./candidates
import ./columns
import ./drift
import ./history {
  Answer, History, RecipeChoice, answer_for, is_saved_marker, lesson_in_use, recipe_answer,
  ruling_for,
}
import ./learning
import ./markers { Ruling, Scope }
import ./plans { Plan }
import ./readings { Reading }
import ./recipes { Recipe, RecipeName }
import ./separators
import ./sheets { Line, Separator, Sheet, TableError }
import ./stages { Stage }
import ./waivers

// The large parts are frozen, so that a dialogue is cheap to pass to another thread and back.
pub type Dialogue {
  pub readonly name: RecipeName,
  pub readonly saved: Recipe?,  // The recipe of that name, as it was when the table arrived.
  pub readonly lines: Frozen<List<Line>>,
  pub readonly stage: Stage,
  pub readonly history: History,
}
  // **The sheet is the table that was sent,** with its markers emptied.
  claim if @stage.sheet() is some(sheet) {
    @history.rulings().size == sheet.names.size
      and Sheet(@lines.value, sheet.separator) returns written
      and written.without_markers(@history.rulings()) == sheet.value
  }

  // **A marker is the caller's word,** in this import or else in its recipe.
  claim if @stage.sheet() is some(sheet) {
    @history.all_rulings.own.size == sheet.names.size and every i in 0..sheet.names.size {
      every text: Text {
        markers.marks(@history.all_rulings.own[i], text)
            == (ruling_for(@history.answers, i + 1, text) == true)
          and markers.marks(@history.all_rulings.with_saved[i], text)
            == (ruling_for(@history.answers, i + 1, text)
              else is_saved_marker(@saved, sheet.names[i], text))
      }
    }
  }

  // **No candidate goes unasked,** and a question names just the columns where one is undecided.
  claim if @stage is :reading_columns(sheet, _) {
    candidates.are_all_decided(sheet.value, @history.rulings())
  }

  claim if @stage is :asking_missing(sheet, _, question) {
    candidates.is_due(question, sheet.value, @history.rulings())
  }

  // **Each column is decided by its own answer,** or else by its own cells and saved reading.
  claim if @stage is :asking_missing(sheet, decisions, _) | :reading_columns(sheet, decisions) {
    decisions.size == sheet.names.size and every i in 0..decisions.size {
      match answer_for(@history.answers, i + 1) {
        some(reading) => decisions[i] == :decided(reading, :answered)
        none => columns.is_warranted(
          decisions[i],
          sheet.column(i).cells,
          lesson_in_use(@saved, @history.answers, sheet.names[i]),
        )
      }
    }
  }

  // **A question is only waived** if its answer can't change a record that may be loaded.
  claim if @stage is :reading_columns(sheet, decisions) {
    every i in 0..decisions.size {
      if decisions[i] is :waived(_) { not waivers.matters(i, sheet.records, decisions) }
    }
  }

  // **A recipe that's in doubt is never applied** until the caller has answered about it.
  claim if @stage is :asking_missing(sheet, _, _) | :reading_columns(sheet, _)
      and @saved is some(recipe) {
        recipe_answer(@history.answers) is not none or drift.changes(recipe, sheet.value).is_empty()
      }

spec fn Dialogue.separator(self) -> Separator? { @stage.sheet()?.separator }

pub fn Dialogue.new(name: RecipeName, saved: Recipe?, lines: Frozen<List<Line>>) -> Dialogue
    fails TableError {
  claim if succeeds {
    result.name == name
      and result.saved == saved
      and result.lines == lines
      and result.history.answers.size == 0
  }

  match separators.decide(lines.value, saved) {
    :decided(separator) => {
      (stage, history) = split_with(separator, lines.value, saved, History())
      Dialogue { name, saved, lines, stage, history }
    }
    :asking(question) => Dialogue {
      name,
      saved,
      lines,
      stage: :choosing_separator(question),
      history: History(),
    }
  }
}

// An answer about a candidate is a ruling for just the columns that its question named.
spec fn Dialogue.meaning_of(self, answer: Answer) -> Answer {
  if answer is :missing(is_marker) and @stage is :asking_missing(_, _, question) {
    :ruling(:columns(question.found.map(found => found.number)), Ruling {
      text: question.text,
      is_marker,
    })
  } else {
    answer
  }
}

pub data NoSuchTopic {}
pub data TooManyMarkers {}

// Returns the dialogue after an answer, which may also overrule something that wasn't asked.
// An answer about the separator starts the columns' questions again.
pub fn Dialogue.after(self, answer: Answer) -> Dialogue
    fails TableError | NoSuchTopic | TooManyMarkers {
  claim if succeeds {
    result.name == @name
      and result.saved == @saved
      and result.lines == @lines
      and result.history.answers == @history.answers + [@meaning_of(answer)]
  }

  // Only an answer about the separator changes how the table is split.
  claim if succeeds {
    result.separator() == if answer is :separator(chosen) { some(chosen) } else { @separator() }
  }

  claim if answer is :column(number, _) {
    succeeds == (@stage is :reading_columns(_, decisions) and 1 <= number <= decisions.size)
  }

  match answer {
    :separator(separator) => @after_separator(separator)
    :recipe(choice) => @after_recipe(choice)
    :column(number, reading) => @after_column(number, reading)
    :missing(is_marker) => @after_missing(is_marker)
    :ruling(scope, ruling) => @after_ruling(scope, ruling)
  }
}

fn Dialogue.after_separator(self, separator: Separator) -> Dialogue fails TableError {
  (stage, history) =
    split_with(separator, @lines.value, @saved, @history.after_separator(separator))
  Dialogue { ..self, stage, history }
}

fn Dialogue.after_recipe(self, choice: RecipeChoice) -> Dialogue
    fails TableError | NoSuchTopic | TooManyMarkers {
  if @saved is none { fail NoSuchTopic {} }
  sheet = @stage.sheet() else fail NoSuchTopic {}
  history = @history.after_recipe(choice)
  stage = stages.judge(@sheet_under(history.rulings(), sheet), @saved, history)
  Dialogue { ..self, stage, history }
}

fn Dialogue.after_column(self, number: Int, reading: Reading) -> Dialogue fails NoSuchTopic {
  :reading_columns(sheet, decisions) = @stage else fail NoSuchTopic {}
  if not (1 <= number <= decisions.size) { fail NoSuchTopic {} }

  var decided = copy decisions
  decided[number - 1] = :decided(reading, :answered)
  Dialogue {
    ..self,
    stage: :reading_columns(sheet, waivers.review(sheet.value, decided)),
    history: @history.after_column(number, reading),
  }
}

fn Dialogue.after_missing(self, is_marker: Bool) -> Dialogue
    fails TableError | NoSuchTopic | TooManyMarkers {
  :asking_missing(_, _, question) = @stage else fail NoSuchTopic {}
  scope = Scope.columns(question.found.map(found => found.number))
  @after_ruling(scope, Ruling { text: question.text, is_marker })
}

fn Dialogue.after_ruling(self, scope: Scope, ruling: Ruling) -> Dialogue
    fails TableError | NoSuchTopic | TooManyMarkers {
  :asking_missing(sheet, decisions, _) | :reading_columns(sheet, decisions) = @stage
    else fail NoSuchTopic {}
  if scope is :columns(numbers) and not numbers.all(number => 1 <= number <= decisions.size) {
    fail NoSuchTopic {}
  }

  history = @history.after_ruling(scope, ruling)
  stage = stages.judge(@sheet_under(history.rulings(), sheet), @saved, history)
  Dialogue { ..self, stage, history }
}

// The sheet as it would be under other rulings. The table is split again, since keeping a second
// sheet with the markers still in it would double an import's memory.
fn Dialogue.sheet_under(self, rulings: [List<Ruling>], current: Frozen<Sheet>) -> Frozen<Sheet>
    fails TableError | TooManyMarkers {
  if rulings.any(column => markers.is_over_quota(column)) { fail TooManyMarkers {} }
  if rulings == @history.rulings() { return current }
  Frozen.of(Sheet(@lines.value, current.separator).without_markers(rulings))
}

pub fn Dialogue.plan(self) -> Plan? {
  // **Nothing is loaded while a question is open,** and then it's read as was decided.
  claim (result is not none)
    == (@stage is :reading_columns(_, decisions)
      and decisions.all(decision => decision is not :asking(_)))
  claim if result is some(plan) and @stage is :reading_columns(sheet, decisions) {
    plan.sheet == sheet and plan.follows(decisions)
  }

  :reading_columns(sheet, decisions) = @stage else return none
  plans.from_decisions(sheet, decisions)
}

// The recipe that confirming this dialogue saves.
pub fn Dialogue.recipe(self) -> Recipe? {
  claim (result is none) == (@plan() is none)

  // **The recipe has what was confirmed** about each column, under that column's own name.
  claim if result is some(recipe) and @stage is :reading_columns(sheet, decisions) {
    recipe.separator == sheet.separator
      and recipe.columns.map(column => column.name) == sheet.names
      and every i in 0..decisions.size {
        learning.is_learned(
          recipe.lesson_for(sheet.names[i]),
          decisions[i],
          sheet.column(i).cells,
          lesson_in_use(@saved, @history.answers, sheet.names[i]),
        ) and recipe.lesson_for(sheet.names[i]).rulings == @history.rulings()[i]
      }
  }

  :reading_columns(_, decisions) = @stage else return none
  learning.recipe_for(try @plan(), decisions, @saved, @history)
}

fn split_with(
  separator: Separator,
  lines: [Line],
  saved: Recipe?,
  take earlier: History,
) -> (Stage, History) fails TableError {
  written = Sheet(lines, separator)
  history = earlier.with_columns(saved, written.names)
  (stages.judge(Frozen.of(written.without_markers(history.rulings())), saved, history), history)
}
