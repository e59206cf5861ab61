// One import, from its table to the point where it can be confirmed. Nothing here waits.
import ./columns { Decision }
import ./drift
import ./loading
import ./readings { Reading }
import ./recipes { Recipe, RecipeColumn, RecipeName }
import ./separators
import ./sheets { Line, Separator, Sheet, TableError }
import ./waivers

pub type Stage =
  | choosing_separator(separators.Question)
  | doubting_recipe(sheet: Frozen<Sheet>, changes: List<drift.Change>)
  | reading_columns(sheet: Frozen<Sheet>, decisions: List<Decision>)

// The large parts are frozen, so that a dialogue is cheap to pass to another thread and back.
pub type Dialogue {
  pub readonly name: RecipeName,
  pub readonly saved: Recipe?,  // The recipe of that name, as it was when the table arrived.
  pub readonly lines: Frozen<List<Line>>,
  pub readonly stage: Stage,
  is_recipe_forgotten: Bool = false,
  pub readonly answers: ProofOnly<List<Answer>> = proof_only([]),  // all that have been accepted
}
  claim @is_recipe_forgotten == (recipe_answer(@answers) == :forget)

  // **The sheet is the table that was sent.**
  claim if @stage is :doubting_recipe(sheet, _) | :reading_columns(sheet, _) {
    Sheet(@lines.value, sheet.separator) returns split and split == sheet.value
  }

  // **Each column is decided by its own answer,** or else by its own cells and saved reading.
  claim if @stage is :reading_columns(sheet, decisions) {
    decisions.size == sheet.names.size and every i in 0..decisions.size {
      match answer_for(@answers, i + 1) {
        some(reading) => decisions[i] == :decided(reading, :answered)
        none => columns.is_warranted(
          decisions[i],
          sheet.column(i).cells,
          reading_in_use(@saved, @answers, sheet.names[i]),
          is_tentative(@saved, sheet.names[i]),
        )
      }
    }
  }

  // **A question is only waived** if its answer can't change a record that may be loaded.
  claim if @stage is :reading_columns(sheet, decisions) {
    every i in 0..decisions.size {
      if decisions[i] is :waived(_) { not waivers.matters(i, sheet.records, decisions) }
    }
  }

  // **A recipe that's in doubt is never applied** until the caller has answered about it.
  claim if @stage is :reading_columns(sheet, _) and @saved is some(recipe) {
    recipe_answer(@answers) is not none or drift.changes(recipe, sheet.value).is_empty()
  }

// The latest answer about a column, unless one about the separator or the recipe came after it.
pub spec fn answer_for(answers: [Answer], number: Int) -> Reading? {
  some(:column(about, reading)) = answers.last() else return none
  if about == number { reading } else { answer_for(answers[..answers.size - 1], number) }
}

// The latest answer about the recipe. One about the separator undoes `keep`, which was said of
// other columns, but nothing except `keep` undoes `forget`.
pub spec fn recipe_answer(answers: [Answer]) -> RecipeChoice? {
  match answers.last() {
    some(:recipe(choice)) => choice
    some(:column(_, _)) => recipe_answer(answers[..answers.size - 1])
    some(:separator(_)) if recipe_answer(answers[..answers.size - 1]) == :forget => :forget
    some(:separator(_)) | none => none
  }
}

// The reading that's saved for a column of this name, unless the caller said to forget the recipe.
pub spec fn reading_in_use(saved: Recipe?, answers: [Answer], name: Str) -> Reading? {
  if saved is some(recipe) and recipe_answer(answers) != :forget {
    recipe.reading_of(name)
  } else {
    none
  }
}

pub fn is_tentative(saved: Recipe?, name: Str) -> Bool {
  saved is some(recipe) and recipe.is_tentative(name)
}

spec fn Dialogue.separator(self) -> Separator? {
  match @stage {
    :choosing_separator(_) => none
    :doubting_recipe(sheet, _) | :reading_columns(sheet, _) => sheet.separator
  }
}

pub fn Dialogue.new(name: RecipeName, saved: Recipe?, lines: Frozen<List<Line>>) -> Dialogue
    fails TableError {
  claim if succeeds {
    result.name == name
      and result.saved == saved
      and result.lines == lines
      and result.answers.size == 0
  }

  stage: Stage = match separators.decide(lines.value, saved) {
    :decided(separator) => split_with(separator, lines.value, saved)
    :asking(question) => :choosing_separator(question)
  }

  Dialogue { name, saved, lines, stage }
}

// Columns are numbered from 1.
pub type Answer =
  | separator(Separator)
  | recipe(RecipeChoice)
  | column(number: Int, reading: Reading)

pub type RecipeChoice = keep | forget

pub data NoSuchTopic {}

// Returns the dialogue after an answer, which may also overrule something that wasn't asked.
// An answer about the separator or the recipe starts the columns' questions again.
pub fn Dialogue.after(self, answer: Answer) -> Dialogue fails TableError | NoSuchTopic {
  claim if succeeds {
    result.name == @name
      and result.saved == @saved
      and result.lines == @lines
      and result.answers == @answers + [answer]
  }

  // Only an answer about the separator splits the table again.
  claim if succeeds {
    result.separator() == if answer is :separator(chosen) { some(chosen) } else { @separator() }
  }

  claim if answer is :column(number, _) {
    succeeds == (@stage is :reading_columns(_, decisions) and 1 <= number <= decisions.size)
  }

  var next = copy self
  next.answers = proof_only(@answers + [answer])
  match answer {
    :separator(separator) => next.stage = split_with(separator, @lines.value, @recipe_in_use())
    :recipe(choice) => {
      if @saved is none { fail NoSuchTopic {} }
      sheet = match @stage {
        :choosing_separator(_) => fail NoSuchTopic {}
        :doubting_recipe(split, _) | :reading_columns(split, _) => split
      }

      next.is_recipe_forgotten = choice is :forget
      next.stage = decide_columns(sheet, if choice is :keep { @saved } else { none })
    }
    :column(number, reading) => {
      :reading_columns(sheet, decisions) = @stage else fail NoSuchTopic {}
      if not (1 <= number <= decisions.size) { fail NoSuchTopic {} }
      var answered = copy decisions
      answered[number - 1] = :decided(reading, :answered)
      next.stage = :reading_columns(sheet, waivers.review(sheet.value, answered))
    }
  }

  next
}

fn Dialogue.recipe_in_use(self) -> Recipe? {
  if @is_recipe_forgotten { none } else { @saved }
}

// All that's needed to load a table. `readings` has one for each column.
pub type Plan { pub readonly sheet: Frozen<Sheet>, pub readonly readings: List<Reading> }
  claim @readings.size == @sheet.names.size

pub fn Dialogue.plan(self) -> Plan? {
  // **Nothing is loaded while a question is open,** and then it's read as was decided.
  claim (result is not none)
    == (@stage is :reading_columns(_, decisions)
      and decisions.all(decision => decision is not :asking(_)))
  claim if result is some(plan) and @stage is :reading_columns(sheet, decisions) {
    plan.sheet == sheet and plan.readings.size == decisions.size and every i in 0..decisions.size {
      match decisions[i] {
        :decided(reading, _) => plan.readings[i] == reading
        :waived(_) => plan.readings[i] == :text
        :asking(_) => false
      }
    }
  }

  :reading_columns(sheet, decisions) = @stage else return none
  var readings = List<Reading>()
  for decision in decisions { readings.push(try decision.reading()) }
  Plan { sheet, readings }
}

// The recipe that confirming this dialogue saves.
pub fn Dialogue.recipe(self) -> Recipe? {
  // **The recipe has every reading that's confirmed,** under its own column's name. It only leaves
  // out one that was inferred from no cells at all, or whose question was waived.
  claim (result is none) == (@plan() is none)
  claim if result is some(recipe) and @stage is :reading_columns(sheet, decisions) {
    recipe.separator == sheet.separator
      and recipe.columns.map(column => column.name) == sheet.names
      and every i in 0..decisions.size {
        recipe.reading_of(sheet.names[i]) == match decisions[i] {
          :decided(reading, basis) if basis is not :all_empty => some(reading)
          else => none
        }
      }
  }

  // It also says which text is still open to question.
  claim if result is some(recipe) and @stage is :reading_columns(sheet, decisions) {
    every i in 0..decisions.size {
      recipe.is_tentative(sheet.names[i]) == decisions[i].is_tentative()
    }
  }

  :reading_columns(sheet, decisions) = @stage else return none
  var remembered = List<RecipeColumn>()
  for index, decision in decisions {
    if decision is :asking(_) { return none }
    remembered.push(RecipeColumn {
      name: sheet.names[index],
      reading: decision.lesson(),
      is_tentative: decision.is_tentative(),
    })
  }

  Recipe { separator: sheet.separator, columns: remembered }
}

pub fn Plan.load(self) -> List<loading.Entry> { loading.load(@sheet.value, @readings) }

fn split_with(separator: Separator, lines: [Line], saved: Recipe?) -> Stage fails TableError {
  sheet = Frozen.of(Sheet(lines, separator))
  changes: List<drift.Change> = if saved is some(recipe) {
    drift.changes(recipe, sheet.value)
  } else {
    []
  }

  if changes.is_empty() { decide_columns(sheet, saved) } else { :doubting_recipe(sheet, changes) }
}

fn decide_columns(sheet: Frozen<Sheet>, recipe: Recipe?) -> Stage {
  decisions = List.filled_by(sheet.names.size, index => {
    name = sheet.names[index]
    columns.decide(sheet.column(index), recipe?.reading_of(name), is_tentative(recipe, name))
  })

  :reading_columns(sheet, decisions)
}
