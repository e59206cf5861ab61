// One import, from its table to the point where it can be confirmed. Nothing here waits.
import ./candidates
import ./columns { Decision }
import ./currency
import ./drift
import ./loading
import ./markers { Ruling, Rulings, Scope }
import ./readings { Reading }
import ./recipes { Lesson, Recipe, RecipeName }
import ./separators
import ./sheets { Line, Separator, Sheet, TableError }
import ./waivers

// In the sheet, every marker has been emptied.
pub type Stage =
  | choosing_separator(separators.Question)
  | doubting_recipe(sheet: Frozen<Sheet>, changes: List<drift.Change>)
  | asking_missing(sheet: Frozen<Sheet>, decisions: List<Decision>, question: candidates.Question)
  | reading_columns(sheet: Frozen<Sheet>, decisions: List<Decision>)

table Stage.sheet(self) -> Frozen<Sheet>? {
  :choosing_separator(_) => none
  :doubting_recipe(sheet, _) or :asking_missing(sheet, _, _) or :reading_columns(sheet, _) => sheet
}

// The large parts are frozen, so that a dialogue is cheap to pass to another thread and back.
pub type Dialogue {
  pub readonly name: RecipeName,
  pub readonly saved: Recipe?,  // The recipe of that name, as it was when the table arrived.
  pub readonly lines: Frozen<List<Line>>,
  pub readonly stage: Stage,
  all_rulings: Rulings,  // It has no columns until the table is split.
  recipe_choice: RecipeChoice? = none,
  is_separator_chosen: Bool = false,
  answered: Map<Int, Reading> = Map(),                             // by the number of the column
  pub readonly answers: ProofOnly<List<Answer>> = proof_only([]),  // all that have been accepted
}
  claim @recipe_choice == recipe_answer(@answers)
  claim every number: Int { @answered.get(number) == answer_for(@answers, number) }

  // **The sheet is the table that was sent,** with its markers emptied.
  claim if @stage.sheet() is some(sheet) {
    @rulings().size == sheet.names.size
      and Sheet(@lines.value, sheet.separator) returns written
      and written.without_markers(@rulings()) == sheet.value
  }

  // **A marker is the caller's word,** in this import or else in its recipe.
  claim if @stage.sheet() is some(sheet) {
    @all_rulings.own.size == sheet.names.size and every i in 0..sheet.names.size {
      every text: Text {
        markers.marks(@all_rulings.own[i], text) == (ruling_for(@answers, i + 1, text) == true)
          and markers.marks(@all_rulings.with_saved[i], text)
            == (ruling_for(@answers, i + 1, text)
              else is_saved_marker(@saved, sheet.names[i], text))
      }
    }
  }

  // **No candidate goes unasked,** and a question names just the columns where one is undecided.
  claim if @stage is :reading_columns(sheet, _) {
    candidates.are_all_decided(sheet.value, @rulings())
  }

  claim if @stage is :asking_missing(sheet, _, question) {
    candidates.is_due(question, sheet.value, @rulings())
  }

  // **Each column is decided by its own answer,** or else by its own cells and saved reading.
  claim if @stage is :asking_missing(sheet, decisions, _) | :reading_columns(sheet, decisions) {
    decisions.size == sheet.names.size and every i in 0..decisions.size {
      match answer_for(@answers, i + 1) {
        some(reading) => decisions[i] == :decided(reading, :answered)
        none => columns.is_warranted(
          decisions[i],
          sheet.column(i).cells,
          lesson_in_use(@saved, @answers, sheet.names[i]),
        )
      }
    }
  }

  // **A question is only waived** if its answer can't change a record that may be loaded.
  claim if @stage is :reading_columns(sheet, decisions) {
    every i in 0..decisions.size {
      if decisions[i] is :waived(_) { not waivers.matters(i, sheet.records, decisions) }
    }
  }

  // **A recipe that's in doubt is never applied** until the caller has answered about it.
  claim if @stage is :asking_missing(sheet, _, _) | :reading_columns(sheet, _)
      and @saved is some(recipe) {
        recipe_answer(@answers) is not none or drift.changes(recipe, sheet.value).is_empty()
      }

// The latest answer about a column, unless one about the separator came after it.
pub spec fn answer_for(answers: [Answer], number: Int) -> Reading? {
  match answers.last() {
    some(:column(about, reading)) if about == number => reading
    some(:separator(_)) | none => none
    else => answer_for(answers[..answers.size - 1], number)
  }
}

// Whether the latest ruling on this text in this column made it a marker, if there's been one since
// the last answer about the separator.
pub spec fn ruling_for(answers: [Answer], number: Int, text: Str) -> Bool? {
  match answers.last() {
    some(:ruling(scope, ruling)) if scope.has(number) and ruling.text == text => ruling.is_marker
    some(:separator(_)) | none => none
    else => ruling_for(answers[..answers.size - 1], number, text)
  }
}

pub spec fn is_saved_marker(saved: Recipe?, name: Str, text: Str) -> Bool {
  saved is some(recipe) and markers.marks(recipe.lesson_for(name).rulings, text)
}

// The latest answer about the recipe. One about the separator undoes `keep`, which was said of
// other columns, but nothing except `keep` undoes `forget`.
pub spec fn recipe_answer(answers: [Answer]) -> RecipeChoice? {
  match answers.last() {
    some(:recipe(choice)) => choice
    some(:separator(_)) if recipe_answer(answers[..answers.size - 1]) == :forget => :forget
    some(:separator(_)) | none => none
    else => recipe_answer(answers[..answers.size - 1])
  }
}

// What's saved for a column of this name, unless the caller said to forget the recipe.
pub spec fn lesson_in_use(saved: Recipe?, answers: [Answer], name: Str) -> Lesson {
  if saved is some(recipe) and recipe_answer(answers) != :forget {
    recipe.lesson_for(name)
  } else {
    Lesson {}
  }
}

// Each column's rulings, with the saved ones unless the caller said to forget the recipe.
pub fn Dialogue.rulings(self) -> [List<Ruling>] { @all_rulings.in_force(@recipe_choice == :forget) }

spec fn Dialogue.separator(self) -> Separator? { @stage.sheet()?.separator }

pub fn Dialogue.new(name: RecipeName, saved: Recipe?, lines: Frozen<List<Line>>) -> Dialogue
    fails TableError {
  claim if succeeds {
    result.name == name
      and result.saved == saved
      and result.lines == lines
      and result.answers.size == 0
  }

  match separators.decide(lines.value, saved) {
    :decided(separator) => {
      (stage, all_rulings) = split_with(separator, lines.value, saved, none)
      Dialogue { name, saved, lines, stage, all_rulings }
    }
    :asking(question) => Dialogue {
      name,
      saved,
      lines,
      stage: :choosing_separator(question),
      all_rulings: Rulings([]),
    }
  }
}

// Columns are numbered from 1.
pub type Answer =
  | separator(Separator)
  | recipe(RecipeChoice)
  | column(number: Int, reading: Reading)
  | missing(is_marker: Bool)  // about the candidate that's in question
  | ruling(Scope, Ruling)

pub type RecipeChoice = keep | forget

// An answer about a candidate is a ruling for just the columns that its question named.
spec fn Dialogue.meaning_of(self, answer: Answer) -> Answer {
  if answer is :missing(is_marker) and @stage is :asking_missing(_, _, question) {
    :ruling(:columns(question.found.map(found => found.number)), Ruling {
      text: question.text,
      is_marker,
    })
  } else {
    answer
  }
}

pub data NoSuchTopic {}
pub data TooManyMarkers {}

// Returns the dialogue after an answer, which may also overrule something that wasn't asked.
// An answer about the separator starts the columns' questions again.
pub fn Dialogue.after(self, answer: Answer) -> Dialogue
    fails TableError | NoSuchTopic | TooManyMarkers {
  claim if succeeds {
    result.name == @name
      and result.saved == @saved
      and result.lines == @lines
      and result.answers == @answers + [@meaning_of(answer)]
  }

  // Only an answer about the separator changes how the table is split.
  claim if succeeds {
    result.separator() == if answer is :separator(chosen) { some(chosen) } else { @separator() }
  }

  claim if answer is :column(number, _) {
    succeeds == (@stage is :reading_columns(_, decisions) and 1 <= number <= decisions.size)
  }

  var next = copy self
  next.answers = proof_only(@answers + [answer])
  match answer {
    :separator(separator) => {
      if @recipe_choice == :keep { next.recipe_choice = none }
      next.is_separator_chosen = true
      next.answered.clear()
      (stage, rulings) = split_with(separator, @lines.value, @saved, next.recipe_choice)
      next.stage = stage
      next.all_rulings = rulings
    }
    :recipe(choice) => {
      if @saved is none { fail NoSuchTopic {} }
      sheet = @stage.sheet() else fail NoSuchTopic {}
      next.recipe_choice = choice
      rulings = @all_rulings.in_force(choice is :forget)
      next.stage = judge(@sheet_under(rulings, sheet), rulings, @saved, choice, @answered)
    }
    :column(number, reading) => {
      :reading_columns(sheet, decisions) = @stage else fail NoSuchTopic {}
      if not (1 <= number <= decisions.size) { fail NoSuchTopic {} }
      next.answered[number] = reading
      var decided = copy decisions
      decided[number - 1] = :decided(reading, :answered)
      next.stage = :reading_columns(sheet, waivers.review(sheet.value, decided))
    }
    :missing(is_marker) => {
      :asking_missing(_, _, question) = @stage else fail NoSuchTopic {}
      scope = Scope.columns(question.found.map(found => found.number))
      return @after_ruling(scope, Ruling { text: question.text, is_marker })
    }
    :ruling(scope, ruling) => return @after_ruling(scope, ruling)
  }

  next
}

fn Dialogue.after_ruling(self, scope: Scope, ruling: Ruling) -> Dialogue
    fails TableError | NoSuchTopic | TooManyMarkers {
  :asking_missing(sheet, decisions, _) | :reading_columns(sheet, decisions) = @stage
    else fail NoSuchTopic {}
  if scope is :columns(numbers) and not numbers.all(number => 1 <= number <= decisions.size) {
    fail NoSuchTopic {}
  }

  all_rulings = @all_rulings.after(scope, ruling)
  rulings = all_rulings.in_force(@recipe_choice == :forget)
  Dialogue {
    ..self,
    stage: judge(@sheet_under(rulings, sheet), rulings, @saved, @recipe_choice, @answered),
    all_rulings,
    answers: proof_only(@answers + [Answer.ruling(scope, ruling)]),
  }
}

// The sheet as it would be under other rulings. The table is split again, since keeping a second
// sheet with the markers still in it would double an import's memory.
fn Dialogue.sheet_under(self, rulings: [List<Ruling>], current: Frozen<Sheet>) -> Frozen<Sheet>
    fails TableError | TooManyMarkers {
  if rulings.any(column => markers.is_over_quota(column)) { fail TooManyMarkers {} }
  if rulings == @rulings() { return current }
  Frozen.of(Sheet(@lines.value, current.separator).without_markers(rulings))
}

// All that's needed to load a table. `readings` has one for each column.
pub type Plan { pub readonly sheet: Frozen<Sheet>, pub readonly readings: List<Reading> }
  claim @readings.size == @sheet.names.size

pub fn Dialogue.plan(self) -> Plan? {
  // **Nothing is loaded while a question is open,** and then it's read as was decided.
  claim (result is not none)
    == (@stage is :reading_columns(_, decisions)
      and decisions.all(decision => decision is not :asking(_)))
  claim if result is some(plan) and @stage is :reading_columns(sheet, decisions) {
    plan.sheet == sheet and plan.readings.size == decisions.size and every i in 0..decisions.size {
      match decisions[i] {
        :decided(reading, _) => plan.readings[i] == reading
        :waived(_) => plan.readings[i] == :text
        :asking(_) => false
      }
    }
  }

  :reading_columns(sheet, decisions) = @stage else return none
  var readings = List<Reading>()
  for decision in decisions { readings.push(try decision.reading()) }
  Plan { sheet, readings }
}

// The recipe that confirming this dialogue saves.
pub fn Dialogue.recipe(self) -> Recipe? {
  // **The recipe has every reading that's confirmed,** under its own column's name. It only leaves
  // out one that was inferred from no cells at all, or whose question was waived.
  claim (result is none) == (@plan() is none)
  claim if result is some(recipe) and @stage is :reading_columns(sheet, decisions) {
    recipe.separator == sheet.separator
      and recipe.columns.map(column => column.name) == sheet.names
      and every i in 0..decisions.size {
        recipe.lesson_for(sheet.names[i]).reading == match decisions[i] {
          :decided(reading, basis) if basis is not :all_empty => some(reading)
          else => none
        }
      }
  }

  // It also says which text is still open to question.
  claim if result is some(recipe) and @stage is :reading_columns(sheet, decisions) {
    every i in 0..decisions.size {
      recipe.lesson_for(sheet.names[i]).is_tentative == decisions[i].is_tentative()
    }
  }

  // It has each column's rulings, whether or not this table had their texts.
  claim if result is some(recipe) and @stage is :reading_columns(sheet, _) {
    every i in 0..sheet.names.size { recipe.lesson_for(sheet.names[i]).rulings == @rulings()[i] }
  }

  // A column of numbers keeps its saved currency signs, unless it has a new one and so has its own.
  claim if result is some(recipe) and @stage is :reading_columns(sheet, decisions) {
    every i in 0..decisions.size {
      saved = lesson_in_use(@saved, @answers, sheet.names[i]).signs
      if decisions[i].reading_to_save() is some(reading) and reading.kind is :number {
        found = reading.signs_in(sheet.column(i).cells)
        recipe.lesson_for(sheet.names[i]).signs
          == if every sign in found { saved.has(sign) } { saved } else { found }
      } else {
        recipe.lesson_for(sheet.names[i]).signs.is_empty()
      }
    }
  }

  :reading_columns(sheet, decisions) = @stage else return none
  plan = try @plan()
  in_use = if @recipe_choice == :forget { none } else { @saved }
  lessons = List.filled_by(decisions.size, index => {
    saved = in_use?.lesson_for(sheet.names[index]) else Lesson {}
    Lesson {
      reading: decisions[index].reading_to_save(),
      is_tentative: decisions[index].is_tentative(),
      signs: signs_to_save(decisions[index], sheet.value, index, saved.signs),
      rulings: @rulings()[index],
    }
  })

  Recipe(sheet.separator, @knows_separator(plan), sheet.names, lessons)
}

// What a recipe knew of its separator only holds for its own header.
fn Dialogue.knows_separator(self, plan: Plan) -> Bool {
  was_known = @saved is some(recipe)
    and recipe.knows_separator()
    and recipe.separator == plan.sheet.separator
    and recipe.has_columns(plan.sheet.names)
  was_known or @is_separator_chosen or loading.loads_any(plan.sheet.value, plan.readings)
}

fn signs_to_save(decision: Decision, sheet: Sheet, index: Int, saved: [Text]) -> List<Text> {
  reading = decision.reading_to_save() else return []
  if reading.kind is not :number { return [] }
  found = reading.signs_in(sheet.column(index).cells)
  if currency.has_new_sign(found, saved) { found } else { saved }
}

pub fn Plan.load(self) -> List<loading.Entry> { loading.load(@sheet.value, @readings) }

fn split_with(
  separator: Separator,
  lines: [Line],
  saved: Recipe?,
  choice: RecipeChoice?,
) -> (Stage, Rulings) fails TableError {
  written = Sheet(lines, separator)
  rulings = Rulings(written.names.map(name => saved?.lesson_for(name).rulings else []))
  in_force = rulings.in_force(choice == :forget)
  (judge(Frozen.of(written.without_markers(in_force)), in_force, saved, choice, Map()), rulings)
}

// Judges the recipe, unless the caller has answered about it, and then the columns and the
// candidates. The caller's answers about columns stand.
fn judge(
  sheet: Frozen<Sheet>,
  rulings: [List<Ruling>],
  saved: Recipe?,
  choice: RecipeChoice?,
  answered: Map<Int, Reading>,
) -> Stage {
  if saved is some(recipe) and choice is none {
    changes = drift.changes(recipe, sheet.value)
    if not changes.is_empty() { return :doubting_recipe(sheet, changes) }
  }

  in_use = if choice == :forget { none } else { saved }
  decisions = waivers.review(sheet.value, decide_columns(sheet.value, in_use, answered))
  match candidates.question(sheet.value, rulings) {
    some(question) => :asking_missing(sheet, decisions, question)
    none => :reading_columns(sheet, decisions)
  }
}

fn decide_columns(sheet: Sheet, recipe: Recipe?, answered: Map<Int, Reading>) -> List<Decision> {
  List.filled_by(sheet.names.size, index => {
    if answered.get(index + 1) is some(reading) { return Decision.decided(reading, :answered) }

    columns.decide(sheet.column(index), recipe?.lesson_for(sheet.names[index]) else Lesson {})
  })
}
