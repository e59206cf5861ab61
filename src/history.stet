// The answers that a caller has given in one import, and which of them still stand.
import ./markers { Ruling, Rulings, Scope }
import ./readings { Reading }
import ./recipes { Lesson, Recipe }
import ./sheets { Separator }

// Columns are numbered from 1.
pub type Answer =
  | separator(Separator)
  | recipe(RecipeChoice)
  | column(number: Int, reading: Reading)
  | missing(is_marker: Bool)  // about the candidate that's in question
  | ruling(Scope, Ruling)

pub type RecipeChoice = keep | forget

// The code keeps only what still stands. The claims tie that to the whole series of answers.
pub type History {
  pub readonly answers: ProofOnly<List<Answer>> = proof_only([]),  // all that have been accepted
  pub readonly is_separator_chosen: Bool = false,
  pub readonly recipe_choice: RecipeChoice? = none,
  pub readonly answered: Map<Int, Reading> = Map(),  // by the number of the column
  pub readonly all_rulings: Rulings = Rulings([]),   // It has no columns until the table is split.
}
  claim @recipe_choice == recipe_answer(@answers)
  claim every number: Int { @answered.get(number) == answer_for(@answers, number) }

pub fn History.new() -> History { History {} }

// Begins the rulings for a table that has just been split, from those saved for its columns.
pub fn History.with_columns(take self, saved: Recipe?, names: [Text]) -> History {
  History {
    ..self,
    all_rulings: Rulings(names.map(name => saved?.lesson_for(name).rulings else [])),
  }
}

pub fn History.after_separator(self, separator: Separator) -> History {
  History {
    answers: proof_only(@answers + [Answer.separator(separator)]),
    is_separator_chosen: true,
    recipe_choice: if @is_recipe_forgotten() { :forget } else { none },
  }
}

pub fn History.after_recipe(self, choice: RecipeChoice) -> History {
  History { ..self, answers: proof_only(@answers + [Answer.recipe(choice)]), recipe_choice: choice }
}

pub fn History.after_column(take self, number: Int, reading: Reading) -> History {
  @answers = proof_only(@answers + [Answer.column(number, reading)])
  @answered[number] = reading
  self
}

pub fn History.after_ruling(self, scope: Scope, ruling: Ruling) -> History {
  History {
    ..self,
    answers: proof_only(@answers + [Answer.ruling(scope, ruling)]),
    all_rulings: @all_rulings.after(scope, ruling),
  }
}

// Only this module asks. The others go by `lesson_for` and `rulings`, which allow for it.
fn History.is_recipe_forgotten(self) -> Bool { @recipe_choice == :forget }

// What's saved for a column of this name, unless the recipe is forgotten.
pub fn History.lesson_for(self, saved: Recipe?, name: Str) -> Lesson {
  claim result == lesson_in_use(saved, @answers, name)

  if @is_recipe_forgotten() { Lesson {} } else { saved?.lesson_for(name) else Lesson {} }
}

// Each column's rulings, with the saved ones unless the recipe is forgotten.
pub fn History.rulings(self) -> [List<Ruling>] {
  if @is_recipe_forgotten() { @all_rulings.own } else { @all_rulings.with_saved }
}

// ## What a series of answers means

// The latest answer about a column, unless one about the separator came after it.
pub spec fn answer_for(answers: [Answer], number: Int) -> Reading? {
  match answers.last() {
    some(:column(about, reading)) if about == number => reading
    some(:separator(_)) | none => none
    else => answer_for(answers[..answers.size - 1], number)
  }
}

// Whether the latest ruling on this text in this column made it a marker, if there's been one since
// the last answer about the separator.
pub spec fn ruling_for(answers: [Answer], number: Int, text: Str) -> Bool? {
  match answers.last() {
    some(:ruling(scope, ruling)) if scope.has(number) and ruling.text == text => ruling.is_marker
    some(:separator(_)) | none => none
    else => ruling_for(answers[..answers.size - 1], number, text)
  }
}

// The latest answer about the recipe. One about the separator undoes `keep`, which was said of
// other columns, but nothing except `keep` undoes `forget`.
pub spec fn recipe_answer(answers: [Answer]) -> RecipeChoice? {
  match answers.last() {
    some(:recipe(choice)) => choice
    some(:separator(_)) if recipe_answer(answers[..answers.size - 1]) == :forget => :forget
    some(:separator(_)) | none => none
    else => recipe_answer(answers[..answers.size - 1])
  }
}

// What's saved for a column of this name, unless the caller said to forget the recipe.
pub spec fn lesson_in_use(saved: Recipe?, answers: [Answer], name: Str) -> Lesson {
  if saved is some(recipe) and recipe_answer(answers) != :forget {
    recipe.lesson_for(name)
  } else {
    Lesson {}
  }
}

pub spec fn is_saved_marker(saved: Recipe?, name: Str, text: Str) -> Bool {
  saved is some(recipe) and markers.marks(recipe.lesson_for(name).rulings, text)
}
