// The stages of an import, in the order that their questions are asked, and which one it's in.
import ./candidates
import ./columns { Decision }
import ./drift
import ./history { History }
import ./recipes { Recipe }
import ./separators
import ./sheets { Sheet }
import ./waivers

// In the sheet, every marker has been emptied.
pub type Stage =
  | choosing_separator(separators.Question)
  | doubting_recipe(sheet: Frozen<Sheet>, changes: List<drift.Change>)
  | asking_missing(sheet: Frozen<Sheet>, decisions: List<Decision>, question: candidates.Question)
  | reading_columns(sheet: Frozen<Sheet>, decisions: List<Decision>)

pub table Stage.sheet(self) -> Frozen<Sheet>? {
  :choosing_separator(_) => none
  :doubting_recipe(sheet, _) or :asking_missing(sheet, _, _) or :reading_columns(sheet, _) => sheet
}

// Judges the recipe, unless the caller has answered about it, and then the columns and the
// candidates. The caller's answers about columns stand.
pub fn judge(sheet: Frozen<Sheet>, saved: Recipe?, history: History) -> Stage {
  if saved is some(recipe) and history.recipe_choice is none {
    changes = drift.changes(recipe, sheet.value)
    if not changes.is_empty() { return :doubting_recipe(sheet, changes) }
  }

  decisions = waivers.review(sheet.value, decide_columns(sheet.value, saved, history))
  match candidates.question(sheet.value, history.rulings()) {
    some(question) => :asking_missing(sheet, decisions, question)
    none => :reading_columns(sheet, decisions)
  }
}

fn decide_columns(sheet: Sheet, saved: Recipe?, history: History) -> List<Decision> {
  List.filled_by(sheet.names.size, index => match history.answered.get(index + 1) {
    some(reading) => Decision.decided(reading, :answered)
    none => columns.decide(sheet.column(index), history.lesson_for(saved, sheet.names[index]))
  })
}
