// Builds the recipe that a confirmed table leaves for the next file.
import ./columns { Decision }
import ./currency_rules
import ./history { History }
import ./loading
import ./plans { Plan }
import ./recipes { Lesson, Recipe }
import ./sheets { Sheet }

// Whether a lesson has what a column with these cells teaches. `before` is the one that was in use.
pub spec fn is_learned(lesson: Lesson, decision: Decision, cells: [Str], before: Lesson) -> Bool {
  // A reading is only left out if it was inferred from no cells at all, or its question was waived.
  confirmed = match decision {
    :decided(reading, basis) if basis is not :all_empty => some(reading)
    else => none
  }

  // A column of numbers keeps its saved currency signs, unless it has a new one and so has its own.
  has_signs = if confirmed is some(reading) and reading.kind is :number {
    found = currency_rules.signs_in(cells, [reading])
    lesson.signs
      == if every sign in found { before.signs.has(sign) } { before.signs } else { found }
  } else {
    lesson.signs.is_empty()
  }

  lesson.reading == confirmed and lesson.is_tentative == decision.is_tentative() and has_signs
}

// Each column's rulings are saved whether or not this table had their texts.
pub fn recipe_for(plan: Plan, decisions: [Decision], saved: Recipe?, history: History) -> Recipe {
  require decisions.size == plan.sheet.names.size

  names = plan.sheet.names
  lessons = List.filled_by(names.size, index => {
    before = history.lesson_for(saved, names[index])
    Lesson {
      reading: decisions[index].reading_to_save(),
      is_tentative: decisions[index].is_tentative(),
      signs: signs_to_save(decisions[index], plan.sheet.value, index, before.signs),
      rulings: history.rulings()[index],
    }
  })

  Recipe(plan.sheet.separator, has_grounds_for_separator(plan, saved, history), names, lessons)
}

fn signs_to_save(decision: Decision, sheet: Sheet, index: Int, saved: [Text]) -> List<Text> {
  reading = decision.reading_to_save() else return []
  if reading.kind is not :number { return [] }
  found = currency_rules.signs_in(sheet.column(index).cells, [reading])
  if currency_rules.has_new_sign(found, saved) { found } else { saved }
}

// Whether the separator is more than a guess from the header. What a recipe knew of its own
// outlasts `forget`, but only holds for its own column names.
fn has_grounds_for_separator(plan: Plan, saved: Recipe?, history: History) -> Bool {
  was_known = saved is some(recipe)
    and recipe.knows_separator()
    and recipe.separator == plan.sheet.separator
    and recipe.has_columns(plan.sheet.names)
  was_known or history.is_separator_chosen or loading.loads_any(plan.sheet.value, plan.readings)
}
