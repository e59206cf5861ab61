// The saved recipes, which all callers share.
import server/saved_state
import server/store
import ./recipes { Recipe, RecipeName }

const max_recipes = 10_000

pub type State { recipes: store.Table<RecipeName, Recipe> = store.Table(max_rows: max_recipes) }

pub State is store.Tables

pub State is saved_state.Stored {
  fn rules(_before: State, _after: State, edit _tx: saved_state.Tx) {}
}

pub const database = saved_state.Database<State>.new()

pub fn State.recipe_names(self) -> List<RecipeName> { @recipes.all().keys() }

pub fn State.recipe(self, name: RecipeName) -> Recipe? { @recipes.get(name) }

pub type SaveError = changed_meanwhile | too_many_recipes

// `seen` is what was saved under this name when the caller's import began. If somebody has saved
// other answers since, they aren't overwritten.
pub fn State.save(edit self, name: RecipeName, seen: Recipe?, recipe: Recipe) fails SaveError {
  // **Nobody's change is undone unseen,** whether they saved this recipe or deleted it.
  spec was = (old @recipes).row(name)
  claim (fails :changed_meanwhile) == (was != seen and was != recipe)
  claim if fails :too_many_recipes { was is none and (old @recipes).size() >= 10_000 }
  claim @recipes.row(name) == if succeeds { some(recipe) } else { was }
  claim @recipes.differs_only_at(old @recipes, name)

  current = @recipes.get(name)
  if current == recipe { return }
  if current != seen { fail SaveError.changed_meanwhile }
  if current is none and @recipes.size() >= max_recipes { fail SaveError.too_many_recipes }
  @recipes.put(name, recipe)
}

// Returns false if there's no such recipe.
pub fn State.delete(edit self, name: RecipeName) -> Bool {
  claim result == ((old @recipes).row(name) is not none) and @recipes.row(name) is none
  claim @recipes.differs_only_at(old @recipes, name)

  if not @recipes.has(name) { return false }
  @recipes.remove(name)
  true
}
