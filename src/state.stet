// The saved recipes, which all callers share.
import server/saved_state
import server/store
import ./recipes { Recipe, RecipeName }

const max_recipes = 10_000

pub type State { recipes: store.Table<RecipeName, Recipe> = store.Table(max_rows: max_recipes) }

pub State is store.Tables

pub State is saved_state.Stored {
  fn rules(_before: State, _after: State, edit _tx: saved_state.Tx) {}
}

pub const database = saved_state.Database<State>.new()

pub fn State.recipe_names(self) -> List<RecipeName> { @recipes.all().keys() }
