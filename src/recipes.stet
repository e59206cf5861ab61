// A recipe records how a confirmed table was read, so that the next file can be read the same way.

pub type RecipeName = Text where is_recipe_name(it)

fn is_recipe_name(text: Str) -> Bool {
  1 <= text.size <= 64
    and text.bytes.all(c => c.is_letter() or c.is_digit() or c is '-' | '_' | '.')
}

pub data RecipeColumn { name: Text }
pub data Recipe { columns: List<RecipeColumn> }
