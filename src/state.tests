test "when the server has all the recipes it can hold, one can be changed but none added" {
  first = Recipe { separator: :comma, columns: [] }
  second = Recipe { separator: :tab, columns: [] }
  var state = State {}
  for number in 0..10_000 { state.save("r{number}", none, first) }

  expect state.save("more", none, first) fails :too_many_recipes
  state.save("r0", first, second)
  expect state.recipe("r0") == second
  expect state.delete("r1")
  state.save("more", none, first)
}
