import ./helpers { rolled }

expect clue_for("PATENT") == "An inventor’s protection"
expect recipes_for("PATENT") == [rolled("P(AT)ENT"), rolled("PA(TEN)T")]
expect is_listed("PATENT") and is_listed("CHEAT") and not is_listed("PTENAT")

test "every dish can be rolled from the pantry, and its clue doesn't give it away" {
  for dish in dishes {
    recipes = recipes_for(dish.word)
    expect recipes.size > 0 and recipes.all(recipe => recipe.word() == dish.word)
    expect not dish.clue.upper_ascii().contains(dish.word)
  }
}

test "no two dishes share a word or a clue" {
  expect Set.of(dishes.map(dish => dish.word)).size == dishes.size
  expect Set.of(dishes.map(dish => dish.clue)).size == dishes.size
}
