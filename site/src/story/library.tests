import ../rules/vows { Deed }

test "no two scenes have the same title, by which the storyteller tells them apart" {
  expect Set.of(scenes.map(scene => scene.title)).size == scenes.size
}

test "each deed has four temptations, with a price for holding out" {
  for deed in Deed.all {
    tempting = temptations.filter(scene => scene.choices.any(choice => choice.deed == deed))
    expect tempting.size == 4
    for scene in tempting {
      expect scene.choices.count(choice => choice.deed is none and choice.price is not none) == 1
    }
  }
}
