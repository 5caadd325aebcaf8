import ./big_days/hurry
import ./big_days/refuse_tea
import ./library

fn written() -> List<(Deed, Neighbor, BigDay)> {
  Neighbor.all.flat_map(maker => {
    [
      (Deed.hurry, maker, hurry.big_day_of(maker)),
      (Deed.refuse_tea, maker, refuse_tea.big_day_of(maker)),
    ]
  })
}

pub fn big_day_scenes() -> List<Scene> {
  written().map(((deed, maker, big_day)) => big_day.scene(maker, deed))
}

test "no big day shares its title or its price with another scene" {
  scenes = big_day_scenes() + library.scenes
  prices = scenes.flat_map(scene => scene.choices.filter_map(choice => choice.price))
  expect Set.of(scenes.map(scene => scene.title)).size == scenes.size
  expect Set.of(prices).size == prices.size
}

test "each way has one sentence of its own for the eulogy, about you and the stake's maker" {
  var sentences = Set<Text>()
  for (_, maker, big_day) in written() {
    for way in [big_day.keeping, big_day.breaking] {
      sentence = way.remembered.replace("\n", " ")
      expect sentence.starts_with("you ") and sentence.contains(maker.called)
      expect sentence.ends_with(".") and not sentence.replace(maker.called, "").contains(". ")
      sentences.add(sentence)
    }
  }

  expect sentences.size == 2 * written().size
}

test "a big day names no neighbor but its maker, since any other may be there or not" {
  for (_, maker, big_day) in written() {
    words = "{big_day.text} {big_day.keeping.outcome} {big_day.breaking.outcome}".replace("\n", " ")
    expect Neighbor.all.filter(neighbor => words.contains(neighbor.called)) == [maker]
  }
}
