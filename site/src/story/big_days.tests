import ../rules/neighbors { Neighbor }
import ../rules/vows { Deed, Vow }
import ./library

fn every_stake() -> List<Stake> {
  Deed.all.flat_map(deed => Neighbor.all.map(neighbor => Stake { neighbor, vow: Vow { deed } }))
}

pub fn big_day_scenes() -> List<Scene> { every_stake().map(scene_for) }

test "no big day shares its title or its price with another scene" {
  scenes = big_day_scenes() + library.scenes
  prices = scenes.flat_map(scene => scene.choices.filter_map(choice => choice.price))
  expect Set.of(scenes.map(scene => scene.title)).size == scenes.size
  expect Set.of(prices).size == prices.size
}

test "each way has one sentence of its own for the eulogy, about you and the stake's maker" {
  var sentences = Set<Text>()
  for stake in every_stake() {
    (maker, big_day) = (stake.neighbor, big_day_of(stake))
    for way in [big_day.keeping, big_day.breaking] {
      sentence = way.remembered.replace("\n", " ")
      expect sentence.starts_with("you ") and sentence.contains(maker.called)
      expect sentence.ends_with(".") and not sentence.replace(maker.called, "").contains(". ")
      sentences.add(sentence)
    }
  }

  expect sentences.size == 72
}

test "a big day names no neighbor but its maker, since any other may be there or not" {
  for stake in every_stake() {
    (maker, big_day) = (stake.neighbor, big_day_of(stake))
    words = "{big_day.text} {big_day.keeping.outcome} {big_day.breaking.outcome}".replace("\n", " ")
    expect Neighbor.all.filter(neighbor => words.contains(neighbor.called)) == [maker]
  }
}
