import ./examples { either }

const sworn: List<Vow> = [
  Vow { deed: :hurry },
  Vow { deed: :lie },
  Vow { deed: :shout, when: :in_the_rain },
]

test "a scene is a conflict when both ways break a vow" {
  expect either(:hurry, :lie).is_conflict(sworn)
}

test "a harmless way, or a deed you never swore off, is a way out" {
  expect not either(:hurry, none).is_conflict(sworn)
  expect not either(:hurry, :be_late).is_conflict(sworn)
}

test "a vow about the rain only makes a conflict when it's raining" {
  var occasion = either(:hurry, :shout)
  expect not occasion.is_conflict(sworn)
  occasion.setting.is_raining = true
  expect occasion.is_conflict(sworn)
}

test "a vow is kept only where it could have been broken" {
  occasion = either(:hurry, :shout)
  (run, yell) = (occasion.scene.choices[0], occasion.scene.choices[1])
  expect sworn.filter(vow => occasion.keeps(yell, vow)) == [Vow { deed: :hurry }]
  expect not sworn.any(vow => occasion.keeps(run, vow))
}
