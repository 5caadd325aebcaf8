import ../rules/examples { doing, lived }

test "a vow that nobody saw, and one that was only broken, held nothing up" {
  life = lived([doing(:lie, :shout, [:bi])])
  eulogy = eulogy_for("", life, :second)
  nothing = "None of us ever built anything on it. Perhaps that one was just for you."

  expect eulogy.title == "For our neighbor" and eulogy.closing.size == 1
  expect eulogy.opening.contains("so quietly")
  expect eulogy.passages.flat_map(part => part.paragraphs) == [
    "We never saw you keep it. You never broke it. {nothing}",
    "We never saw you keep it. You broke it in your first autumn. {nothing}",
    "We saw you keep it once. You never broke it. At the end it was holding up Bi's report card.",
  ]
}

test "a season at home is told even if no price was ever paid" {
  life = lived([Day { ..doing(:lie, :shout, [:bi]), choice: none }])
  [at_home, _] =
    eulogy_for("", life, :second).closing else panic("there aren't two closing paragraphs")
  expect at_home == "You stayed at home in your first autumn. We kept you a stool."
}
