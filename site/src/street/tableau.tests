import ../story/playthrough { random_life, random_vows }

test "Mr. Quang only joins the others in the boat once you've got him out" {
  pictures = random_life(random_vows(1), 1).map(tableau_of).filter(picture => picture.is_flooded)
  expect pictures.map(picture => picture.x_of(:quang)) == [268, 416]
}
