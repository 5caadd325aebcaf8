// Small scenes and lives for the tests of the rules.
import ./life { Day, Life }
import ./neighbors { Neighbor }
import ./occasion { Choice, Occasion, Scene }
import ./setting { Setting }
import ./vows { Deed, Vow }

pub const calm = Vow { deed: :hurry }
pub const honest = Vow { deed: :lie }
pub const gentle = Vow { deed: :shout }

// A dry afternoon on which you must do one of two things. None stands for a harmless one.
pub fn either(first: Deed?, second: Deed?, present: List<Neighbor> = [:mai]) -> Occasion {
  choices: List<Choice> = [
    Choice { label: "First", deed: first },
    Choice { label: "Second", deed: second },
  ]

  Occasion {
    scene: Scene { title: "An example", cast: [:mai], choices },
    setting: Setting { hour: :afternoon, present },
  }
}

// A day on which you take the first of two ways.
pub fn doing(taken: Deed?, instead_of: Deed?, present: List<Neighbor>) -> Day {
  occasion = either(taken, instead_of, present: present)
  Day { occasion, choice: occasion.scene.choices[0] }
}

// The life of someone who is calm and honest, and has a third vow.
pub fn lived(days: [Day], third: Vow = gentle) -> Life {
  var life = Life([calm, honest, third])
  for day in days { life.live_through(day) }
  life
}
