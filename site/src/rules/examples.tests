// Small scenes for the tests of the rules.
import ./neighbors { Neighbor }
import ./occasion { Choice, Occasion, Scene }
import ./setting { Setting }
import ./vows { Deed }

// A dry afternoon on which you must do one of two things. None stands for a harmless one.
pub fn either(first: Deed?, second: Deed?, present: List<Neighbor> = [:mai]) -> Occasion {
  choices: List<Choice> = [
    Choice { label: "First", deed: first },
    Choice { label: "Second", deed: second },
  ]

  Occasion {
    scene: Scene { title: "An example", cast: [:mai], choices },
    setting: Setting { hour: :afternoon, present },
  }
}
