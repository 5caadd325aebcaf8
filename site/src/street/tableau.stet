// What the picture shows at each stage of the story.
import ../rules/life { Life }
import ../rules/neighbors { Neighbor }
import ../rules/occasion { Occasion }
import ../rules/setting { Hour, Setting }
import ../rules/vows { Vow }
import ../story/calendar
import ../story/playthrough { Playthrough }
import ./layout

// `gathering` is the x at which those who are present have
// gathered, while everyone else is indoors.
pub data Tableau {
  life: Life,
  setting: Setting,
  day: Size = 0,
  doors: List<Occasion> = [],
  gathering: Int? = none,
  is_flooded: Bool = false,
  is_funeral: Bool = false,
}

pub fn tableau_of(playthrough: Playthrough) -> Tableau {
  (life, day) = (playthrough.life, playthrough.today())
  match playthrough.stage {
    :wandering(doors) => Tableau {
      life,
      day,
      setting: Setting { hour: if day % 2 == 0 { Hour.morning } else { :afternoon } },
      doors,
    }
    :deciding(occasion, _) => during(occasion, life, day)
    :reflecting(lived) if lived.went_home() => Tableau {
      life,
      day,
      setting: lived.occasion.setting,
    }
    :reflecting(lived) => during(lived.occasion, life, day)
    :mourned => Tableau {
      life,
      day: calendar.funeral_day,
      setting: Setting { hour: :night, present: Neighbor.all },
      gathering: layout.width / 2,
      is_funeral: true,
    }
  }
}

fn during(occasion: Occasion, life: Life, day: Size) -> Tableau {
  is_flooded = calendar.is_flood_day(day)
  gathering = if is_flooded { layout.boat_x } else { layout.house_middle(occasion.scene.host()) }
  Tableau { life, day, setting: occasion.setting, gathering, is_flooded }
}

pub fn Tableau.is_outdoors(self, neighbor: Neighbor) -> Bool {
  @gathering is none or @setting.present.has(neighbor)
}

// A cord hangs in two pieces on the day that its vow is broken, and is knotted by the next.
pub fn Tableau.is_snapped(self, vow: Vow) -> Bool {
  @life.days.get(@day) is some(today) and today.breaks(vow)
}

// Those who gather stand side by side, in the order of their houses.
pub fn Tableau.x_of(self, neighbor: Neighbor) -> Int {
  crowd = Neighbor.all.filter(it => @setting.present.has(it) and not @is_stranded(it))
  (some(middle), some(place)) =
    (@gathering, crowd.find(neighbor)) else return layout.house_middle(neighbor) + 10

  middle + 18 * (2 * place + 1 - crowd.size)
}

// Mr. Quang stays in his shop until you've got him out.
fn Tableau.is_stranded(self, neighbor: Neighbor) -> Bool {
  @is_flooded and neighbor == :quang and @life.days.size == @day
}

// From 0 for a stranger to 1 for someone whom the whole lane counts on.
pub fn Tableau.trust(self) -> F64 {
  min(1.0, F64(@life.plans.count(plan => plan.stands())) / 16.0)
}
