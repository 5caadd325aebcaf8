// Thu's life, which many tests open partway through. It's kept in thu.json, so that the scripts in
// test/ can read it too. After six seasons, Bi and Mr. Quang are asking.
import json { Json }
import test_tabs { BrowserTab }
import ./player { open_on, saved_life }

// The door and the way that Thu took, by position and by name. Some seasons have no doors.
pub data Season is Json { door: Int?, scene: Text, way: Int, choice: Text }

data Thu is Json { name: Text, vows: json.RawJson, seed: Int, seasons: List<Season> }

const file: Str = embed "thu.json"

fn thu() -> Thu {
  json.try_decode<Thu>(file) else panic("thu.json can't be read")
}

pub fn thus_seasons() -> List<Season> { thu().seasons }

pub fn thus_steps(seasons: Size) -> Text {
  steps = thus_seasons()[..seasons].map(season => {
    visit = season.door.map(index => "\{\"visit\":{index}\},") else ""
    ",{visit}\{\"choose\":{season.way}\},\"go_on\""
  })

  "[\"start_asking\"{steps.join("")}]"
}

// Thu's first seasons, as the browser stores them.
pub fn thus_life(seasons: Size) -> Text {
  Thu { name, vows, seed, .. } = thu()
  saved_life(name: name, vows: json.encode(vows), seed: seed, steps: thus_steps(seasons))
}

pub fn thu_after(seasons: Size) -> BrowserTab { open_on(thus_life(seasons)) }
