// The pieces that the story's screens share.
import ../rules/life { Life }
import ../rules/neighbors { Neighbor }
import ../rules/vows { Vow }
import ../street/people { Portrait }

pub const way_home = "Turn round and go home"

// Which of the three vows this is, which gives it its color.
pub fn position_of(vow: Vow, life: Life) -> Size {
  life.vows.find(vow) else panic("this vow wasn't sworn")
}

// It takes the focus, so that a keyboard or a screen reader starts each screen from the top.
pub view Heading(above: Str, title: Str) {
  <hgroup>
    <p class="dateline">{above}</p>
    <h2 tabindex="-1" autofocus>{title}</h2>
  </hgroup>
}

pub view VowName(vow: Vow, life: Life) {
  <em class="vow-name vow-{position_of(vow, life)}">{vow.sworn()}</em>
}

pub view Faces(neighbors: [Neighbor]) {
  <span class="faces">
    for neighbor in neighbors { <Portrait neighbor={neighbor}/> }
  </span>
}
