// The first screen, on which the three vows are built.
import unicode
import ../draft
import ../game
import ../rules/vows { Circumstance, Deed, Vow, can_meet }

const ordinals: List<Text> = ["First", "Second", "Third"]

pub view Swearing() {
  var name = ""

  <form class="story swearing" on.submit={game.begin(unicode.trim(@name), draft.vows)}>
    if game.is_unreadable {
      <p class="alert warning" role="alert">
        "Your saved life couldn't be read. It may be from a newer version of the game."
      </p>
    }
    <h2>"You come to Tamarind Lane with one suitcase and three vows."</h2>
    <p>
      "Keep them where people can see, and the neighbors will learn to steer around you. Then they "
      "will start to depend on you. Then one day you won't be able to keep all three."
    </p>
    for position, vow in draft.vows key position { <VowBuilder position={position} vow={vow}/> }
    <p class="note" role="status">{forecast(draft.vows)}</p>
    <label>
      <span>"Your name " <small>"(optional, for the eulogy)"</small></span>
      <input maxlength="30" autocomplete="off" value={edit @name}/>
    </label>
    <div class="row">
      <button class="primary">"Swear, and move in"</button>
      <button type="button" on.click={draft.shuffle()}>"Surprise me"</button>
    </div>
  </form>
}

view VowBuilder(position: Size, vow: Vow) {
  // The action that this vow had when its list took the focus, once another has been picked.
  var former: Deed? = none

  // An arrow key picks each action that it passes, so each pick first undoes the last one's trade.
  fn pick(deed: Deed) {
    first = @former else vow.deed
    @former = first
    draft.set_deed(position, first)
    draft.set_deed(position, deed)
  }

  <div class="vow-builder vow-{position}">
    <span>"I never"</span>
    <select
      aria-label="{ordinals[position]} vow's action"
      value={vow.deed}
      on.change={pick(value)}
      on.blur={@former = none}
    >
      for deed in Deed.all { <option value={deed.name}>{deed.words}</option> }
    </select>
    <select
      aria-label="{ordinals[position]} vow's circumstance"
      value={vow.when}
      on.change={draft.set_circumstance(position, value)}
    >
      for when in Circumstance.all { <option value={when.name}>{when.words}</option> }
    </select>
  </div>
}

fn forecast(vows: [Vow]) -> Text {
  if vows.any(first => vows.any(second => not can_meet(first.when, second.when))) {
    "A vow for the morning can never collide with one for the night. You may have found a loophole."
  } else if vows.any(vow => vow.when != :always) {
    "A narrow vow leaves you free at other times, but nobody can see it kept then."
  } else {
    "These hold at any hour and in any weather. Any two of them can collide."
  }
}
