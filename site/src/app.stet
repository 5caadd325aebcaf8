import widgets/dialog
import widgets/toasts
import widgets/tooltips
import ./draft
import ./game
import ./panels/deciding { Deciding }
import ./panels/ledger { Ledger }
import ./panels/masthead { Masthead }
import ./panels/mourning { Mourning }
import ./panels/reflecting { Reflecting }
import ./panels/swearing { Swearing }
import ./panels/wandering { Wandering }
import ./rules/life { Life }
import ./story/playthrough { Playthrough }
import ./street/street { Street }
import ./street/tableau { Tableau, tableau_of }

// No control, on any screen, forgets a life without a yes.
claim before game.start_over(_) { dialog.confirm returned true }
claim before game.save(_, shown) { shown is not :unreadable(_) or dialog.confirm returned true }

var is_moving = not Window.matches_media("(prefers-reduced-motion: reduce)")

live tableau = match game.current {
  some(playthrough) => tableau_of(playthrough)
  none => Tableau { life: Life(draft.vows), setting: draft.preview }
}

// On a small screen, each new stage would otherwise open partway down.
task return_to_top {
  restart on game.steps_taken

  await next_draw()
  Window.scroll_to("top")
}

view Page() {
  <div class="page" id="top">
    <Masthead is_moving={edit @is_moving}/>
    <main>
      <div class="lane">
        <Street tableau={@tableau} is_moving={@is_moving}/>
        if game.current is some(playthrough) {
          <Ledger life={playthrough.life}/>
        } else {
          <Legend/>
        }
      </div>
      if game.current is some(playthrough) {
        <Story key={game.steps_taken else 0} playthrough={playthrough}/>
      } else {
        <Swearing/>
      }
    </main>
    <dialog.ConfirmDialog/>
    <toasts.ToastList/>
    <tooltips.Tooltips/>
  </div>
}

view Legend() {
  <p class="legend">
    "Each vow is a cord over the lane. When a neighbor builds a plan on one, they hang a lantern "
    "from it. Break the vow, and its lanterns go out."
  </p>
}

view Story(playthrough: Playthrough) {
  match playthrough.stage {
    :wandering(doors) => <Wandering life={playthrough.life} doors={doors}/>
    :deciding(occasion, _) => <Deciding life={playthrough.life} occasion={occasion}/>
    :reflecting(day) => <Reflecting life={playthrough.life} day={day}/>
    :mourned => <Mourning life={playthrough.life}/>
  }
}
