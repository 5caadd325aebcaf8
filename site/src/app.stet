import ./draft
import ./game
import ./panels/deciding { Deciding }
import ./panels/reflecting { Reflecting }
import ./panels/swearing { Swearing }
import ./panels/wandering { Wandering }
import ./story/playthrough { Playthrough }
import ./street/street { Street }

view Page() {
  <div class="page" id="top">
    <header class="masthead"><h1>"Three Things I Never Do"</h1></header>
    <main>
      <div class="lane">
        <Street
          setting={draft.preview}
          season={:autumn}
          vows={game.current?.life.vows else draft.vows}
        />
      </div>
      if game.current is some(playthrough) {
        <Story key={game.steps_taken} playthrough={playthrough}/>
      } else {
        <Swearing/>
      }
    </main>
  </div>
}

view Story(playthrough: Playthrough) {
  match playthrough.stage {
    :wandering(offers) => <Wandering life={playthrough.life} offers={offers}/>
    :deciding(occasion) => <Deciding life={playthrough.life} occasion={occasion}/>
    :reflecting(day) => <Reflecting life={playthrough.life} day={day}/>
    :mourned => <p>"The end."</p>
  }
}
