import ./draft
import ./game
import ./panels/swearing { Swearing }
import ./street/street { Street }

view Page() {
  <div class="page">
    <header class="masthead"><h1>"Three Things I Never Do"</h1></header>
    <main>
      <div class="lane">
        <Street
          setting={draft.preview}
          season={:autumn}
          vows={game.current?.life.vows else draft.vows}
        />
      </div>
      if game.current is none { <Swearing/> }
    </main>
  </div>
}
