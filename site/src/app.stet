import ./rules/setting { Setting }
import ./street/street { Street }

view Page() {
  <div class="page">
    <header class="masthead"><h1>"Three Things I Never Do"</h1></header>
    <main>
      <div class="lane"><Street setting={Setting { hour: :afternoon }} season={:autumn}/></div>
    </main>
  </div>
}
