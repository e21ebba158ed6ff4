import ./rules/game { Game }
import ./views/catalog { Catalog }
import ./views/pot { Definitions }

view Page() {
  <main class="light">
    <Definitions/>
    <h1>"Spouts, Lids and Handles"</h1>
    <Catalog game={Game(1)}/>
  </main>
}
