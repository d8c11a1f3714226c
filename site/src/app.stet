import ./avenue { Avenue }
import ./rules/puzzles

view Page() {
  <div class="page dark">
    <header><h1>"Umbrellas on the Avenue"</h1></header>
    <main><Avenue street={puzzles.all[0].street}><span></span></Avenue></main>
  </div>
}
