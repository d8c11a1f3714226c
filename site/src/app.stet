import ./play_screen { PlayScreen }

view Page() {
  <div class="page dark">
    <header><h1>"Umbrellas on the Avenue"</h1></header>
    <PlayScreen/>
  </div>
}
