// The page's frame: its header, and whichever screen the address names.
import widgets/toasts
import ./address
import ./play_screen { PlayScreen }
import ./playing
import ./workshop_screen { WorkshopScreen }

view Page() {
  <div class="page dark">
    <header>
      <h1>"Umbrellas on the Avenue"</h1>
      <Screens/>
    </header>
    if address.is_in_workshop { <WorkshopScreen/> } else { <PlayScreen/> }
    <toasts.ToastList/>
  </div>
}

view Screens() {
  <nav aria-label="Screens">
    <a href={playing.level.address()} aria-current={if not address.is_in_workshop { "page" }}>
      "Play"
    </a>
    <a href={address.workshop} aria-current={if address.is_in_workshop { "page" }}>
      "Lay out a street"
    </a>
  </nav>
}
