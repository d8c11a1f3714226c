// The page's frame: its header, and whichever screen the address names.
import icons { Icon }
import widgets/shortcuts
import widgets/toasts
import ./address
import ./chimes
import ./commands
import ./help { Help }
import ./play_screen { PlayScreen }
import ./playing
import ./workshop_screen { WorkshopScreen }

view Page() {
  var listener = shortcuts.Listener()

  <div
    class="page dark"
    on.keydown={if @listener.press(event, commands.all) is some(order) { commands.run(order) }}
  >
    <header>
      <h1>"Umbrellas on the Avenue"</h1>
      <Screens/>
      <div class="extras">
        <button
          class="ghost"
          aria-label="Sound"
          aria-pressed={chimes.is_on}
          on.click={chimes.toggle()}
        >
          <Icon name={if chimes.is_on { icons.volume_2 } else { icons.volume_x }}/>
          <span class="wide-only">"Sound"</span>
        </button>
        <button class="ghost" aria-label="How to play" on.click={commands.set_help(true)}>
          <Icon name={icons.circle_question_mark}/><span class="wide-only">"How to play"</span>
        </button>
      </div>
    </header>
    if address.is_in_workshop { <WorkshopScreen/> } else { <PlayScreen/> }
    if commands.shows_help { <Help on.close={commands.set_help(false)}/> }
    <toasts.ToastList/>
  </div>
}

view Screens() {
  <nav aria-label="Screens">
    <a href={playing.level.address()} aria-current={if not address.is_in_workshop { "page" }}>
      "Play"
    </a>
    <a href={address.workshop} aria-current={if address.is_in_workshop { "page" }}>
      "Lay out a street"
    </a>
  </nav>
}
