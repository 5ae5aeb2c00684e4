import icons { Icon }
import ./state/player
import ./state/speaker { Speaker, WebSpeaker }
import ./views/composer { Composer }
import ./views/welcome { Welcome }

with Speaker = WebSpeaker {}

view Page() {
  <main class="light">
    <header class="masthead">
      <h1>"The Finch Song School"</h1>
      <button class="small ghost" on.click={player.toggle_mute()}>
        if player.is_muted {
          <Icon name={icons.volume_x}/>"Unmute"
        } else {
          <Icon name={icons.volume_2}/>"Mute"
        }
      </button>
    </header>
    <div class="stage">
      <Composer/>
      <Welcome/>
    </div>
  </main>
}
