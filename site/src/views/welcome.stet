// The panel that greets a visitor, and hands the finished song to the old finch.
import widgets/toasts
import ../rules/tune { Preset }
import ../state/draft
import ../state/founding

fn open_school() {
  founding.open() catch refusal { return toasts.show(refusal.reason, kind: :error) }
  Window.focus("brood")
  Window.scroll("html", 0, 0)
}

pub view Welcome() {
  <section class="panel welcome" aria-labelledby="welcome">
    <h2 id="welcome">"Every family song starts somewhere"</h2>
    <p>
      "Finches aren’t born knowing how to sing. They copy their elders, a little imperfectly, and pass the mistakes on."
    </p>
    <ol>
      <li><b>"Compose"</b>" a song for Old Bramble. Drag a syllable up or down to tune it."</li>
      <li><b>"Perch and feed"</b>" the chicks who’ll learn it."</li>
      <li>
        <b>"Listen"</b>" as it drifts and splits, and follow any syllable back to its source."
      </li>
    </ol>
    <div class="presets" role="group" aria-labelledby="presets">
      <h3 id="presets">"Songs to start from"</h3>
      for preset in Preset.all {
        <button
          class="small"
          aria-pressed={draft.sounds == preset.sounds()}
          on.click={draft.start_from(preset.sounds())}
        >
          {preset.label}
        </button>
      }
      <button class="small" aria-pressed={draft.sounds.is_empty()} on.click={draft.start_from([])}>
        "Blank"
      </button>
    </div>
    <footer>
      <button class="primary" disabled={draft.sounds.is_empty()} on.click={open_school()}>
        "Teach it to Old Bramble"
      </button>
    </footer>
  </section>
}
