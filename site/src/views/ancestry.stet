// Plays the song as it came down to a bird, from tutor to tutor, or saves that as a file.
import browser
import icons { Icon }
import ../rules/aviary { Aviary }
import ../rules/bird { BirdId }
import ../rules/names { name }
import ../rules/recital
import ../rules/recording { wav }
import ../state/lesson
import ../state/player
import ../state/selection

pub view Ancestry(aviary: Aviary) {
  // The line ends at the selected bird if that has had a tutor, and otherwise at the youngest
  // adult.
  live was_tutored = (aviary.book.birds.get(selection.bird)?.heard.size else 0) > 0
  live heir: BirdId = if @was_tutored { selection.bird } else { aviary.book.birds.size - 1 }
  live line = aviary.book.line_of_tutors(@heir)
  live title = "{name(@line[0])} to {name(@heir)}"

  fn save() {
    Files.download(
      File([Uint8Array(wav(recital.procession(aviary, @line)))], "{@title}.wav", type: "audio/wav")
    )
  }

  if @line.size > 1 {
    <button
      class="small play"
      disabled={lesson.is_running}
      on.click={player.play(recital.procession(aviary, @line))}
    >
      <Icon name={icons.play}/>"Play from {@title}"
    </button>
    <button
      class="small"
      disabled={lesson.is_running or not player.play.running}
      on.click={player.stop()}
    >
      <Icon name={icons.circle_stop}/>"Stop"
    </button>
    <button class="small" on.click={save()}><Icon name={icons.download}/>"Save as WAV"</button>
  }
}
