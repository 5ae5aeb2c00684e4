// Plays one score at a time, and tells the views which syllables are sounding.
import ../rules/bird { BirdId, Spot }
import ../rules/score { Cue, duration }
import ./speaker { Speaker, SpeakerTime }

// Cues go to the speaker this many milliseconds early, which keeps the rhythm on a busy page and
// spreads out the work of synthesizing a long score.
const lookahead = 400
const tick = 20ms

pub var sounding = List<Cue>()
pub var is_muted = false

type Performance {
  // This is in order of time, and `next` is its first cue that has been neither sent nor missed.
  score: List<Cue>,
  next: Size = 0,
  // How many milliseconds of the score had passed when the clock was last read.
  position: Int = 0,
  // The pictures go by the page's clock, and the sound by the speaker's, which may drift from it.
  began: MonotonicTime,
  began_aloud: SpeakerTime,
}

fn Performance.read_clock(edit self) { @position = (Clock.monotonic() - @began).ms() }

fn Performance.miss_past_cues(edit self) {
  @next = max(@next, @score.count(cue => cue.at < @position))
}

fn Performance.send_next(edit self) {
  cue = @score[@next]
  offset = F64(cue.at) / 1000.0
  @next += 1

  // This is all that lateness does. The score goes on as if it had begun late enough for this cue.
  if Speaker.schedule(cue, @began_aloud + offset) is some(late) {
    @began = Clock.monotonic() - Duration.from_ms(cue.at)
    @began_aloud = late - offset
    @position = min(@position, cue.at)
  }
}

var performance = Performance { score: [], began: Clock.monotonic(), began_aloud: 0.0 }

pub action play(score: List<Cue>) {
  restart if running

  began_aloud = Speaker.begin_score()
  @performance = Performance {
    score: score.sorted_by(cue => cue.at),
    began: Clock.monotonic(),
    began_aloud,
  }

  end = duration(score)
  send_ahead()
  while @performance.position < end {
    due = score.filter(cue => cue.at <= @performance.position < cue.end())
    if due != @sounding { @sounding = due }
    await sleep(tick)
    keep_up()
  }

  @sounding = []
}

// Plays a score and waits for `length`, plus however late the score runs.
pub fn play_for(score: List<Cue>, length: Duration) {
  play(score)
  var left = length
  while left > 0s {
    await sleep(left)
    keep_up()
    left = length - Duration.from_ms(@performance.position)
  }
}

// Any new score fades out the last, and leaves none of its cues lit or waiting for Unmute. An empty
// one does just that.
pub fn stop() {
  if play.running { play([]) }
}

pub fn toggle_mute() {
  claim never uses Storage.set

  @is_muted = not @is_muted
  if @is_muted {
    // This also cuts off the cues that were sent early, so none counts as sent any more. Unmute
    // skips those that have begun by then, and sends the rest again.
    Speaker.silence()
    @performance.next = 0
  } else {
    // The next syllable may begin before the next tick.
    skip_to_now()
    send_ahead()
  }
}

// A hidden tab's timers run late, and what it missed isn't played when it comes back.
task skip_hidden_time {
  loop {
    await Window.wait_for(["visibilitychange"])
    skip_to_now()
  }
}

fn skip_to_now() {
  @performance.read_clock()
  @performance.miss_past_cues()
}

fn keep_up() {
  @performance.read_clock()
  send_ahead()
}

// The clock isn't read again afterwards. Synthesizing takes time, so the score could seem to be
// over with cues still to send.
fn send_ahead() {
  if @is_muted { return }
  if not Window.is_visible() { @performance.miss_past_cues() }
  while @performance.score.get(@performance.next) is some(cue)
      and cue.at < @performance.position + lookahead {
    @performance.send_next()
  }
}

pub fn is_sounding(spot: Spot, is_visitor: Bool = false) -> Bool {
  @sounding.any(cue => cue.spot == spot and cue.is_visitor == is_visitor)
}

pub fn cue_of(bird: BirdId, is_visitor: Bool = false) -> Cue? {
  @sounding.first_where(cue => cue.spot.bird == bird and cue.is_visitor == is_visitor)
}
