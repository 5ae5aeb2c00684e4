// Plays one score at a time, and tells the views which syllables are sounding.
import ../rules/bird { BirdId, Spot }
import ../rules/score { Cue, duration }
import ./speaker { Speaker }

// Cues go to the speaker this many milliseconds early, which keeps the rhythm on a busy page and
// spreads out the work of synthesizing a long score.
const lookahead = 400
const tick = 20ms

pub var sounding = List<Cue>()
pub var is_muted = false

// The speaker has been offered the cues that begin before `sent_until`.
type Performance { score: List<Cue>, began: MonotonicTime, sent_until: Int = 0 }

fn Performance.elapsed(self) -> Int { (Clock.monotonic() - @began).ms() }

var performance = Performance { score: [], began: Clock.monotonic() }

pub action play(score: List<Cue>) {
  restart if running

  Speaker.start_over()
  @performance = Performance { score, began: Clock.monotonic() }
  end = duration(score)
  var now = 0
  while now < end {
    send_ahead(now)
    due = score.filter(cue => cue.at <= now < cue.end())
    if due != @sounding { @sounding = due }
    await sleep(tick)
    now = @performance.elapsed()
  }

  @sounding = []
}

pub fn stop() {
  if play.running { play([]) }
}

pub fn toggle_mute() {
  claim never uses Storage.set

  @is_muted = not @is_muted
  if @is_muted {
    Speaker.silence()
    @performance.sent_until = 0
  } else {
    // The next syllable may begin before the next tick.
    send_ahead(@performance.elapsed())
  }
}

fn send_ahead(now: Int) {
  if @is_muted { return }
  for cue in @performance.score {
    // Cues are missed while the sound is off, or a hidden tab's timers run late. They stay missed.
    if max(@performance.sent_until, now) <= cue.at < now + lookahead { Speaker.schedule(cue) }
  }

  @performance.sent_until = now + lookahead
}

pub fn is_sounding(spot: Spot, is_visitor: Bool = false) -> Bool {
  @sounding.any(cue => cue.spot == spot and cue.is_visitor == is_visitor)
}

pub fn cue_of(bird: BirdId, is_visitor: Bool = false) -> Cue? {
  @sounding.first_where(cue => cue.spot.bird == bird and cue.is_visitor == is_visitor)
}
