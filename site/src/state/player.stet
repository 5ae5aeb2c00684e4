// Plays one score at a time, and tells the views which syllables are sounding.
import ../rules/bird { BirdId, Spot }
import ../rules/score { Cue, duration }
import ./speaker { Speaker }

// Cues go to the speaker this many milliseconds early, which keeps the rhythm on a busy page and
// spreads out the work of synthesizing a long score.
const lookahead = 400
const tick = 20ms

pub var sounding = List<Cue>()
pub var is_muted = false

// The score is in order of time, and `next` is its first cue that has been neither sent nor missed.
// Whenever a cue is late, `began` is moved up to suit it, so the rest of the score waits too.
type Performance { score: List<Cue>, began: MonotonicTime, next: Size = 0 }

fn Performance.elapsed(self) -> Int { (Clock.monotonic() - @began).ms() }

fn Performance.miss_cues_before(edit self, time: Int) {
  @next = max(@next, @score.count(cue => cue.at < time))
}

var performance = Performance { score: [], began: Clock.monotonic() }

pub action play(score: List<Cue>) {
  restart if running

  Speaker.start_over()
  @performance = Performance { score: score.sorted_by(cue => cue.at), began: Clock.monotonic() }
  end = duration(score)
  var now = send_ahead(0)
  while now < end {
    due = score.filter(cue => cue.at <= now < cue.end())
    if due != @sounding { @sounding = due }
    await sleep(tick)
    now = send_ahead(@performance.elapsed())
  }

  @sounding = []
}

// Plays a score and waits for `length`, plus however late the score runs.
pub fn play_for(score: List<Cue>, length: Duration) {
  play(score)
  var left = length
  while left > 0s {
    await sleep(left)
    left = length - Duration.from_ms(send_ahead(@performance.elapsed()))
  }
}

pub fn stop() {
  if play.running { play([]) }
}

pub fn toggle_mute() {
  claim never uses Storage.set

  @is_muted = not @is_muted
  if @is_muted {
    Speaker.silence()
    @performance.next = 0
  } else {
    // The next syllable may begin before the next tick.
    now = @performance.elapsed()
    @performance.miss_cues_before(now)
    _ = send_ahead(now)
  }
}

// A hidden tab's timers run late, and what it missed isn't played when it comes back.
task skip_hidden_time {
  loop {
    await Window.wait_for(["visibilitychange"])
    @performance.miss_cues_before(@performance.elapsed())
  }
}

// Gives the time in the score, which is less than `elapsed` if a cue was late.
fn send_ahead(elapsed: Int) -> Int {
  if @is_muted { return elapsed }
  if not Window.is_visible() { @performance.miss_cues_before(elapsed) }
  var now = elapsed
  while @performance.score.get(@performance.next) is some(cue) and cue.at < now + lookahead {
    is_late = Speaker.schedule(cue)
    @performance.next += 1
    if is_late {
      @performance.began = Clock.monotonic() - Duration.from_ms(cue.at)
      now = min(now, cue.at)
    }
  }

  now
}

pub fn is_sounding(spot: Spot, is_visitor: Bool = false) -> Bool {
  @sounding.any(cue => cue.spot == spot and cue.is_visitor == is_visitor)
}

pub fn cue_of(bird: BirdId, is_visitor: Bool = false) -> Cue? {
  @sounding.first_where(cue => cue.spot.bird == bird and cue.is_visitor == is_visitor)
}
