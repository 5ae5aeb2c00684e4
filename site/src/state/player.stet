// Plays one score at a time, and tells the views which syllables are sounding.
import ../rules/bird { BirdId, Spot }
import ../rules/score { Cue, duration }
import ./speaker { Speaker }

// Cues go to the speaker this many milliseconds early, which keeps the rhythm on a busy page and
// spreads out the work of synthesizing a long score.
const lookahead = 400
const tick = 20ms

pub var sounding = List<Cue>()
pub var is_muted = false

pub action play(score: List<Cue>) {
  restart if running

  Speaker.start_over()
  (began, end) = (Clock.monotonic(), duration(score))
  var now = 0, sent_until = 0
  while now < end {
    for cue in score {
      // A hidden tab's timers run late, and the cues that it has missed mustn't all sound at once.
      if max(sent_until, now) <= cue.at < now + lookahead and not @is_muted {
        Speaker.schedule(cue)
      }
    }

    sent_until = now + lookahead
    due = score.filter(cue => cue.at <= now < cue.end())
    if due != @sounding { @sounding = due }
    await sleep(tick)
    now = (Clock.monotonic() - began).ms()
  }

  @sounding = []
}

pub fn stop() {
  if play.running { play([]) }
}

pub fn toggle_mute() { @is_muted = not @is_muted }

pub fn is_sounding(spot: Spot) -> Bool { @sounding.any(cue => cue.spot == spot) }

pub fn cue_of(bird: BirdId) -> Cue? { @sounding.first_where(cue => cue.spot.bird == bird) }
