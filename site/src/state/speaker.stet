// The page's only use of Web Audio. It's behind a port, so that tests can hear what's played.
import browser
import ../rules/score { Cue }
import ../rules/synth { sample_rate, synthesize }

pub port Speaker {
  // Silences whatever is playing, and starts the clock that cues are timed by.
  start_over()
  schedule(cue: Cue)
}

pub data WebSpeaker {}

pub WebSpeaker is Speaker {
  fn start_over(self) { open_channel() }
  fn schedule(self, cue: Cue) { send(cue) }
}

// This leaves time to synthesize the first syllable before it's due.
const lead_seconds = 0.04

// Each score has a channel of its own, so that one which is cut short can fade without a click.
type Channel { context: AudioContext, output: AudioNode, volume: GainNode, start: F64 }

var channel: Channel? = none

fn open_channel() {
  if not window.supports("AudioContext") { return }
  (context, output) = if @channel is some(last) {
    last.volume.gain.set_target_at_time(0, last.context.current_time, 0.008)
    (last.context, last.output)
  } else {
    // A browser allows sound only after a click or a key press, so this waits for the first song.
    fresh = AudioContext()
    (fresh, glasshouse(fresh))
  }

  wake(context)
  volume = GainNode(context)
  volume.connect(output)
  @channel = Channel { context, output, volume, start: context.current_time + lead_seconds }
}

// A phone suspends sound when a call comes in, and doesn't resume it unasked.
action wake(context: AudioContext) {
  overlap if running

  await context.resume()
}

// A faint echo gives the songs some air, and the limiter keeps a chorus from clipping.
fn glasshouse(context: AudioContext) -> AudioNode {
  input = GainNode(context, gain: 0.7)
  limiter = DynamicsCompressorNode(context, threshold: -8, knee: 4, ratio: 12)
  input.connect(limiter)
  for (seconds, gain) in [(0.043, 0.14), (0.097, 0.08), (0.181, 0.04)] {
    (delay, echo) = (DelayNode(context, delay_time: seconds), GainNode(context, gain: gain))
    input.connect(delay)
    delay.connect(echo)
    echo.connect(limiter)
  }

  limiter.connect(context.destination)
  input
}

fn send(cue: Cue) {
  Channel { context, volume, start, .. } = @channel else return
  samples = synthesize(cue.sound, cue.voice)
  buffer = AudioBuffer(length: samples.size, sample_rate: sample_rate)
  buffer.copy_to_channel(Float32Array(samples), 0)
  source = AudioBufferSourceNode(context, buffer: buffer)
  panner = StereoPannerNode(context, pan: cue.pan)
  source.connect(panner)
  panner.connect(volume)
  source.start(start + F64(cue.at) / 1000.0)
}
