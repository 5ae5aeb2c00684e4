// The page's only use of Web Audio. It's behind a port, so that tests can hear what's played.
import browser
import ../rules/score { Cue }
import ../rules/synth { sample_rate, synthesize }

// Seconds on the audio clock, which is exact to the sample but stands still while sound is
// suspended. The speaker only reads it, and it's the player that keeps a score's time.
pub type SpeakerTime = F64

pub port Speaker {
  // Fades out whatever is playing, and gives the soonest that another score can begin.
  begin_score() -> SpeakerTime

  // If it's too late for the cue to be heard when it's `due`, gives when it will be instead.
  schedule(cue: Cue, due: SpeakerTime) -> SpeakerTime?

  // Cuts off all that has been scheduled, and its echo too.
  silence()
}

pub data WebSpeaker {}

pub WebSpeaker is Speaker {
  fn begin_score(self) -> SpeakerTime { open_channel() }
  fn schedule(self, cue: Cue, due: SpeakerTime) -> SpeakerTime? { send(cue, due) }
  fn silence(self) { replace_glasshouse() }
}

// This leaves time to synthesize the first syllable before it's due.
const lead_seconds = 0.04

// All sound, echo included, leaves by the `exit`.
type Glasshouse { input: AudioNode, exit: GainNode }

// Each score has a channel of its own, so that one which is cut short can fade without a click.
type Channel { context: AudioContext, output: Glasshouse, volume: GainNode }

fn Channel.new(context: AudioContext, output: Glasshouse) -> Channel {
  volume = GainNode(context)
  volume.connect(output.input)
  Channel { context, output, volume }
}

var channel: Channel? = none

fn open_channel() -> SpeakerTime {
  if not window.supports("AudioContext") { return 0.0 }
  (context, output) = if @channel is some(last) {
    fade_out(last.volume)
    (last.context, last.output)
  } else {
    // A browser allows sound only after a click or a key press, so this waits for the first song.
    fresh = AudioContext()
    (fresh, glasshouse(fresh))
  }

  wake(context)
  @channel = Channel(context, output)
  context.current_time + lead_seconds
}

// An echo can't be taken back, so the old glasshouse is shut for good with its sound inside.
fn replace_glasshouse() {
  last = @channel else return
  fade_out(last.output.exit)
  @channel = Channel(last.context, glasshouse(last.context))
}

fn fade_out(node: GainNode) {
  node.gain.set_target_at_time(0, node.context.current_time, 0.008)
}

// A phone suspends sound when a call comes in, and doesn't resume it unasked.
action wake(context: AudioContext) {
  overlap if running

  await context.resume()
}

// A faint echo gives the songs some air, and the limiter keeps a chorus from clipping.
fn glasshouse(context: AudioContext) -> Glasshouse {
  input = GainNode(context, gain: 0.7)
  limiter = DynamicsCompressorNode(context, threshold: -8, knee: 4, ratio: 12)
  input.connect(limiter)
  for (seconds, gain) in [(0.043, 0.14), (0.097, 0.08), (0.181, 0.04)] {
    (delay, echo) = (DelayNode(context, delay_time: seconds), GainNode(context, gain: gain))
    input.connect(delay)
    delay.connect(echo)
    echo.connect(limiter)
  }

  exit = GainNode(context)
  limiter.connect(exit)
  exit.connect(context.destination)
  Glasshouse { input, exit }
}

fn send(cue: Cue, due: SpeakerTime) -> SpeakerTime? {
  Channel { context, volume, .. } = try @channel
  samples = synthesize(cue.sound, cue.voice)
  buffer = AudioBuffer(length: samples.size, sample_rate: sample_rate)
  buffer.copy_to_channel(Float32Array(samples), 0)
  source = AudioBufferSourceNode(context, buffer: buffer)
  panner = StereoPannerNode(context, pan: cue.pan)
  source.connect(panner)
  panner.connect(volume)

  // The clock is read only now, since synthesizing takes time too.
  now = context.current_time
  late = if due < now { now + lead_seconds } else { none }
  source.start(late else due)
  late
}
