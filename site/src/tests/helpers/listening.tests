// A speaker that makes no sound, and lets a test ask what was sent to it.
import ../../rules/score { Cue }
import ../../state/speaker { Speaker }

pub data FakeSpeaker {}

pub FakeSpeaker is Speaker {
  fn start_over(self) {}
  fn schedule(self, _cue: Cue) -> Bool { false }
  fn silence(self) {}
}

// Every cue that has been sent to the speaker so far.
pub fn played() -> List<Cue> { Speaker.schedule.calls.map(call => call.args.cue) }
