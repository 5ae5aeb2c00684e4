// What the page tests share.
import ../rules/score { Cue }
import ../state/speaker { Speaker }

pub data FakeSpeaker {}

pub FakeSpeaker is Speaker {
  fn start_over(self) {}
  fn schedule(self, _cue: Cue) {}
}

// Every cue that has been sent to the speaker so far.
pub fn played() -> List<Cue> { Speaker.schedule.calls.map(call => call.args.cue) }
