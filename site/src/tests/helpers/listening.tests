// A speaker that makes no sound, and lets a test ask what was sent to it.
import test_tabs { becomes_true }
import ../../rules/bird { BirdId }
import ../../rules/score { Cue }
import ../../state/speaker { Speaker, SpeakerTime }

pub data FakeSpeaker {}

pub FakeSpeaker is Speaker {
  fn begin_score(self) -> SpeakerTime { 0.0 }
  fn schedule(self, _cue: Cue, _due: SpeakerTime) -> SpeakerTime? { none }
  fn silence(self) {}
}

// Every cue that has been sent to the speaker so far.
pub fn played() -> List<Cue> { Speaker.schedule.calls.map(call => call.args.cue) }

pub fn wait_for_song(singer: BirdId) {
  expect becomes_true(20s, () => played().any(cue => cue.spot.bird == singer))
}

// Whoever has begun a song, in turn.
pub fn singers() -> List<Int> {
  played().filter(cue => cue.spot.slot == 0).map(cue => Int(cue.spot.bird))
}
