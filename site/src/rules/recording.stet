// Writes a score as a WAV file, with one channel of 16-bit samples.
import ./score { Cue, duration }
import ./synth { sample_rate, samples_per_millisecond, synthesize }

const bytes_per_sample = 2
const full_scale = 32767
const gain = 2.0

pub fn wav(score: [Cue]) -> List<u8> {
  samples = mix(score)
  var file = header(u32(samples.size * bytes_per_sample))
  for sample in samples {
    level = (gain * F64(sample) * F64(full_scale)).to_int_clamped(-full_scale, full_scale)
    file.put_le16(u16.wrap(level))
  }

  file
}

fn mix(score: [Cue]) -> List<F32> {
  var samples = List.filled(duration(score) * samples_per_millisecond, F32(0.0))
  for cue in score {
    for i, sample in synthesize(cue.sound, cue.voice) {
      samples[cue.at * samples_per_millisecond + i] += sample
    }
  }

  samples
}

fn header(data_size: u32) -> List<u8> {
  var bytes = List<u8>()
  bytes.extend("RIFF")
  bytes.put_le32(36 + data_size)
  bytes.extend("WAVEfmt ")
  bytes.put_le32(16)  // This many bytes describe the format.
  bytes.put_le16(1)   // The samples aren't compressed.
  bytes.put_le16(1)   // There's one channel.
  bytes.put_le32(sample_rate)
  bytes.put_le32(sample_rate * bytes_per_sample)
  bytes.put_le16(bytes_per_sample)
  bytes.put_le16(8 * bytes_per_sample)
  bytes.extend("data")
  bytes.put_le32(data_size)
  bytes
}
