// Notes each syllable that the page starts, and whether it was faded out before its end.
{
  const syllables = []

  const start = AudioBufferSourceNode.prototype.start
  AudioBufferSourceNode.prototype.start = function (when) {
    const at = 1000 * Math.max(when, this.context.currentTime)
    const length = Math.round(1000 * this.buffer.duration)
    const sum = this.buffer.getChannelData(0).reduce((total, sample) => total + Math.abs(sample))
    syllables.push({ at, length, sum, isWhole: true })
    start.call(this, when)
  }

  // The page fades only when it puts an end to all that it has started.
  const fade = AudioParam.prototype.setTargetAtTime
  AudioParam.prototype.setTargetAtTime = function (target, when, speed) {
    for (const it of syllables) it.isWhole &&= it.at + it.length <= 1000 * when
    return fade.call(this, target, when, speed)
  }

  // Gives the syllables since it was last called, in the order that they sound.
  window.takeSyllables = () => syllables.splice(0).sort((a, b) => a.at - b.at)
}
