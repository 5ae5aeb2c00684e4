// Records all that the page sends to the speakers. The browser's own Web Audio does the rendering,
// in step with a clock that moves only when the test waits. So a busy machine changes nothing.
{
  const sampleRate = 32000
  const samplesPerMs = sampleRate / 1000
  const blockMs = 128 / samplesPerMs
  const longestSeconds = window.secondsToRecord ?? 15

  let now = 0
  let lastTimerId = 0
  const timers = new Map()
  performance.now = () => now
  window.clearTimeout = id => timers.delete(id)
  window.setTimeout = (run, delay = 0) => {
    timers.set(++lastTimerId, { run, at: now + Math.max(delay, 0) })
    return lastTimerId
  }

  let audio = null
  window.AudioContext = class extends OfflineAudioContext {
    constructor() {
      if (audio) throw new Error("Only one AudioContext can be recorded")
      super(2, longestSeconds * sampleRate, sampleRate)
      Object.assign(this, { began: now, rendered: 0, recording: null, ahead: 0 })
      audio = this
    }

    // While the page is busy, the clock gets ahead of the rendering.
    get currentTime() { return super.currentTime + this.ahead / 1000 }

    // It's the test that lets time pass, and not the page.
    async resume() {}

    goOn() {
      if (this.recording) super.resume()
      else this.recording = this.startRendering()
      return this.recording
    }

    async catchUp() {
      this.ahead = 0
      const due = Math.floor((now - this.began) / blockMs) * blockMs
      if (due <= this.rendered) return
      this.rendered = due
      // The time is rounded up to a whole block.
      const reached = this.suspend((due - blockMs / 2) / 1000)
      this.goOn()
      await reached
    }
  }

  const letPageRun = () => scheduler.postTask(() => {})

  async function moveClock(to) {
    now = Math.max(now, to)
    await audio?.catchUp()
  }

  const copyToChannel = AudioBuffer.prototype.copyToChannel
  AudioBuffer.prototype.copyToChannel = function (...given) {
    now += recorder.synthesisMs
    audio.ahead += recorder.synthesisMs
    copyToChannel.apply(this, given)
  }

  window.recorder = {
    // How long the page takes to make each syllable.
    synthesisMs: 0,

    // Time passes and sound plays, but the page is too busy to run its timers.
    stall: ms => moveClock(now + ms),

    async wait(ms) {
      const end = now + ms
      for (;;) {
        await letPageRun()
        const [id, timer] = [...timers].sort(([, a], [, b]) => a.at - b.at)[0] ?? []
        if (!timer || timer.at > end) return moveClock(end)
        timers.delete(id)
        await moveClock(timer.at)
        timer.run()
      }
    },

    // Ends the recording, and gives the loudest sample of each millisecond since the page loaded.
    async finish() {
      const levels = Array(now).fill(0)
      if (!audio) return levels
      const recording = await audio.goOn()
      for (const channel of [0, 1]) {
        const samples = recording.getChannelData(channel)
        for (let i = 0; i < (now - audio.began) * samplesPerMs; i++) {
          const ms = audio.began + Math.floor(i / samplesPerMs)
          levels[ms] = Math.max(levels[ms], Math.abs(samples[i]))
        }
      }
      return levels
    },
  }
}
