// Listens to a real AudioContext, which the browser keeps silent until there has been a gesture.
{
  let meter = null
  window.AudioContext = class extends AudioContext {
    get destination() { return meter ??= new AnalyserNode(this, { fftSize: 32768 }) }
  }

  window.becomesLouderThan = async (level, ms) => {
    const samples = new Float32Array(32768)
    for (const end = performance.now() + ms; performance.now() < end; ) {
      await new Promise(resolve => setTimeout(resolve, 20))
      meter?.getFloatTimeDomainData(samples)
      if (samples.some(sample => sample > level)) return true
    }
    return false
  }
}
