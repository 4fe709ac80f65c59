// Leaves the page its real AudioContext, and measures whatever it connects to the loudspeakers.
let meter

const connect = AudioNode.prototype.connect
AudioNode.prototype.connect = function (target, ...rest) {
  if (target === this.context.destination) {
    meter ??= new AnalyserNode(this.context, { fftSize: 8192 })
    connect.call(this, meter)
  }
  return connect.call(this, target, ...rest)
}

function level() {
  const samples = new Float32Array(8192)
  meter?.getFloatTimeDomainData(samples)
  return Math.max(...samples.map(Math.abs))
}
