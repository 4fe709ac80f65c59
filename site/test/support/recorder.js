// Gives the page an AudioContext that renders into a buffer, by a clock that the test sets. So what
// it records doesn't depend on how busy the machine is.
const recorder = {
  seconds: 3,
  now: 0,
  state: "running",
  context: null,
  waiting: [],
  starts: new Set(),
}

window.AudioContext = class extends OfflineAudioContext {
  constructor() {
    super(2, 44_100 * recorder.seconds, 44_100)
    recorder.context = this
  }

  get currentTime() { return recorder.now }
  get state() { return recorder.state }
  resume() { return new Promise(resolve => recorder.waiting.push(resolve)) }
}

// The audio clock stands still during these steps, as it does during a phone call.
async function whileStopped(state, steps) {
  recorder.state = state
  await steps()
  recorder.state = "running"
  for (const resolve of recorder.waiting.splice(0)) resolve()
  await pause(0)
}

// `recorder.starts` has each time at which something is to sound.
const start = OscillatorNode.prototype.start
OscillatorNode.prototype.start = function (time) {
  recorder.starts.add(time)
  start.call(this, time)
}

async function stepAt(...times) {
  for (recorder.now of times) await click("Step forward")
}

// These beats fall after the recording's end.
const stepUnheard = count => stepAt(...Array(count).fill(100))

// Each channel's floats, in base64.
async function render() {
  const buffer = await recorder.context.startRendering()
  return [0, 1].map(channel => {
    const bytes = new Uint8Array(buffer.getChannelData(channel).buffer)
    return btoa(Array.from(bytes, byte => String.fromCharCode(byte)).join(""))
  })
}
