// Catches the file that the page offers, in place of saving it.
let offered = null
const createObjectURL = URL.createObjectURL
URL.createObjectURL = file => {
  offered = file
  return createObjectURL(new Blob())
}

// For each track of that MIDI file, how many notes it has and the tick that it ends at.
async function savedTracks() {
  const file = new DataView(await (await until("a download", () => offered)).arrayBuffer())
  let at = 14
  const byte = () => file.getUint8(at++)
  function number() {
    for (let value = 0, count = 0; count < 4; count++) {
      const next = byte()
      value = value * 128 + (next & 127)
      if (next < 128) return value
    }
    throw new Error("a number has more than four bytes")
  }

  const tracks = []
  while (at < file.byteLength) {
    const track = { notes: 0, end: 0 }
    const stop = at + 8 + file.getUint32(at + 4)
    for (at += 8; at < stop;) {
      track.end += number()
      const status = byte()
      byte()
      const rest = status === 0xff ? number() : 1
      at += rest
      if (status >> 4 === 9) track.notes++
    }
    tracks.push(track)
  }
  return tracks
}
