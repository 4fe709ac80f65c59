// Works the page's controls by their labels.
const pause = milliseconds => new Promise(resolve => setTimeout(resolve, milliseconds))

async function until(what, find) {
  const deadline = performance.now() + 30_000
  while (performance.now() < deadline) {
    const found = find()
    if (found) return found
    await pause(10)
  }
  throw new Error(`gave up waiting for ${what}`)
}

function control(label) {
  const labelOf = element => element.ariaLabel ?? (element.labels[0]?.firstChild ?? element).textContent
  const all = () => [...document.querySelectorAll("button, input, select")]
  return until(label, () => all().find(element => labelOf(element).trim() === label))
}

async function click(label) {
  const button = await control(label)
  button.click()
  await pause(0)
}

async function choose(label, value) {
  const field = await control(label)
  field.value = value
  for (const kind of ["input", "change"]) field.dispatchEvent(new Event(kind, { bubbles: true }))
}

async function setSound(label, value) {
  await click("Sound")
  await choose(label, value)
  await click("Sound")
}
