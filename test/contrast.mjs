#!/usr/bin/env node
import assert from "node:assert/strict"
import { test } from "node:test"
import { openPhone } from "./support/phone.mjs"
import { screens } from "./support/screens.mjs"

// Runs in the page. It gives each text in a button, and its contrast with the background colors
// behind it, as WCAG defines that.
function contrasts() {
  const pen = new OffscreenCanvas(1, 1).getContext("2d", { willReadFrequently: true })
  function luminance(layers) {
    for (const color of ["white", ...layers]) {
      pen.fillStyle = color
      pen.fillRect(0, 0, 1, 1)
    }

    const linear = part => (part <= 0.04045 ? part / 12.92 : ((part + 0.055) / 1.055) ** 2.4)
    const [red, green, blue] = [...pen.getImageData(0, 0, 1, 1).data].map(byte => linear(byte / 255))
    return 0.2126 * red + 0.7152 * green + 0.0722 * blue
  }

  const backgrounds = it => (it ? [...backgrounds(it.parentElement), getComputedStyle(it).backgroundColor] : [])
  const hasText = it => [...it.childNodes].some(child => child instanceof Text && child.data.trim())
  const labels = [...document.querySelectorAll("button, button :not(svg *)")].filter(hasText)
  return labels.map(label => {
    const behind = backgrounds(label)
    const shades = [luminance(behind), luminance([...behind, getComputedStyle(label).color])]
    return [label.textContent, (Math.max(...shades) + 0.05) / (Math.min(...shades) + 0.05)]
  })
}

test("the warning that nothing can be saved has a readable Dismiss, which works", async t => {
  const phone = await openPhone(t)
  await screens["the warning that nothing can be saved"](phone)
  await phone.settle()
  const contrast = new Map(await phone.run(contrasts)).get("Dismiss")
  assert.ok(contrast >= 4.5, `the contrast is ${contrast}`)
  for (const label of ["Dismiss", "E"]) await phone.tap(label)
  assert.ok(!(await phone.texts("button")).includes("Dismiss"))
  assert.match(await phone.walls(), /^BE__ /)
})

for (const [name, reach] of Object.entries(screens)) {
  test(`in ${name}, every button's words have a contrast of 4.5 to 1`, async t => {
    const phone = await openPhone(t)
    await reach(phone)
    await phone.settle()
    const found = await phone.run(contrasts)
    assert.ok(found.length > 0)
    assert.deepEqual(found.filter(([, contrast]) => contrast < 4.5), [])
  })
}
