#!/usr/bin/env node
// Double-taps each kind of button on each screen, on a phone that's slow to show the first tap.
// One long frame stands for the slowness, and the only check is that a stray tap changes nothing.
import assert from "node:assert/strict"
import { test } from "node:test"
import { openPhone } from "./support/phone.mjs"
import { screens } from "./support/screens.mjs"

// Runs in the page. Buttons that share a class, such as the keys, are one kind, apart from icons.
function kindsOfButton() {
  const buttons = (document.querySelector("dialog") ?? document).querySelectorAll("button:enabled")
  return [...buttons].map(button => {
    const label = button.ariaLabel ?? button.textContent
    return [button.matches(".plain, .remove") ? button.className : label, label]
  })
}

// Runs in the page. It notes how things stood as each finger came down, and holds up the first tap.
function watchTaps() {
  window.look = () => [location.search, document.body.innerText, document.querySelector(".floors").innerHTML]
  window.taps = []
  addEventListener("pointerdown", ({ target }) => {
    taps.push({ button: target.closest("button"), address: location.search, before: look() })
  }, true)

  addEventListener("click", () => {
    const end = performance.now() + 600
    requestAnimationFrame(() => { while (performance.now() < end); })
  }, { capture: true, once: true })
}

// Runs in the page.
function secondTap() {
  const [first, second] = taps
  const isOnSameButton = second.button === first.button && second.address === first.address
  return { isOnSameButton, before: second.before, after: look() }
}

const tried = new Set()

for (const [name, reach] of Object.entries(screens)) {
  test(`in ${name}, a second tap does nothing unless it's on the same button`, async t => {
    const scout = await openPhone(t)
    await reach(scout)
    for (const [kind, label] of await scout.run(kindsOfButton)) {
      if (tried.has(kind)) continue
      tried.add(kind)
      await t.test(label, async t => {
        const phone = await openPhone(t)
        await reach(phone)
        await phone.settle()
        await phone.run(watchTaps)
        await phone.doubleTap(label)
        const { isOnSameButton, before, after } = await phone.run(secondTap)
        if (!isOnSameButton) assert.deepEqual(after, before)
      })
    }
  })
}
