#!/usr/bin/env node
// Double-taps a few buttons with Chromium's processor held back, and checks exactly what each did.
import assert from "node:assert/strict"
import { test } from "node:test"
import { openPhone } from "./support/phone.mjs"

async function typeIn(phone, house, word) {
  await phone.visit(`/?house=${house}`)
  await phone.type(word)
}

for (const rate of [20, 50]) {
  test(`at ${rate} times slower, a double tap on Remove removes one house, and a later tap the next`, async t => {
    const phone = await openPhone(t)
    for (const house of [500, 13, 77]) await typeIn(phone, house, "qu")
    await phone.visit("/?house=1")
    await phone.tap("Houses")
    await phone.settle()
    await phone.slowDown(rate)
    await phone.doubleTap("Remove No. 500")
    await phone.settle()
    assert.deepEqual(await phone.texts(".far-plot text"), ["13", "77"])
    const visits = new Map(await phone.run(() => JSON.parse(localStorage.progress).visits))
    for (const house of [13, 77]) assert.match(visits.get(house).walls[0], /^QU_+$/)
    assert.equal(await phone.run(() => document.activeElement.id), "house-13")

    await phone.tap("Remove No. 13")
    await phone.settle()
    assert.deepEqual(await phone.texts(".far-plot text"), ["77"])
  })
}

for (const rate of [6, 20]) {
  test(`at ${rate} times slower, a double tap on Next house leaves that house as it was`, async t => {
    const phone = await openPhone(t)
    await typeIn(phone, 2, "cat")
    await typeIn(phone, 1, "beat")
    await phone.settle()
    await phone.slowDown(rate)
    await phone.doubleTap("Next house")
    await phone.settle()
    assert.equal(await phone.walls(), "CAT SCAT SCA SCAS SACS")
    assert.equal(await phone.run(() => document.querySelector(".peg[aria-pressed=true]").id), "peg-0-0")
    assert.ok(await phone.run(() => document.querySelector("[aria-label=Undo]").disabled))
  })
}

test("a double tap on a letter gives two letters", async t => {
  const phone = await openPhone(t)
  await phone.visit("/")
  await phone.slowDown(10)
  await phone.tap("B")
  await phone.doubleTap("O")
  await phone.settle()
  assert.match(await phone.walls(), /^BOO_ /)
})

test("a double tap on the letter that lights the house stays in that house", async t => {
  const phone = await openPhone(t)
  await typeIn(phone, 1, "pla")
  await phone.slowDown(20)
  await phone.doubleTap("N")
  await phone.settle()
  assert.equal(await phone.walls(), "PLAN PAN NAP NAPS SNAPS")
})
