#!/usr/bin/env node
// Share's other tests are in site/src/page_tests/sharing.tests, where the clipboard can't be refused.
import assert from "node:assert/strict"
import { test } from "node:test"
import { openPhone } from "./support/phone.mjs"

test("if the browser refuses the clipboard, a notice gives the link, and the celebration stays", async t => {
  const phone = await openPhone(t)
  await phone.blockClipboard()
  await phone.visit("/")
  await phone.type("beat")
  await phone.tap("Share")
  await phone.settle()
  const link = `${await phone.run(() => location.origin)}/?house=1`

  // The × is the notice's own button.
  assert.deepEqual(await phone.texts(".toast"), [`This browser wouldn't copy the link, which is ${link}×`])
  assert.deepEqual(await phone.texts(".celebration .chain"), ["BEAT › BAT › TAB › TABS › STABS"])
})
