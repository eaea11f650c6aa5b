#!/usr/bin/env node
// One window saves while the other is still planning a week of 100 batches.
import assert from "node:assert/strict";
import { inTwoWindows, race } from "./chromium/windows.mjs";

const savesApartBy = (delay) => async (first, second) => {
  await first.click("Edit Vanilla Bean");
  await first.addAllergen("peanut");
  await second.click("Add a maker");
  await second.type("Cy");
  await race([first, second], await first.aim("Save"), delay, await second.aim("Save"));

  async function expectBoth(window) {
    assert.equal((await window.texts(".wish-list h3")).at(-1), "Cy");
    assert.equal((await window.texts(".wish small"))[16], "50 min · milk and peanut");
  }

  for (const window of [first, second]) await expectBoth(window);
  await first.load();
  await expectBoth(first);
};

await inTwoWindows({
  "a peanut and a new maker are both kept, 1 s apart": savesApartBy(1000),
  "a peanut and a new maker are both kept, 0.3 s apart": savesApartBy(300),
});
