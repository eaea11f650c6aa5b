#!/usr/bin/env node
// More races between two windows, which take some minutes. README.md says how to run them.
import assert from "node:assert/strict";
import { setTimeout as sleep } from "node:timers/promises";
import { inTwoWindows, race } from "../test/chromium/windows.mjs";

const saved = (window) => window.run(() => JSON.parse(localStorage.week));
const vanilla = (week) => week.makers[1].batches[0];

async function aimAtPeanut(window) {
  await window.click("Edit Vanilla Bean");
  await window.addAllergen("peanut");
  return window.aim("Save");
}

async function aimAtMinutes(window, minutes) {
  await window.click("Edit Vanilla Bean");
  await window.run(() => document.querySelector("dialog [inputmode=numeric]").focus());
  await window.type(minutes);
  return window.aim("Save");
}

async function openAPinDialog(window) {
  const label = await window.run(() => document.querySelector("[aria-label^='Ube by']").ariaLabel);
  await window.click(label);
}

// Each of these readies a change, and returns the press that makes it and a check that it was kept.
const changes = {
  async pin(window) {
    await openAPinDialog(window);
    const isKept = (week) => week.makers[4].batches.some((batch) => batch.pin === "monday");
    return [await window.aim("Pin to Monday"), isKept];
  },

  async undo(window) {
    for (const label of ["Edit Banana", "black", "Save"]) await window.click(label);
    return [await window.aim("Undo"), (week) => week.makers[1].batches[4].flavor.color === "yellow"];
  },
};

const trials = {};
for (const [name, ready] of Object.entries(changes)) {
  for (const delay of [-1000, 300, 1000, 3000]) {
    if (name === "undo" && delay === 3000) continue;  // By then the button is disabled.
    trials[`${name}, ${delay} ms after a peanut`] = async (first, second) => {
      const [press, isKept] = await ready(second);
      const presses = [await aimAtPeanut(first), press];
      if (delay < 0) presses.reverse();
      await race([first, second], presses[0], Math.abs(delay), presses[1]);
      const week = await saved(first);
      assert.deepEqual(vanilla(week).flavor.allergens, ["milk", "peanut"]);
      assert(isKept(week));
      assert.deepEqual(await first.texts(".day"), await second.texts(".day"));
    };
  }
}

for (const delay of [100, 300, 1000]) {
  trials[`the later save of one field wins, ${delay} ms later`] = async (first, second) => {
    const presses = [await aimAtMinutes(first, "51"), await aimAtMinutes(second, "52")];
    await race([first, second], presses[0], delay, presses[1]);
    assert.equal(vanilla(await saved(first)).minutes, 52);
  };
}

// The browser gives a busy window its clicks before it tells it of another's save.
trials["a click that waits for a busy window doesn't erase a save"] = async (first, second) => {
  await second.click("Add a maker");
  await second.type("Cy");
  const presses = [await aimAtPeanut(first), await second.aim("Save")];
  second.run(() => { for (const end = Date.now() + 2000; Date.now() < end; ); });
  await sleep(200);
  await race([first, second], presses[0], 500, presses[1]);
  const week = await saved(first);
  assert.deepEqual(vanilla(week).flavor.allergens, ["milk", "peanut"]);
  assert.equal(week.makers.at(-1).name, "Cy");
};

await inTwoWindows(trials);
