#!/usr/bin/env node
// The longest lists of ways come with no noticeable wait, and so does a mark while one is open.
import assert from "node:assert/strict";
import { launch } from "./chromium.mjs";
import { expectWithin, hex, reading } from "./page.mjs";

const tab = await launch();
await tab.resize(1280, 800);

async function slowestStep(slug, name, other, count) {
  await tab.open(slug);
  const waits = [await tab.click(reading(name)), await tab.click("#asked-ways button")];
  assert.deepEqual(await tab.texts(".tally"), [`${count} ways fit.`]);
  waits.push(await tab.click(".ways > button"));
  assert.equal((await tab.texts(".way")).length, count);
  waits.push(await tab.click("#logbook-ways-40"), await tab.click(hex("A1")), await tab.click("[aria-label=Undo]"));
  waits.push(await tab.click(`[aria-label='Compare with ${other}']`));
  console.log(`${slug}, ${name}: ${waits.join(", ")} ms`);
  return Math.max(...waits);
}

for (const list of [["summit-14", "Thursday, cable 4", "Monday", 64], ["summit-6", "Tuesday, cable D", "Monday", 102]]) {
  await expectWithin(200, list[0], () => slowestStep(...list));
}

await tab.kill();
