#!/usr/bin/env node
// "Hint on this cable" answers with no noticeable wait. It's slowest on a blank Summit's long
// cables, where it has to try every day and pair of days before it can say that there's nothing.
import assert from "node:assert/strict";
import { launch } from "./chromium.mjs";
import { expectWithin, reading } from "./page.mjs";

const tab = await launch();

async function ask(slug, cable) {
  await tab.open(slug);
  await tab.click(reading(`Monday, cable ${cable}`));
  const wait = await tab.click("#cable-hint button");
  assert.deepEqual(await tab.texts("#cable-hint p"), [`Nothing more follows from cable ${cable} yet.`]);
  console.log(`${slug}, cable ${cable}: ${wait} ms`);
  return wait;
}

for (const [slug, cable] of [["summit-14", "4"], ["summit-11", "D"]]) {
  await expectWithin(200, slug, () => ask(slug, cable));
}

await tab.kill();
