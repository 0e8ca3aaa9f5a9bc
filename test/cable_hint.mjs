#!/usr/bin/env node
// "Hint on this cable" answers with no noticeable wait. It's slowest on a blank Summit's long
// cables, where it has to try every day and pair of days before it can say that there's nothing.
import assert from "node:assert/strict";
import { launch } from "./chromium.mjs";

const tab = await launch();

async function ask(slug, cable) {
  await tab.open(slug);
  await tab.click(`[aria-label^='Monday, cable ${cable}:']`);
  const wait = await tab.click("#cable-hint button");
  assert.deepEqual(await tab.texts("#cable-hint p"), [`Nothing more follows from cable ${cable} yet.`]);
  console.log(`${slug}, cable ${cable}: ${wait} ms`);
  return wait;
}

// The other scripts run beside this one at first, so it tries for long enough to outlast them.
for (const [slug, cable] of [["summit-14", "4"], ["summit-11", "D"]]) {
  const waits = [];
  while (waits.length < 40 && Math.min(...waits) >= 200) waits.push(await ask(slug, cable));
  assert(Math.min(...waits) < 200, `${slug} took ${waits.join(", ")} ms`);
}

await tab.kill();
