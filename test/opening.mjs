#!/usr/bin/env node
// Summit 14 costs the setter the most layouts, and still opens within a second on a first visit.
import assert from "node:assert/strict";
import { launch } from "./chromium.mjs";
import { expectWithin } from "./page.mjs";

async function openInNewBrowser(attempt) {
  const tab = await launch(`try-${attempt}`);
  const wait = Math.round(await tab.open("summit-14"));
  assert.deepEqual(await tab.texts(".vane text"), ["south wind"]);
  assert.equal((await tab.texts(".meter .tag")).join(" "), "A B C D E F G 1 2 3 4 5 6 7");
  assert.equal((await tab.texts(".meter .reading")).join(" "), "11 3 11 8 3 12 0 8 0 10 15 7 4 4");
  await tab.kill();
  return wait;
}

await expectWithin(1000, "Summit 14", openInNewBrowser, 25);
