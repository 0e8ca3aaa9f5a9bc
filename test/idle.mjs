#!/usr/bin/env node
// While the player thinks, the page's main thread has no frames to draw.
import assert from "node:assert/strict";
import { launch, sleep } from "./chromium.mjs";
import { hintUntil, solveByHints } from "./page.mjs";

const tab = await launch();
await tab.send("Performance.enable");

async function restyles() {
  const { metrics } = await tab.send("Performance.getMetrics");
  return metrics.find(({ name }) => name == "RecalcStyleCount").value;
}

// An animation on the main thread restyles the page 60 times a second.
async function expectRest(scene) {
  await sleep(1500);
  const before = await restyles();
  await sleep(2000);
  const count = (await restyles()) - before;
  assert(count < 20, `${scene} was restyled ${count} times in two seconds`);
}

await tab.open("croft-1");
await expectRest("A blank moor");

// Between them, these have every picture that moves.
await tab.open("summit-1");
await hintUntil(tab, ".roost.perched");
await tab.press("h");
await expectRest("A moor with turbines, a perch and a hint");

await tab.read(`document.querySelector("[aria-label='How to play']").click()`);
await expectRest("The help");

await tab.open("croft-1");
await solveByHints(tab);
await tab.press("d");
await expectRest("A solved moor");
await tab.kill();
