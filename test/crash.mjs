#!/usr/bin/env node
// Solved moors keep their ticks when the browser is killed, without being opened again.
import assert from "node:assert/strict";
import { launch, sleep } from "./chromium.mjs";
import { solveByHints } from "./page.mjs";

let tab = await launch();
for (const slug of ["croft-1", "croft-2"]) {
  await tab.open(slug);
  await solveByHints(tab);
}
await sleep(2000);
await tab.kill();

// What a crash took is put back a moment after the page opens.
tab = await launch();
await tab.open("croft-3");
await tab.read(`document.querySelector(".chooser").click()`);
const ticks = () => tab.read(`[...document.querySelectorAll("a.solved")].map((it) => it.ariaLabel)`);
for (let tries = 0; tries < 100 && (await ticks()).length < 2; tries++) await sleep(100);
assert.deepEqual(await ticks(), ["Croft 1, solved", "Croft 2, solved"]);
await tab.kill();
