#!/usr/bin/env node
// Each of the 96 moors is ready within a second, in a browser that has nothing saved or cached.
// After `stet build`, run `SITE=site/tmp/site slow/every_moor.mjs` on an idle machine.
import assert from "node:assert/strict";
import { launch } from "../test/chromium.mjs";

const waits = [];
for (const level of ["croft", "glen", "fell", "summit"]) {
  for (let number = 1; number <= 24; number++) {
    const slug = `${level}-${number}`;
    const tab = await launch(slug);
    waits.push({ slug, ms: Math.round(await tab.open(slug)) });
    await tab.kill();
  }
}

waits.sort((a, b) => b.ms - a.ms);
console.log("The slowest:", waits.slice(0, 5).map(({ slug, ms }) => `${slug} ${ms} ms`).join(", "));
assert.deepEqual(waits.filter(({ ms }) => ms >= 1000), []);
