#!/usr/bin/env node
// Every gust can be seen crossing the moor, away from where the vane says that the wind is from.
import assert from "node:assert/strict";
import { launch } from "./chromium.mjs";

// Where each wind blows to, in degrees clockwise from the top of the screen.
const headings = {
  "north wind": 180,
  "north-east wind": 240,
  "south-east wind": 300,
  "south wind": 0,
  "south-west wind": 60,
  "north-west wind": 120,
};

// This runs in the page. It winds each gust to two moments of its flight.
function flights() {
  return [...document.querySelectorAll(".gusts path")].map((gust) => {
    const [animation] = gust.getAnimations();
    const { delay, duration } = animation.effect.getTiming();
    const [from, to] = [0.2, 0.6].map((share) => {
      animation.currentTime = delay + duration * (1 + share);
      return gust.getBoundingClientRect();
    });
    return { across: to.x - from.x, down: to.y - from.y, opacity: getComputedStyle(gust).opacity };
  });
}

const tab = await launch();
const seen = new Set();
for (const slug of ["croft-1", "summit-1", "summit-2", "summit-14"]) {
  await tab.open(slug);
  for (const _ of await tab.texts("[role=tab]")) {
    const [wind] = await tab.texts(".vane text");
    const gusts = await tab.read(`(${flights})()`);
    assert.equal(gusts.length, 9);
    for (const { across, down, opacity } of gusts) {
      assert.equal((Math.round((Math.atan2(across, -down) * 180) / Math.PI) + 360) % 360, headings[wind]);
      assert(Math.hypot(across, down) > 50 && opacity == 1);
    }

    seen.add(wind);
    await tab.press("d");
  }
}

assert.equal(seen.size, 6);
await tab.kill();
