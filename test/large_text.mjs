#!/usr/bin/env node
// With the browser's font at 24 pixels, the page still fits a phone.
import assert from "node:assert/strict";
import { launch } from "./chromium.mjs";

// This runs in the page, and lists what doesn't fit.
function misfits() {
  const found = [], page = document.documentElement;
  if (page.scrollWidth > page.clientWidth) found.push(`the page is ${page.scrollWidth} wide`);
  if (document.querySelector(".actions > :last-child").getBoundingClientRect().right > page.clientWidth) {
    found.push("Hint is past the edge");
  }

  for (const day of document.querySelectorAll(".day")) {
    if (day.offsetWidth > day.parentElement.offsetWidth) found.push(`${day.firstChild.textContent} spills out of its tab`);
  }
  return found;
}

const tab = await launch();
const faults = [];
await tab.send("Page.setFontSizes", { fontSizes: { standard: 24 } });

for (const width of [375, 320]) {
  await tab.resize(width, 630);
  for (const [scene, ...clicks] of [
    ["a blank moor"],
    ["a hint", ".actions > :last-child", ".hint .primary"],
    ["the ways", "[aria-label^='Monday, cable 5:']", "#show-ways"],
    ["the help", "[aria-label='How to play']"],
    ["the list of moors", ".chooser"],
  ]) {
    await tab.open("summit-8");
    for (const target of clicks) await tab.click(target);
    for (const misfit of await tab.read(`(${misfits})()`)) faults.push(`${scene} at ${width}: ${misfit}`);
  }
}

assert(faults.length == 0, faults.join("\n"));
await tab.kill();
