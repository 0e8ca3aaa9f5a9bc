#!/usr/bin/env node
// With forced colors on, what's chosen can be read. It goes by the pixels, and not by the styles.
import assert from "node:assert/strict";
import { launch } from "./chromium.mjs";

// This runs in the page. It gives the box round each run of words that shows in an element.
function wordsIn(element) {
  const found = [], walker = document.createTreeWalker(element, NodeFilter.SHOW_TEXT);
  for (let node; (node = walker.nextNode()); ) {
    const range = new Range();
    range.selectNode(node);
    const { x, y, width, height } = range.getBoundingClientRect();
    if (width > 0 && !node.parentElement.closest(".sr-only")) found.push({ words: node.data, x, y, width, height });
  }
  return found;
}

// So does this. In a picture of words, the commonest color is the ground, and the next is the ink.
async function commonestColors(png) {
  const picture = await createImageBitmap(new Blob([Uint8Array.from(atob(png), (it) => it.charCodeAt(0))]));
  const pen = new OffscreenCanvas(picture.width, picture.height).getContext("2d");
  pen.drawImage(picture, 0, 0);
  const { data } = pen.getImageData(0, 0, picture.width, picture.height);
  const counts = new Map();
  for (let at = 0; at < data.length; at += 4) {
    const color = data.slice(at, at + 3).join();
    counts.set(color, (counts.get(color) ?? 0) + 1);
  }
  return [...counts].sort((a, b) => b[1] - a[1]).map(([color]) => color.split(",").map(Number));
}

// As WCAG defines it.
function contrast(...colors) {
  const [darker, lighter] = colors.map((color) => {
    const [red, green, blue] = color.map((it) => it / 255).map((it) => (it <= 0.04045 ? it / 12.92 : ((it + 0.055) / 1.055) ** 2.4));
    return 0.2126 * red + 0.7152 * green + 0.0722 * blue;
  }).sort((a, b) => a - b);
  return (lighter + 0.05) / (darker + 0.05);
}

const tab = await launch();
await tab.resize(1280, 1400, 3);
const faults = [];

async function colorsOf(selector) {
  const found = [];
  for (const { words, ...box } of await tab.read(`(${wordsIn})(document.querySelector(${JSON.stringify(selector)}))`)) {
    const { data } = await tab.send("Page.captureScreenshot", { clip: { ...box, scale: 1 } });
    const [ground, ink] = await tab.read(`(${commonestColors})("${data}")`);
    found.push({ words, ground, ink });
  }
  assert(found.length > 0, `${selector} has no words`);
  return found;
}

async function expectLegible(scene, selector) {
  for (const { words, ground, ink } of await colorsOf(selector)) {
    const ratio = contrast(ground, ink);
    if (ratio < 4.5) faults.push(`${scene}: "${words}" has a contrast of ${ratio.toFixed(1)}`);
  }
}

for (const theme of ["light", "dark"]) {
  const features = { "forced-colors": "active", "prefers-color-scheme": theme, "prefers-reduced-motion": "reduce" };
  await tab.send("Emulation.setEmulatedMedia", { features: Object.entries(features).map(([name, value]) => ({ name, value })) });
  await tab.open("summit-7");
  await tab.click("[aria-label^='Tuesday, cable 6:']");
  await tab.click("#show-ways");
  await tab.click(".way[aria-label^='D6 E6 F6.']");
  for (const kind of [".way", ".reading", ".tools button"]) await expectLegible(theme, `${kind}[aria-pressed=true]`);
}

assert(faults.length == 0, faults.join("\n"));
await tab.kill();
