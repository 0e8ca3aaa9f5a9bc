#!/usr/bin/env node
// With forced colors on, whatever is chosen can be read, and stands out from its neighbors. It goes
// by the pixels, and not by the styles.
import assert from "node:assert/strict";
import { launch } from "./chromium.mjs";
import { hex, reading, solveByHints, way } from "./page.mjs";

// This runs in the page. It gives the box round each run of words that shows in an element.
function wordsIn(element) {
  const found = [], walker = document.createTreeWalker(element, NodeFilter.SHOW_TEXT);
  for (let node; (node = walker.nextNode()); ) {
    const range = new Range();
    range.selectNode(node);
    const { x, y, width, height } = range.getBoundingClientRect();
    if (width > 0 && !node.parentElement.closest(".sr-only")) found.push({ words: node.data, x, y, width, height });
  }
  return found;
}

// So does this. In an enlarged picture of words, the commonest color is the ground, and the next is the ink.
async function commonestColors(png) {
  const picture = await createImageBitmap(new Blob([Uint8Array.from(atob(png), (it) => it.charCodeAt(0))]));
  const pen = new OffscreenCanvas(picture.width, picture.height).getContext("2d");
  pen.drawImage(picture, 0, 0);
  const { data } = pen.getImageData(0, 0, picture.width, picture.height);
  const counts = new Map();
  for (let at = 0; at < data.length; at += 4) {
    const color = data.slice(at, at + 3).join();
    counts.set(color, (counts.get(color) ?? 0) + 1);
  }
  return [...counts].sort((a, b) => b[1] - a[1]).map(([color]) => color.split(",").map(Number));
}

// And this. It tags all that says it's chosen, and the nearest thing of its kind that isn't.
function tagChosen() {
  const chosen = "[aria-pressed=true], [aria-selected=true], [aria-checked=true], [aria-current]";
  for (const old of document.querySelectorAll("[data-tag]")) delete old.dataset.tag;
  return [...(document.querySelector("dialog") ?? document).querySelectorAll(chosen)].map((element, at) => {
    let neighbor, around = element;
    while (!neighbor) neighbor = (around = around.parentElement).querySelector(`${element.tagName}:not(${chosen})`);
    [element.dataset.tag, neighbor.dataset.tag] = [`chosen-${at}`, `neighbor-${at}`];
    return [element, neighbor].map((it) => `[data-tag=${it.dataset.tag}]`);
  });
}

// As WCAG defines it.
function contrast(...colors) {
  const [darker, lighter] = colors.map((color) => {
    const [red, green, blue] = color.map((it) => it / 255).map((it) => (it <= 0.04045 ? it / 12.92 : ((it + 0.055) / 1.055) ** 2.4));
    return 0.2126 * red + 0.7152 * green + 0.0722 * blue;
  }).sort((a, b) => a - b);
  return (lighter + 0.05) / (darker + 0.05);
}

const tab = await launch();
await tab.resize(1280, 1400);
const faults = new Set();

async function colorsOf(selector) {
  const found = [];
  await tab.settle();
  for (const { words, ...box } of await tab.read(`(${wordsIn})(document.querySelector(${JSON.stringify(selector)}))`)) {
    const { data } = await tab.send("Page.captureScreenshot", { clip: { ...box, scale: 8 } });
    const [ground, ink] = await tab.read(`(${commonestColors})("${data}")`);
    found.push({ words, ground, ink, box });
  }
  assert(found.length > 0, `${selector} has no words`);
  return found;
}

async function expectLegible(scene, selector) {
  const runs = await colorsOf(selector);
  for (const { words, ground, ink } of runs) {
    const ratio = contrast(ground, ink);
    if (ratio < 4.5) faults.add(`${scene}: "${words}" has a contrast of ${ratio.toFixed(1)}`);
  }
  return runs.at(-1);
}

const pointAt = ({ x, y }) => tab.send("Input.dispatchMouseEvent", { type: "mouseMoved", x, y });

async function expectAllChosenToShow(scene, count) {
  const pairs = await tab.read(`(${tagChosen})()`);
  assert.equal(pairs.length, count);
  for (const [chosen, neighbor] of pairs) {
    const { words, ground, box } = await expectLegible(scene, chosen);
    const [beside] = await colorsOf(neighbor);
    if (contrast(ground, beside.ground) < 3) faults.add(`${scene}: "${words}" doesn't stand out`);
    await pointAt(box);
    await expectLegible(scene, chosen);
    await pointAt({ x: 0, y: 0 });
  }
}

for (const theme of ["light", "dark"]) {
  const features = { "forced-colors": "active", "prefers-color-scheme": theme, "prefers-reduced-motion": "reduce" };
  await tab.send("Emulation.setEmulatedMedia", { features: Object.entries(features).map(([name, value]) => ({ name, value })) });
  await tab.open("summit-7");
  await tab.click(reading("Tuesday, cable 6"));
  await tab.click("#show-ways");
  await tab.click(way("D6 E6 F6"));
  await expectAllChosenToShow(theme, 4);
  await expectLegible(theme, ".meter.chosen");
  await tab.click("[aria-label='Compare with Monday']");
  await expectAllChosenToShow(theme, 4);
  await tab.click(".chooser");
  await expectAllChosenToShow(theme, 1);

  // A reading that's met or overshot has colors of its own, and so has a moor that's solved.
  await tab.open(theme == "light" ? "croft-1" : "croft-2");
  for (const name of ["A1", "A2", "A3"]) await tab.click(hex(name));
  for (const state of ["met", "over"]) {
    await tab.click(`.readings .${state}`);
    await expectAllChosenToShow(theme, 3);
    await expectLegible(theme, ".meter.chosen");
  }

  await solveByHints(tab);
  await tab.click(".chooser");
  await expectAllChosenToShow(theme, 1);
}

assert(faults.size == 0, [...faults].join("\n"));
await tab.kill();
