#!/usr/bin/env node
// With a font of up to 24 pixels, in a window 320 wide or more, nothing scrolls sideways, and no
// words overlap or are cut off. The words still grow with the font.
import assert from "node:assert/strict";
import { launch } from "./chromium.mjs";
import { hex, reading, solveByHints } from "./page.mjs";

// This runs in the page. It lists what doesn't fit, and the size of the words outside the drawings.
function survey() {
  const misfits = new Set(), sizes = [], placed = [];
  const root = document.querySelector("dialog") ?? document.body;
  const shows = (element) => element.checkVisibility() && !element.closest(".sr-only");
  const holders = "button, a, [role=tab], th, td, .panel, dialog, html";

  for (const element of [document.documentElement, root, ...root.querySelectorAll(":not(svg *)")].filter(shows)) {
    const clips = element.matches("html") || getComputedStyle(element).overflowX != "visible";
    if (clips && element.scrollWidth > element.clientWidth) misfits.add(`${element.localName} scrolls sideways`);
  }

  function expectHeld(name, box, parent) {
    for (let holder = parent.closest(holders); holder; holder = holder.parentElement?.closest(holders)) {
      const { left, right, top, bottom } = holder.getBoundingClientRect();
      const spillsDown = !holder.matches("dialog, html") && (box.top < top || box.bottom > bottom);
      if (box.left < left - 0.5 || box.right > right + 0.5 || spillsDown) misfits.add(`"${name}" spills out of its ${holder.localName}`);
    }
  }

  for (const button of [...root.querySelectorAll("button, a")].filter(shows)) {
    expectHeld(button.ariaLabel ?? button.textContent, button.getBoundingClientRect(), button.parentElement);
  }

  const walker = document.createTreeWalker(root, NodeFilter.SHOW_TEXT), range = new Range();
  for (let node; (node = walker.nextNode()); ) {
    const parent = node.parentElement;
    if (!shows(parent)) continue;
    if (!parent.closest("svg")) sizes.push([node.data, parseFloat(getComputedStyle(parent).fontSize)]);
    for (const { 0: word, index } of node.data.matchAll(/[^\s-]+/g)) {
      range.setStart(node, index);
      range.setEnd(node, index + word.length);
      if (range.getClientRects().length > 1) misfits.add(`"${word}" is broken in two`);

      // The letters don't reach the top or the bottom of their box.
      const { left, right, top, bottom, height } = range.getBoundingClientRect();
      const box = { word, left, right, top: top + height / 5, bottom: bottom - height / 5 };
      expectHeld(word, box, parent);

      // This button floats over the moor on purpose.
      if (parent.closest("#back-to-ways")) continue;
      const other = placed.find((it) => it.left < right - 0.5 && left < it.right - 0.5 && it.top < box.bottom && box.top < it.bottom);
      if (other) misfits.add(`"${other.word}" runs into "${word}"`);
      placed.push(box);
    }
  }
  return { misfits: [...misfits], sizes };
}

// The page's layouts change at widths that go by the font, so these are in rems, on each side of
// each change. A touch screen gets larger buttons and words, and a mouse gets a scroll bar.
const edges = [20, 21, 36, 56].flatMap((rems) => [rems - 0.1, rems + 0.1]);
const windows = [16, 20, 24].flatMap((font) => {
  const widths = [320, 375, 414, ...edges.map((rems) => Math.round(rems * font))];
  return widths.filter((width) => width >= 320).flatMap((width) => ["touch", "mouse"].map((device) => ({ font, width, device })));
});

const tab = await launch();
const faults = [];

async function setWindow({ font, width, device }) {
  await tab.send("Page.setFontSizes", { fontSizes: { standard: font } });
  await tab.send("Emulation.setTouchEmulationEnabled", { enabled: device == "touch" });
  await tab.send("Emulation.setScrollbarsHidden", { hidden: device == "touch" });
  await tab.resize(width, 630);
  await tab.settle();
}

async function expectToFit(scene) {
  const usualSizes = new Map();
  for (const { font, width, device } of windows) {
    await setWindow({ font, width, device });
    const { misfits, sizes } = await tab.read(`(${survey})()`);
    if (width == 320 || width == 375) {
      if (font == 16) usualSizes.set(width + device, sizes);
      const stunted = sizes.filter(([, size], at) => size < (0.99 * usualSizes.get(width + device)[at][1] * font) / 16);
      misfits.push(...stunted.map(([words]) => `"${words}" hasn't grown`));
    }

    if (misfits.length > 0) faults.push(`${scene}, ${width} wide, font ${font}, ${device}: ${misfits.slice(0, 4).join(", ")}`);
  }
}

async function expectEachToFit(slug, ...scenes) {
  await tab.open(slug);
  for (const [scene, ...clicks] of scenes) {
    for (const target of clicks) await tab.click(target);
    await expectToFit(scene);
  }
}

await expectEachToFit(
  "summit-8",
  ["A blank moor"],
  ["A hint", ".actions > :last-child", ".hint .primary"],
  ["The ways", ".hint .ghost", reading("Monday, cable 5"), "#show-ways"],
  ["A sketch", reading("Monday, cable 4"), "#show-ways", "[aria-label='Compare with Wednesday']", ".way"],
  ["The help", "[aria-label='How to play']", "summary"],
  ["The list of moors", "[aria-label=Close]", ".chooser"],
);
await expectEachToFit("croft-1", ["A cable's reply", reading("Monday, cable 3"), "#cable-hint button"]);
await expectEachToFit("glen-24", ["Three days", hex("A1")], ["The question", "[aria-label='Start over']"]);

await tab.open("summit-23");
await solveByHints(tab);
await expectEachToFit("summit-23", ["A solved moor"]);

// No Summit has a longer closer look than this.
await setWindow({ font: 24, width: 320, device: "touch" });
await tab.open("summit-12");
await tab.click(reading("Wednesday, cable 4"));
const [words, lastButton] = await tab.read(`["close-look", "show-ways"].map((id) => document.getElementById(id).getBoundingClientRect().toJSON())`);
if (Math.round(words.top) < 0 || Math.round(lastButton.bottom) > 630) faults.push("The longest closer look isn't all in view");

assert(faults.length == 0, `${faults.length} don't fit:\n${faults.join("\n")}`);
await tab.kill();
