#!/usr/bin/env node
// A click on any part of a mark or a sketch goes to that one's own hex, and a flying wyvern gets none.
import assert from "node:assert/strict";
import { launch } from "./chromium.mjs";
import { hex, hexNumber, reading, way } from "./page.mjs";

// This runs in the page. It goes round the outer edge of each shape in a picture, at 24 moments of
// its animation, and names all that a click there would go to.
function clicked(picture) {
  const names = new Set();
  for (const shape of picture.querySelectorAll("path, circle, ellipse")) {
    const { stroke, strokeWidth } = getComputedStyle(shape);
    const reach = stroke == "none" ? 0 : parseFloat(strokeWidth) / 2;
    const [animation] = shape.closest(".rotor, .wing")?.getAnimations() ?? [];
    for (let moment = 0; moment < (animation ? 24 : 1); moment++) {
      if (animation) animation.currentTime = (animation.effect.getTiming().duration * moment) / 24;
      const toScreen = shape.getScreenCTM();
      for (let along = 0; along < shape.getTotalLength(); along += 2) {
        const { x, y } = shape.getPointAtLength(along);
        for (const [dx, dy] of [[reach, 0], [-reach, 0], [0, reach], [0, -reach]]) {
          const point = new DOMPoint(x + dx, y + dy).matrixTransform(toScreen);
          const hit = document.elementFromPoint(point.x, point.y);
          names.add(hit.closest(".roost") ? "the wyvern" : (hit.closest(".ground")?.textContent ?? "no hex"));
        }
      }
    }
  }
  return [...names].sort();
}

const tab = await launch();
await tab.resize(1280, 1000);
const strays = [];
const clicksOn = (selector) => tab.read(`(${clicked})(document.querySelector(${JSON.stringify(selector)}))`);

async function expectOwnHex(what, selector, name) {
  const names = await clicksOn(selector);
  if (names.join() != name) strays.push(`${what} on ${name} is clicked as ${names.join(", ")}`);
}

// Cable C has all of the pictures of an empty hex.
const cable = ["C1", "C2", "C3", "C4", "C5"];
await tab.open("croft-1");
for (const [at, tool] of (await tab.texts(".tools button")).entries()) {
  await tab.press(`${at + 1}`);
  for (const name of cable) {
    await tab.click(hex(name));
    await tab.settle();
    await expectOwnHex(tool, `.marks[data-hex='${hexNumber(name)}']`, name);
    if (tool == "Wyvern") await expectOwnHex("The perched wyvern", ".roost", name);
    await tab.click("[aria-label=Undo]");
  }
}

await tab.click(reading("Tuesday, cable C"));
await tab.click("#asked-ways button");
await tab.click(way("C1 C2 C3 C4"));
await expectOwnHex("A sketch with a wing", `.sketched[data-hex='${hexNumber("C4")}']`, "C4");

// It's stopped a third of the way to its perch.
await tab.settle();
await tab.press("4");
await tab.read(`(async () => {
  document.querySelector("${hex("C3")}").dispatchEvent(new MouseEvent("click", { bubbles: true }));
  do await new Promise(requestAnimationFrame); while (!document.querySelector(".roost.perched"));
  for (const flight of document.querySelector(".roost").getAnimations()) {
    flight.pause();
    flight.currentTime = flight.effect.getTiming().duration / 3;
  }
})()`);
const underFlight = await clicksOn(".roost");
assert(underFlight.includes("C1") && !underFlight.includes("the wyvern"), `in flight it's over ${underFlight}`);

assert.deepEqual(strays, []);
await tab.kill();
