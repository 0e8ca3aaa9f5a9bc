#!/usr/bin/env node
// A key that's held down acts once. The browser makes a right click of some keys, which a page
// test doesn't do.
import assert from "node:assert/strict";
import { launch } from "./chromium.mjs";

const shift = 8;
const menu = { key: "ContextMenu", windowsVirtualKeyCode: 93 };
const shiftF10 = { key: "F10", windowsVirtualKeyCode: 121, modifiers: shift };

const tab = await launch();
await tab.resize(1280, 800);

const frame = () => tab.read("new Promise((resolve) => requestAnimationFrame(() => setTimeout(resolve)))");
const focus = (selector) => tab.read(`document.querySelector(${JSON.stringify(selector)}).focus()`);
const down = (key, autoRepeat = false) => tab.send("Input.dispatchKeyEvent", { ...key, type: key.text ? "keyDown" : "rawKeyDown", autoRepeat });
const up = (key) => tab.send("Input.dispatchKeyEvent", { ...key, type: "keyUp" });

async function hold(key, repeats) {
  for (let at = 0; at <= repeats; at++) await down(key, at > 0);
  await up(key);
}

async function rightClick() {
  const { x, y } = await tab.read(`document.querySelector("#hex-8 text").getBoundingClientRect().toJSON()`);
  for (const type of ["mousePressed", "mouseReleased"]) {
    await tab.send("Input.dispatchMouseEvent", { type, x, y, button: "right", clickCount: 1 });
  }
}

// Gives B2's marks after some presses on it, and the steps of Undo that they made.
async function outcome(...presses) {
  await focus("#hex-8");
  for (const press of presses) await press();
  await frame();
  const marks = await tab.read(`document.querySelector("#hex-8").ariaLabel`);
  let steps = 0;
  for (; await tab.read(`!document.querySelector("[aria-label=Undo]").disabled`); steps++) await tab.click("[aria-label=Undo]");
  return [marks, steps];
}

await tab.open("croft-20");
for (const key of [menu, shiftF10]) {
  assert.deepEqual(await outcome(() => hold(key, 7)), ["B2, no turbine", 1]);
  assert.deepEqual(await outcome(() => hold(key, 0), () => hold(key, 0)), ["B2", 2]);
  assert.deepEqual(await outcome(() => hold(key, 2), rightClick, rightClick), ["B2, no turbine", 3]);
}

await tab.kill();
