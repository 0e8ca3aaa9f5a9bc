#!/usr/bin/env node
// A key that's held down acts once. That's for every key, and not just those that the page listens
// for, since the browser makes clicks of some.
import assert from "node:assert/strict";
import { launch } from "./chromium.mjs";
import { hex, reading } from "./page.mjs";

const b2 = hex("B2");
const shift = 8;
const menu = { key: "ContextMenu", windowsVirtualKeyCode: 93 };
const shiftF10 = { key: "F10", windowsVirtualKeyCode: 121, modifiers: shift };

const tab = await launch();
await tab.resize(1280, 800);

const frame = () => tab.read("new Promise((resolve) => requestAnimationFrame(() => setTimeout(resolve)))");
const focus = (selector) => tab.read(`document.querySelector(${JSON.stringify(selector)}).focus()`);
const down = (key, autoRepeat = false) => tab.send("Input.dispatchKeyEvent", { ...key, type: key.text ? "keyDown" : "rawKeyDown", autoRepeat });
const up = (key) => tab.send("Input.dispatchKeyEvent", { ...key, type: "keyUp" });

async function hold(key, repeats) {
  for (let at = 0; at <= repeats; at++) await down(key, at > 0);
  await up(key);
}

async function rightClick() {
  const { x, y } = await tab.read(`document.querySelector("${b2} text").getBoundingClientRect().toJSON()`);
  for (const type of ["mousePressed", "mouseReleased"]) {
    await tab.send("Input.dispatchMouseEvent", { type, x, y, button: "right", clickCount: 1 });
  }
}

// Gives B2's marks after some presses on it, and the steps of Undo that they made.
async function outcome(...presses) {
  await focus(b2);
  for (const press of presses) await press();
  await frame();
  const marks = await tab.read(`document.querySelector("${b2}").ariaLabel`);
  let steps = 0;
  for (; await tab.read(`!document.querySelector("[aria-label=Undo]").disabled`); steps++) await tab.click("[aria-label=Undo]");
  return [marks, steps];
}

await tab.open("croft-20");
for (const key of [menu, shiftF10]) {
  assert.deepEqual(await outcome(() => hold(key, 7)), ["B2, no turbine", 1]);
  assert.deepEqual(await outcome(() => hold(key, 0), () => hold(key, 0)), ["B2", 2]);
  assert.deepEqual(await outcome(() => hold(key, 2), rightClick, rightClick), ["B2, no turbine", 3]);
}

// Tab is the browser's own, and so are the function keys that are left out.
const named = { Backspace: 8, Escape: 27, PageUp: 33, PageDown: 34, End: 35, Home: 36, Insert: 45, Delete: 46, F2: 113, F10: 121 };
const enter = { key: "Enter", text: "\r", windowsVirtualKeyCode: 13 };
const typed = (text) => ({ key: text, text, windowsVirtualKeyCode: text.toUpperCase().charCodeAt(0) });
const everyKey = [
  ...[..."abcdefghijklmnopqrstuvwxyz0123456789 "].map(typed),
  ...Object.entries(named).map(([key, windowsVirtualKeyCode]) => ({ key, windowsVirtualKeyCode })),
  enter,
  menu,
].flatMap((key) => [key, { ...key, modifiers: shift }]);

const shown = () => tab.read(`JSON.stringify([
  ...["main", "dialog"].map((part) => document.querySelector(part)?.textContent),
  ...[...document.querySelectorAll(".ground, button")].map((it) => [it.ariaLabel, it.ariaPressed, it.ariaSelected]),
])`);

const repeating = [];
async function expectToActOnce(target, key) {
  await focus(target);
  await down(key);
  await frame();
  const pressed = await shown();
  await down(key, true);
  await frame();
  if ((await shown()) != pressed) repeating.push(`${key.modifiers ? "Shift+" : ""}${key.key} on ${target}`);
  await up(key);
  await frame();
}

for (const key of everyKey) await expectToActOnce(b2, key);

const controls = [
  "[role=tab]", ".tools button:last-child", ".actions > :last-child", ".readings button", "#show-ways", ".way",
  ".compare button", "#cable-hint button", "[aria-label='How to play']",
];
for (const key of [enter, typed(" "), menu, shiftF10]) {
  await tab.open("summit-8");
  await tab.click(reading("Monday, cable 5"));
  for (const control of controls) {
    if (control == ".way" && (await tab.texts("#logbook-ways")).length == 0) await tab.click("#show-ways");
    await expectToActOnce(control, key);
  }
}

assert.deepEqual(repeating, []);
await tab.kill();
