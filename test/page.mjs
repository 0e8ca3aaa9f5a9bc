// What the scripts know of the page, and the steps that several of them take.
import assert from "node:assert/strict";

// The page numbers its hexes along the lettered cables, seven to each.
export const hexNumber = (name) => "ABCDEFG".indexOf(name[0]) * 7 + Number(name[1]) - 1;

// These are selectors, for names such as "C3", "Monday, cable C" and "C3 C4 C5".
export const hex = (name) => `#hex-${hexNumber(name)}`;
export const reading = (name) => `[aria-label^='${name}:']`;
export const way = (title) => `.way[aria-label^='${title}.']`;

export async function hintUntil(tab, selector) {
  while ((await tab.texts(selector)).length == 0) await tab.press("h");
}

export const solveByHints = (tab) => hintUntil(tab, ".finish");

// `time` gives the milliseconds that one try took. The other scripts run beside this one at first,
// and can double the wait. So it goes on trying for long enough to outlast them.
export async function expectWithin(limit, what, time, tries = 40) {
  const waits = [];
  while (waits.length < tries && Math.min(...waits) >= limit) waits.push(await time(waits.length));
  assert(Math.min(...waits) < limit, `${what} took ${waits.join(", ")} ms`);
}
