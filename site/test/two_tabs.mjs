#!/usr/bin/env node
// Real tabs run at the same time, and each hears late of the other's saves. Page tests take turns.
import assert from "node:assert/strict";
import { after, test } from "node:test";
import { setTimeout as sleep } from "node:timers/promises";
import { launch } from "./support/chromium.mjs";

const browser = await launch(process.env.SITE);
after(() => browser.close());

async function press(tab, key) {
  for (const type of ["keyDown", "keyUp"]) await tab.call("Input.dispatchKeyEvent", { type, key });
}

// These run in the page.
function select() {
  const plot = document.querySelector(".turf[aria-label*=facing]");
  plot.dispatchEvent(new MouseEvent("click", { bubbles: true }));
}

// The page's own timers keep the pace, however busy the machine is.
async function keepTurning() {
  const start = performance.now();
  for (let turn = 0; turn < 66; turn++) {
    const due = start + 4000 + (2000 * turn) / 65;
    await new Promise((resolve) => setTimeout(resolve, due - performance.now()));
    const key = new KeyboardEvent("keydown", { key: "e", bubbles: true });
    document.querySelector(".game").dispatchEvent(key);
  }
}

async function untilVerdict() {
  while (!document.querySelector(".tally")) await new Promise((resolve) => setTimeout(resolve, 50));
}

async function look() {
  document.querySelector("#nights").click();
  await nextFrame();
  return {
    towers: [...document.querySelectorAll(".turf[aria-label*=facing]")].map((it) => it.ariaLabel),
    stars: document.querySelector("[role=option][aria-selected=true] .star-row").textContent,
  };
}

async function race(open) {
  const first = await open("/?night=1&towers=bcakfcbamgebaoh");
  const second = await open("/?night=2&towers=faakf");
  await second.evaluate(`(${select})()`);
  await press(first, "p");
  await Promise.all([first.evaluate(`(${untilVerdict})()`), second.evaluate(`(${keepTurning})()`)]);

  // Each tab's last save has to reach the other, as it would before a person could reload.
  await sleep(500);
  await Promise.all([first.go("/?night=1"), second.go("/?night=2")]);
  assert.deepEqual(await first.evaluate(`(${look})()`), {
    towers: [
      "D4 flute facing west, column 3, row 2",
      "C4 flute facing north-west, column 5, row 2",
      "E4 flute facing south-west, column 2, row 3",
    ],
    stars: "★★★",
  });
  assert.deepEqual(await second.evaluate(`(${look})()`), {
    towers: ["E4 flute facing north-west, column 6, row 1"],
    stars: "☆☆☆",
  });
}

for (const round of [1, 2, 3]) {
  test(`round ${round}: a storm ends while another tab turns a tower, and both are kept`, () =>
    Promise.all([browser.withTabs(race), browser.withTabs(race)]));
}
