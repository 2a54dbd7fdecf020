#!/usr/bin/env node
// Only the main button drags. A page test can't hold another one down.
import assert from "node:assert/strict";
import { after, test } from "node:test";
import { launch } from "./support/chromium.mjs";

const browser = await launch(process.env.SITE);
after(() => browser.close());

// These run in the page.
function middleOf(name) {
  const box = document.querySelector(`[aria-label*="${name}"] rect`).getBoundingClientRect();
  return { x: box.x + box.width / 2, y: box.y + box.height / 2 };
}

async function look() {
  await nextFrame();
  const plots = [...document.querySelectorAll(".turf:is([aria-label*=facing], .selected)")];
  return plots.map((plot) => plot.ariaLabel + (plot.matches(".selected") ? ", selected" : ""));
}

const d4 = "D4 flute facing west";
const c4 = "C4 flute facing north-west, column 5, row 2";
const e4 = "E4 flute facing south-west, column 2, row 3";

for (const [button, outcome, wanted] of [
  ["right", "selects, moves and raises nothing", [`${d4}, column 3, row 2`, c4, e4]],
  ["left", "moves it", [c4, e4, `${d4}, column 4, row 3, selected`]],
]) {
  test(`dragging a tower's foot with the ${button} button ${outcome}`, () =>
    browser.withTabs(async (open) => {
      const tab = await open("/?night=1&towers=bcakfcbamgebaoh");
      const screen = { width: 1366, height: 768, deviceScaleFactor: 1, mobile: false };
      await tab.call("Emulation.setDeviceMetricsOverride", screen);
      await tab.evaluate("nextFrame()");
      const from = await tab.evaluate(`(${middleOf})("column 3, row 2")`);
      const to = await tab.evaluate(`(${middleOf})("column 4, row 3")`);
      const send = (type, spot) =>
        tab.call("Input.dispatchMouseEvent", { type, ...spot, button, clickCount: 1 });
      await send("mousePressed", from);
      await send("mouseMoved", to);
      await send("mouseReleased", to);
      assert.deepEqual(await tab.evaluate(`(${look})()`), wanted);
    }));
}
