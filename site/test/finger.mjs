#!/usr/bin/env node
// Presses the same spots of two pages, one by mouse and one by a finger of some width.
import assert from "node:assert/strict";
import { after, test } from "node:test";
import { setTimeout as sleep } from "node:timers/promises";
import { launch } from "./support/chromium.mjs";

const browser = await launch(process.env.SITE);
after(() => browser.close());

// These run in the page.
const undo = () => document.querySelector("[aria-label=Undo]").click();

function look() {
  const plots = [...document.querySelectorAll(".turf[aria-label*=facing]")];
  return plots.map((plot) => plot.ariaLabel + (plot.matches(".selected") ? ", selected" : ""));
}

// Draws a spot near one of the towers or grips, on something that a mouse can press.
function drawSpot(seed) {
  const random = () => (seed = (seed * 48271) % 2147483647) / 2147483647;
  const parts = document.querySelectorAll(".pipe, .bore, .plinth, .grip");
  for (;;) {
    const box = parts[Math.floor(random() * parts.length)].getBoundingClientRect();
    const x = Math.round(box.x - 3 + (box.width + 6) * random());
    const y = Math.round(box.y - 3 + (box.height + 6) * random());
    const thing = document.elementFromPoint(x, y)?.closest(".tower, .turf");
    if (thing) return { x, y, isTower: thing.matches(".tower") };
  }
}

const run = (tab, code, ...args) => tab.evaluate(`(${code})(...${JSON.stringify(args)})`);

async function byMouse(tab, path) {
  const send = (type, spot) =>
    tab.call("Input.dispatchMouseEvent", { type, ...spot, button: "left", clickCount: 1 });
  await send("mousePressed", path[0]);
  for (const spot of path.slice(1)) await send("mouseMoved", spot);
  await send("mouseReleased", path.at(-1));
}

async function byFinger(tab, path, radius) {
  const send = (type, spots) => {
    const touchPoints = spots.map((spot) => ({ ...spot, radiusX: radius, radiusY: radius }));
    return tab.call("Input.dispatchTouchEvent", { type, touchPoints });
  };

  await send("touchStart", [path[0]]);
  for (const spot of path.slice(1)) await send("touchMove", [spot]);

  // A finger that lifts while it's moving is a flick, and the browser takes the next tap to stop it.
  if (path.length > 1) await sleep(150);
  await send("touchEnd", []);
}

function withScreen(width, height, address, work) {
  return browser.withTabs(async (open) => {
    const tab = await open("/");
    const features = [{ name: "prefers-reduced-motion", value: "reduce" }];
    const screen = { width, height, deviceScaleFactor: 1, mobile: true };
    await tab.call("Emulation.setEmulatedMedia", { features });
    await tab.call("Emulation.setDeviceMetricsOverride", screen);
    await tab.go(address);
    await work(tab);
  });
}

async function compare(mouse, finger) {
  for (let round = 1; round <= 72; round++) {
    const { x, y, isTower } = await run(mouse, drawSpot, round * 7654321);

    // This far up or down, a carried tower changes row and a grip cuts its pipe.
    const pull = isTower ? [0, -32, 0, 32][round % 4] : 0;
    const path = pull ? [{ x, y }, { x, y: y + pull }] : [{ x, y }];
    await Promise.all([byMouse(mouse, path), byFinger(finger, path, [1, 6, 14][round % 3])]);
    const [wanted, found] = await Promise.all(
      [mouse, finger].map(async (tab) => {
        await tab.evaluate("nextFrame()");
        const towers = await run(tab, look);

        // A sixth tower is undone, so that there's always a pipe to spare.
        if (towers.length > 5) await run(tab, undo);
        await tab.evaluate("nextFrame()");
        return towers;
      }),
    );

    assert.deepEqual(found, wanted, `in round ${round}, along ${JSON.stringify(path)}`);
  }
}

// The first has all three kinds of pipe, and in the second they end near the edges of plots.
for (const [width, height, address] of [
  [390, 800, "/?night=8&towers=cabcfdbatgeacjecccbhedbte"],
  [430, 930, "/?night=8&towers=bcakfcbamgebaohdbakgfaaaf"],
]) {
  test(`at ${width} by ${height}, a finger does just what a mouse does`, () =>
    withScreen(width, height, address, (mouse) =>
      withScreen(width, height, address, (finger) => compare(mouse, finger)),
    ));
}
