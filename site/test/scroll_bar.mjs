#!/usr/bin/env node
// A scroll bar that takes room from the page mustn't move the plots as it comes and goes.
import assert from "node:assert/strict";
import { after, test } from "node:test";
import { launch } from "./support/chromium.mjs";

const browser = await launch(process.env.SITE);
after(() => browser.close());

// This runs in the page. It raises a tower on each of seven plots.
async function build() {
  const look = () => ({
    picture: document.querySelector(".field").getBoundingClientRect().toJSON(),
    scrolls: document.documentElement.scrollHeight > innerHeight,
  });

  const before = look();
  for (const plot of [...document.querySelectorAll(".turf")].slice(0, 7)) {
    plot.dispatchEvent(new MouseEvent("click", { bubbles: true }));
    await nextFrame();
  }

  return [before, look()];
}

for (const width of [500, 768, 1024, 1920]) {
  test(`at ${width} wide, the picture stays when towers make the page scroll`, () =>
    browser.withTabs(async (open) => {
      const tab = await open("/?night=4");
      const resize = (height) =>
        tab.call("Emulation.setDeviceMetricsOverride", {
          width,
          height,
          deviceScaleFactor: 1,
          mobile: false,
        });

      await resize(4000);
      await resize((await tab.evaluate(`document.querySelector(".game").offsetHeight`)) + 1);
      const [empty, built] = await tab.evaluate(`(${build})()`);
      assert.deepEqual([empty.scrolls, built.scrolls], [false, true]);
      assert.deepEqual(built.picture, empty.picture);
    }));
}
