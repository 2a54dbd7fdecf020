#!/usr/bin/env node
// A page test's clock stands still while the page thinks, so this times the keeper in the built page.
import assert from "node:assert/strict";
import { after, test } from "node:test";
import { launch } from "./support/chromium.mjs";

const browser = await launch(process.env.SITE);
after(() => browser.close());

// This runs in the page. It does as he says to the end, and times each ask until it has been drawn.
async function follow(isPinned) {
  const click = async (selector) => {
    const start = performance.now();
    document.querySelector(selector).dispatchEvent(new MouseEvent("click", { bubbles: true }));
    await nextFrame();
    return performance.now() - start;
  };

  if (isPinned) {
    for (const plot of document.querySelectorAll(".turf[aria-label*=facing]")) {
      await click(`[aria-label="${plot.ariaLabel}"]`);
      await click(".pin-toggle");
    }
  }

  const pins = document.querySelectorAll(".pin").length;
  const words = () => document.querySelector(".keeper [role=status] p");
  const times = [];
  let isRepeated = true;
  while (times.length < 200) {
    times.push(await click("#ask"), await click("#ask"));

    // A screen reader is told only of what's new in the page.
    const said = words();
    await click("#ask");
    isRepeated &&= words() !== said && words().textContent === said.textContent;
    if (document.querySelector(".keeper .primary")) await click(".keeper .primary");
    else if (document.querySelector(".selected .chalk")) await click(".pin-toggle");
    else break;
  }

  return { slowest: Math.max(...times), isRepeated, pins, last: words().textContent };
}

// He has most to try with one pipe to spare and no tower of his own, as in the last three.
const addresses = [
  "/?night=1",
  "/?night=4",
  "/?night=8",
  "/?night=200",
  "/?night=4&towers=cabtddabtdfabtdbbbtdcbbtddbbtdebbtd",
  "/?night=6&towers=caaahebaahfaabheaachbbadhfbaehfcafhfdagh",
  "/?night=8&towers=facadfbccdfccidfdcededcddcdchdbdcdd",
];

// He searches twice when pins leave him no step, so those three are also tried with all pinned.
const starts = [
  ...addresses.map((address) => [address, false]),
  ...addresses.slice(-3).map((address) => [address, true]),
];

for (const [address, isPinned] of starts) {
  const start = isPinned ? `${address}, all pinned` : address;
  test(`from ${start}, he answers each ask afresh and within a second`, async (context) => {
    const script = `(${follow})(${isPinned})`;
    const { slowest, isRepeated, pins, last } = await browser.visit(address, "", script);
    assert.equal(pins >= 7, isPinned);
    context.diagnostic(`the slowest ask took ${Math.round(slowest)} ms`);
    assert.equal(last, "Now let the storm in.");
    assert.ok(isRepeated);
    assert.ok(slowest < 1000, `an ask took ${slowest} ms`);
  });
}
