#!/usr/bin/env node
// A browser may halt a page's audio at any time, as for a phone call. The next sound that's asked
// for has to be just what a new page would play.
import assert from "node:assert/strict";
import { readFileSync } from "node:fs";
import { after, test } from "node:test";
import { launch } from "./support/chromium.mjs";
import { Recording, sampleRate } from "./support/ear.mjs";

const recorder = readFileSync(new URL("support/recorder.js", import.meta.url), "utf8");
const browser = await launch(process.env.SITE);
after(() => browser.close());

const threeFlutes = "/?night=1&towers=bcakfcbamgebaoh";

// This is a whole number of the audio clock's blocks, and is in the middle of the second note.
const haltTime = 0.8;

// Returns the second that follows the halt.
async function record(before, atHalt) {
  const steps = [[0, ...before], [haltTime, ...atHalt]];
  const call = `record(${sampleRate}, ${haltTime + 1}, ${JSON.stringify(steps)})`;
  return Recording.decode(await browser.visit(threeFlutes, recorder, call)).between(haltTime);
}

function difference(one, other) {
  const subtract = (side) => one[side].map((sample, i) => sample - other[side][i]);
  return new Recording(subtract("left"), subtract("right"));
}

const sounds = ["Let the storm in", "Hear the tune", "gust-3"];

for (const next of sounds) {
  test(`after any halt, "${next}" is heard from its start, with nothing left over`, async () => {
    const fresh = await record([], [next]);
    assert.ok(fresh.peak() > 0.1);
    for (const state of ["suspended", "interrupted"]) {
      for (const before of sounds.filter((sound) => sound !== next)) {
        const heard = await record([before], [{ state }, next]);
        const stray = difference(heard, fresh).peak();
        assert.ok(stray < 1e-4, `it's out by ${stray} after "${before}" was ${state}`);
      }
    }
  });
}

test("a sound that's stopped or replaced during a halt isn't heard afterwards", async () => {
  const halt = { state: "suspended" };
  const fresh = await record([], ["gust-3"]);
  for (const meanwhile of [["Stop the storm"], ["Hear the tune", halt]]) {
    const heard = await record(["Let the storm in"], [halt, ...meanwhile, "gust-3"]);
    assert.ok(difference(heard, fresh).peak() < 1e-4);
  }
});

test("a page that's muted during a halt lets nothing through", async () => {
  const heard = await record(["Let the storm in"], [{ state: "suspended" }, "Mute", "gust-3"]);
  assert.equal(heard.peak(), 0);
});

// This runs in the page, with the browser's real audio. It halts that by the given method, and
// returns whether a gust then reaches the speakers.
async function isHeardAfter(method) {
  let meter;
  const { connect } = AudioNode.prototype;
  AudioNode.prototype.connect = function (to) {
    if (to instanceof AudioDestinationNode) meter = connect.call(this, new AnalyserNode(to.context));
    return connect.call(this, to);
  };

  async function becomesLoud() {
    const samples = new Float32Array(2048);
    for (const start = performance.now(); performance.now() < start + 20_000; ) {
      meter.getFloatTimeDomainData(samples);
      if (meter.context.state === "running" && samples.some((one) => one > 0.02)) return true;
      await new Promise((resolve) => setTimeout(resolve, 20));
    }

    return false;
  }

  await click("Hear the tune");
  if (!(await becomesLoud())) throw new Error("there was no sound to halt");
  await meter.context[method]();
  await click("Let the storm in");
  return becomesLoud();
}

for (const method of ["suspend", "close"]) {
  test(`the browser's real audio plays again after a ${method}`, async () => {
    assert.ok(await browser.visit(threeFlutes, recorder, `(${isHeardAfter})("${method}")`));
  });
}
