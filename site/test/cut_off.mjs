#!/usr/bin/env node
// A sound that has been faded out costs the browser as much as one that's heard, until its sources
// stop. A recording can't show that, so this watches the sources themselves.
import assert from "node:assert/strict";
import { readFileSync } from "node:fs";
import { after, test } from "node:test";
import { launch } from "./support/chromium.mjs";

const recorder = readFileSync(new URL("support/recorder.js", import.meta.url), "utf8");
const browser = await launch(process.env.SITE);
after(() => browser.close());

// This runs in the page. It notes when each source was set going, and when it's due to stop.
function watchSources() {
  window.sources = new Map();
  for (const { prototype } of [AudioScheduledSourceNode, AudioBufferSourceNode]) {
    const { start } = prototype;
    prototype.start = function (...times) {
      sources.set(this, { madeAt: this.context.currentTime, stopsAt: Number.MAX_VALUE });
      start.apply(this, times);
    };
  }

  const { stop } = AudioScheduledSourceNode.prototype;
  AudioScheduledSourceNode.prototype.stop = function (time = 0) {
    sources.get(this).stopsAt = time;
    stop.call(this, time);
  };
}

// Each step is a time in seconds, and the labels or ids of the buttons to click then.
function sourcesOf(address, ...steps) {
  const seconds = steps.at(-1)[0] + 0.1;
  const recording = `record(48000, ${seconds}, ${JSON.stringify(steps)})`;
  const call = `${recording}.then(() => [...sources.values()])`;
  return browser.visit(address, `(${watchSources})();\n${recorder}`, call);
}

const eightReeds = "/?night=8&towers=facadfbccdfccidfdcededcddcdchdbdcddebcod";

test("a storm that's stopped has nothing left running a quarter of a second later", async () => {
  const sources = await sourcesOf(eightReeds, [0, "Let the storm in"], [0.5, "Stop the storm"]);
  assert.ok(sources.length > 100);
  assert.equal(sources.filter(({ stopsAt }) => stopsAt > 0.75).length, 0);
});

test("whatever cuts a sound off, in whatever order, nothing of it is left running", async () => {
  const sounds = [["Let the storm in"], ["Hear the tune"], ["gust-15"]];
  const endings = [["gust-1"], ["Clear the headland", "Undo"]];
  const stopped = [["Let the storm in", "Stop the storm"], ["Hear the tune", "Stop the tune"]];
  const presses = sounds.flatMap((sound) => {
    const others = [...sounds.filter((other) => other !== sound), ...endings];
    return others.flatMap((other) => [sound, other, ["gust-2"]]);
  });

  const steps = [...presses, ...stopped].map((labels, i) => [i / 10, ...labels]);
  const sources = await sourcesOf(eightReeds, ...steps);
  for (const [time, ...labels] of steps.slice(1)) {
    const earlier = sources.filter(({ madeAt }) => madeAt < time - 0.05);
    assert.ok(earlier.length > 0);
    const left = earlier.filter(({ stopsAt }) => stopsAt > time + 0.25).length;
    assert.equal(left, 0, `${left} sources outlast "${labels}" at ${time} s`);
  }
});
