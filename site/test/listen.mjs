#!/usr/bin/env node
// Presses the built page's buttons in Chromium, and listens to what it sends to the speakers.
import assert from "node:assert/strict";
import { readFileSync } from "node:fs";
import { after, test } from "node:test";
import { launch } from "./support/chromium.mjs";
import { Recording, sampleRate } from "./support/ear.mjs";

const recorder = readFileSync(new URL("support/recorder.js", import.meta.url), "utf8");
const browser = await launch(process.env.SITE);
after(() => browser.close());

// Each step is a time in seconds, and the labels or ids of the buttons to click then.
const record = (address, seconds, ...steps) => recordWithStorage({}, address, seconds, ...steps);

async function recordWithStorage(saved, address, seconds, ...steps) {
  const script = `Object.assign(localStorage, ${JSON.stringify(saved)});\n${recorder}`;
  const call = `record(${sampleRate}, ${seconds}, ${JSON.stringify(steps)})`;
  return Recording.decode(await browser.visit(address, script, call));
}

const keepersStorm = ["Show the keeper's plan", "Show me", "Let the storm in"];

function assertWithin(value, low, high, what) {
  assert.ok(low <= value && value <= high, `${what} is ${value}, and not from ${low} to ${high}`);
}

// The notes that sound, as in "C4!+G4", where "!" marks the wide tremble of a howl. A steady note
// has to be within 5 cents, and a howl has to tremble around a pitch that's within 10.
function chordIn(sound) {
  const names = sound.notes().map(({ name, sharpness, spread }) => {
    const isHowl = spread > 24;
    assertWithin(Math.abs(sharpness), 0, isHowl ? 10 : 5, `${name}'s error in cents`);
    return isHowl ? `${name}!` : name;
  });

  return names.join("+");
}

// A tune has a word for each gust, with its notes and its length in eighths. A chime dies away
// by itself, so it's listened to only for the seconds that it `ringsFor`.
function assertPlays(sound, eighth, tune, { ringsFor = Infinity } = {}) {
  let end = 0;
  const heard = tune.split(" ").map((word) => {
    const [start, eighths] = [end, word.split("/")[1]];
    end += eighths * eighth;
    return `${chordIn(sound.between(start + 0.06, Math.min(end, start + ringsFor)))}/${eighths}`;
  });

  assert.equal(heard.join(" "), tune);
  assert.equal(chordIn(sound.between(end + 0.06, end + 0.5)), "");
}

const threeBlindMice = "E4/2 D4/2 C4/3 /1 E4/2 D4/2 C4/4";

test("the storm plays the first night in tune, with its rest", async () => {
  assertPlays(await record("/", 5.5, [0, ...keepersStorm]), 0.3, threeBlindMice);
});

test("it plays chords, on flutes and reeds", async () => {
  const tune = "E4/3 G4/1 C4+G4/4 E4/3 D4/1 C4/4 D4/3 C4+E4/1 C4+G4/3 C4+E4/1 G3+D4/8";
  assertPlays(await record("/?night=6", 10.5, [0, ...keepersStorm]), 0.31, tune);
});

test("the tune is chimed from when it's asked for, after an earlier sound", async () => {
  const sound = await record("/", 7.5, [0, "gust-1"], [2, "Hear the tune"]);
  assertPlays(sound.between(2), 0.3, threeBlindMice, { ringsFor: 0.4 });
  assertWithin(sound.spansOf("E4")[0].start, 2, 2.08, "the first chime");
});

test("each note starts and ends with its gust, and a repeated one is heard twice", async () => {
  // These are the first seven gusts of "Twinkle, Twinkle", in which the C4 horn jumps to G4.
  const gusts = {
    C4: [[0, 0.52], [0.52, 1.04]],
    G4: [[1.04, 1.56], [1.56, 2.08], [3.12, 4.16]],
    A4: [[2.08, 2.6], [2.6, 3.12]],
  };

  const sound = await record("/?night=3", 4.5, [0, ...keepersStorm]);
  for (const [name, times] of Object.entries(gusts)) {
    const spans = sound.spansOf(name);
    assert.equal(spans.length, times.length, `the number of times that ${name} sounds`);
    for (const [i, [start, end]] of times.entries()) {
      // Sound is scheduled 40 ms ahead, and a pipe takes up to 60 more to swell.
      assertWithin(spans[i].start, start + 0.04, start + 0.1, `the start of ${name}`);
      assertWithin(spans[i].end, end - 0.04, end + 0.04, `the end of ${name}`);
    }
  }
});

test("each kind of pipe is in tune at its lowest note, and at its highest jump", async () => {
  const pipes = [
    ["cbate", "gust-1", "G3!"], ["cbaad", "gust-15", "D6!"], // Flutes
    ["cbbte", "gust-1", "F3!"], ["cbbad", "gust-15", "G5!"], // Horns
    ["cbctf", "gust-1", "A3!"], ["cbcad", "gust-15", "A5!"], // Reeds
  ];

  for (const [tower, gust, note] of pipes) {
    const sound = await record(`/?night=8&towers=${tower}`, 1, [0, gust]);
    assert.equal(chordIn(sound.between(0.2, 0.6)), note);
  }
});

test("a stray tower howls beside the tune, and a missing note isn't heard", async () => {
  // These are an E4 flute that faces south-west, and a D4 and an A4 that both face west.
  const sound = await record("/?night=1&towers=bcakfcbamgfdafg", 5.5, [0, "Let the storm in"]);
  assertPlays(sound, 0.3, "E4/2 D4+A4!/2 /3 /1 E4/2 D4+A4!/2 /4");
});

test("a muted page sends nothing to the speakers, even with its first sound", async () => {
  const steps = [[0, "Mute", "Hear the tune"], [1, ...keepersStorm], [2, "gust-2"]];
  assert.equal((await record("/", 3, ...steps)).peak(), 0);
});

test("a page that was muted on an earlier visit is silent until it's unmuted", async () => {
  const steps = [[0, ...keepersStorm], [1.3, "Mute"]];
  const sound = await recordWithStorage({ muted: "true" }, "/", 2, ...steps);
  assert.equal(sound.between(0, 1.3).peak(), 0);
  assert.equal(chordIn(sound.between(1.4, 2)), "C4");
});

test("muting cuts off a storm and its echo, and the storm keeps its place", async () => {
  const sound = await record("/", 3.6, [0, ...keepersStorm], [1, "Mute"], [3, "Mute"]);
  assert.equal(chordIn(sound.between(0.66, 1)), "D4");
  assert.equal(sound.between(1.1, 3).peak(), 0);
  assert.equal(chordIn(sound.between(3.06, 3.6)), "D4");
});

test("a storm that's stopped, or whose towers are cleared, leaves only its echo", async () => {
  for (const button of ["Stop the storm", "Clear the headland"]) {
    const sound = await record("/?night=7", 4, [0, ...keepersStorm], [0.5, button]);
    assert.equal(chordIn(sound.between(0.06, 0.5)), "D4");
    assertWithin(sound.between(0.7).peak(), 0, 0.05, "the echo");
    assertWithin(sound.between(3.2).peak(), 0, 1e-6, "what's left after the echo");
  }
});

test("a new sound cuts off the one before it", async () => {
  const sound = await record("/", 3.2, [0, ...keepersStorm], [0.3, "gust-3"]);
  assertPlays(sound.between(0.3), 0.3, "C4/2 /2 /3");

  const chimed = await record("/", 6.2, [0, ...keepersStorm], [0.8, "Hear the tune"]);
  assertPlays(chimed.between(0.8), 0.3, threeBlindMice, { ringsFor: 0.4 });
});

test("a storm is heard after the browser has suspended the chimes, unless it's muted", async () => {
  const address = "/?night=1&towers=bcakfcbamgebaoh";
  const steps = [[0, "Hear the tune"], [0.8, { state: "suspended" }, "Let the storm in"]];
  assertPlays((await record(address, 6.3, ...steps)).between(0.8), 0.3, threeBlindMice);
  assert.equal((await recordWithStorage({ muted: "true" }, address, 2, ...steps)).peak(), 0);
});

test("each kind has its own voice, which comes from its tower's side", async () => {
  // All three play E4. The flute is in the west, the horn near the middle and the reed in the east.
  const hear = async (tower) =>
    (await record(`/?night=8&towers=${tower}`, 1, [0, "gust-1"])).between(0.2, 0.6);
  const [flute, horn, reed] = [await hear("abake"), await hear("cbbie"), await hear("fbcre")];
  const strongOvertones = (sound) => sound.overtonesOf("E4").map((strength) => strength > 0.25);
  assert.deepEqual(strongOvertones(flute), [true, false]);
  assert.deepEqual(strongOvertones(horn), [true, true]);
  assert.deepEqual(strongOvertones(reed), [false, true]);

  const leftOverRight = (sound) => sound.peak([sound.left]) / sound.peak([sound.right]);
  assertWithin(leftOverRight(flute), 1.5, 3, "the flute's balance");
  assertWithin(leftOverRight(reed), 1 / 3, 1 / 1.5, "the reed's balance");
});

test("a bare headland has only the wind, which rises with the gale and then drops", async () => {
  const sound = await record("/?night=8", 11.5, [0, "Let the storm in"]);
  const [at22Knots, at56Knots] = [sound.between(0.3, 1), sound.between(8.3, 9)];
  assert.equal(chordIn(at22Knots) + chordIn(at56Knots), "");
  assertWithin(at22Knots.peak(), 0.05, 0.15, "the first wind");
  assertWithin(at56Knots.peak() / at22Knots.peak(), 1.8, 3, "the wind's growth");
  assertWithin(sound.between(11).peak(), 0, 0.005, "the calm");
});

test("a headland full of howls is never loud enough to clip", async () => {
  // Eight reeds, and then eight horns, all face the strongest gust, and most are on one side.
  for (const towers of [
    "facadfbccdfccidfdcededcddcdchdbdcddebcod",
    "fabndfbbedfcbadfdbcdedbrdcdbkdbdbddebbcd",
  ]) {
    const sound = await record(`/?night=8&towers=${towers}`, 9.5, [0, "Let the storm in"]);
    assertWithin(sound.peak(), 0.5, 1, "the loudest sample");
  }
});
