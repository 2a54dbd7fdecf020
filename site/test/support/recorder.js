// This runs in the page, before the page's own code. It gives the page an offline audio context, so
// a recording has just the samples that would go to the speakers, however busy the machine is.

async function click(label) {
  const isMeant = (button) =>
    [button.id, button.ariaLabel, button.textContent.trim()].includes(label);
  const button = [...document.querySelectorAll("button")].find(isMeant);
  if (!button) throw new Error(`there's no button "${label}"`);
  button.click();

  // By the second frame, the page has drawn the change and run the tasks that follow it.
  await new Promise(requestAnimationFrame);
  await new Promise(requestAnimationFrame);
}

// Each step is a time in seconds, and the buttons to click while the audio clock stands there. In
// place of a button, `{ state: "suspended" }` has the browser halt the audio.
async function record(sampleRate, seconds, steps) {
  const context = new OfflineAudioContext(2, Math.round(seconds * sampleRate), sampleRate);
  window.AudioContext = function () {
    return context;
  };

  // The page isn't shown the recorder's own pauses, and can't end them.
  const carryOn = context.resume.bind(context);
  let state = "running";
  Object.defineProperty(context, "state", { get: () => state });
  context.resume = async () => {
    state = "running";
  };

  const pauses = steps.map(([time]) => context.suspend(time));
  const rendering = context.startRendering();
  for (const [i, [, ...labels]] of steps.entries()) {
    await pauses[i];
    for (const label of labels) {
      if (label.state) state = label.state;
      else await click(label);
    }

    if (state !== "running") throw new Error(`the page left its audio ${state}`);
    await carryOn();
  }

  const sound = await rendering;
  return [0, 1].map((channel) => toBase64(new Uint8Array(sound.getChannelData(channel).buffer)));
}

function toBase64(bytes) {
  let text = "";
  for (let at = 0; at < bytes.length; at += 8192) {
    text += String.fromCharCode.apply(null, bytes.subarray(at, at + 8192));
  }

  return btoa(text);
}
