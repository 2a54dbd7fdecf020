// Finds the notes in a recording, knowing nothing of how the page makes them. Times are in seconds,
// and a pitch is a MIDI note number.

export const sampleRate = 48000;

const letters = "C C♯ D D♯ E F F♯ G G♯ A A♯ B".split(" ");
const nameOf = (pitch) => `${letters[pitch % 12]}${Math.floor(pitch / 12) - 1}`;
const pitchOf = (name) => letters.indexOf(name.slice(0, -1)) + 12 * (Number(name.at(-1)) + 1);
const hertzOf = (pitch) => 440 * 2 ** ((pitch - 69) / 12);
const sum = (numbers) => numbers.reduce((total, number) => total + number, 0);
const range = (from, to) => Array.from({ length: to - from + 1 }, (_, i) => from + i);

// A pipe is about twice this loud or more, and its echo about half.
const quietestNote = 0.11;

// The second to the sixth harmonics are this many semitones above their note.
const overtones = [12, 19, 24, 28, 31];

export class Recording {
  // Neighboring bands overlap, so each level is kept, by its pitch in cents.
  #levels = new Map();

  constructor(left, right) {
    Object.assign(this, { left, right });
  }

  // Reads the channels that recorder.js returns.
  static decode(channels) {
    const decode = (text) => new Float32Array(new Uint8Array(Buffer.from(text, "base64")).buffer);
    return new Recording(...channels.map(decode));
  }

  between(start, end = Infinity) {
    const cut = (samples) => samples.subarray(start * sampleRate, end * sampleRate);
    if (cut(this.left).length === 0) throw new Error(`nothing was recorded at ${start} s`);
    return new Recording(cut(this.left), cut(this.right));
  }

  peak(channels = [this.left, this.right]) {
    const peakOf = (samples) => samples.reduce((most, one) => Math.max(most, Math.abs(one)), 0);
    return Math.max(...channels.map(peakOf));
  }

  #level(pitch) {
    const cents = Math.round(100 * pitch);
    if (!this.#levels.has(cents)) this.#levels.set(cents, this.#measure(pitch));
    return this.#levels.get(cents);
  }

  // The amplitude of the sine wave at a pitch, by Goertzel's method under a Hann window.
  #measure(pitch) {
    const size = this.left.length;
    this.windowed ??= this.left.map(
      (sample, i) => (sample + this.right[i]) * (1 - Math.cos((2 * Math.PI * i) / size)),
    );

    const turn = 2 * Math.cos((2 * Math.PI * hertzOf(pitch)) / sampleRate);
    let last = 0;
    let before = 0;
    for (let i = 0; i < size; i++) {
      const next = this.windowed[i] + turn * last - before;
      before = last;
      last = next;
    }

    return Math.sqrt(Math.max(last ** 2 + before ** 2 - turn * last * before, 0)) / size;
  }

  // The sound within a semitone of a pitch: its level, and its middle and its spread in cents.
  #band(pitch) {
    const cents = range(-20, 20).map((step) => 5 * step);
    const levels = cents.map((offset) => this.#level(pitch + offset / 100));
    const power = sum(levels.map((level) => level ** 2));
    const mean = (f) => sum(cents.map((offset, i) => f(offset) * levels[i] ** 2)) / power;
    const sharpness = mean((offset) => offset);
    const spread = Math.sqrt(mean((offset) => (offset - sharpness) ** 2));

    // A howl's tremble spreads it thin, so its level is that of one steady wave of the same power.
    // A Hann window spreads such a wave over one and a half cycles for each length of the window.
    const hertzPerStep = hertzOf(pitch + 0.05) - hertzOf(pitch);
    const level = Math.sqrt((power * hertzPerStep * this.left.length) / sampleRate / 1.5);
    return { pitch, name: nameOf(pitch), level, sharpness, spread };
  }

  // The notes from C2 to C7 that sound here, from the lowest up, without their overtones.
  notes() {
    const notes = [];
    for (const band of range(36, 96).map((pitch) => this.#band(pitch))) {
      const isOvertone = notes.some(
        (note) => overtones.includes(band.pitch - note.pitch) && band.level < note.level,
      );

      const isCentered = Math.abs(band.sharpness) < 25;
      if (band.level > quietestNote && isCentered && !isOvertone) notes.push(band);
    }

    return notes;
  }

  // The start and the end of each sounding of a note, where it passes half of its highest level.
  spansOf(name) {
    const [step, width] = [0.005, 0.08];
    const silence = new Float32Array((width / 2) * sampleRate);
    const pad = (samples) => Float32Array.from([...silence, ...samples]);
    const padded = new Recording(pad(this.left), pad(this.right));
    const times = range(0, (this.left.length / sampleRate - width) / step).map((i) => i * step);
    const levels = times.map((time) => padded.between(time, time + width).#level(pitchOf(name)));
    const half = Math.max(quietestNote, Math.max(...levels) / 2);
    const edges = times.filter((_, i) => levels[i] > half !== (levels[i - 1] ?? 0) > half);
    return edges.flatMap((start, i) => (i % 2 === 0 ? [{ start, end: edges[i + 1] }] : []));
  }

  // The strengths of a note's second and third harmonics, as fractions of its first.
  overtonesOf(name) {
    const pitch = pitchOf(name);
    return overtones.slice(0, 2).map((up) => this.#level(pitch + up) / this.#level(pitch));
  }
}
