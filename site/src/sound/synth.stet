// Makes every sound from oscillators and noise. Times are seconds on the audio clock.
import browser
import random
import ../rules/land
import ../rules/pipe { Kind }
import ../rules/pitch { Pitch }
import ./cue { Cue, Tone }

// `volume` is the last node before the speakers, and everything is played into `air`.
pub type Synth {
  pub readonly context: AudioContext,
  noise: AudioBuffer,
  air: GainNode,
  volume: GainNode,
}

// It starts at its volume, since fading there would let the first of a muted sound through.
pub fn Synth.new(context: AudioContext, level: F64) -> Synth {
  (air, volume) = (GainNode(context), GainNode(context, gain: level))

  // The limiter keeps a headland full of howls from distorting.
  limiter = DynamicsCompressorNode(context, threshold: -12, knee: 8, ratio: 16)
  echo = ConvolverNode(context, buffer: white_noise(context, 2.4, fade: 3.0))
  air.connect(limiter)
  air.connect(echo).connect(GainNode(context, gain: 0.3)).connect(limiter)
  limiter.connect(volume).connect(context.destination)
  Synth { context, noise: white_noise(context, 2.0, fade: 0.0), air, volume }
}

// Noise that dies away is what a cliff does to a clap, so it also serves for the echo.
fn white_noise(context: BaseAudioContext, seconds: F64, fade: F64) -> AudioBuffer {
  rate = context.sample_rate
  buffer = context.create_buffer(2, seconds * rate, rate)
  var rng = random.new(1)
  for channel in 0..2 {
    samples = List.filled_by(buffer.length, i => {
      F32((2.0 * rng.float() - 1.0) * (-fade * F64(i) / rate).exp())
    })

    buffer.copy_to_channel(samples, channel)
  }

  buffer
}

pub fn Synth.set_volume(self, level: F64) {
  @volume.gain.set_target_at_time(level, @context.current_time, 0.005)
}

// Nothing more of this synthesizer is heard, not even its echo.
pub fn Synth.unplug(self) { @volume.disconnect() }

// All that one call of `play` has set going, and the node that it plays through.
pub type Phrase { output: GainNode, sources: List<AudioScheduledSourceNode> = [] }

fn Phrase.run(edit self, source: AudioScheduledSourceNode, start: F64, end: F64) {
  source.start(start)
  source.stop(end)
  @sources.push(source)
}

// Its sources are stopped too, since they're as much work unheard, and would soon swamp the
// browser.
pub fn Phrase.cut_off(self) {
  now = @output.context.current_time
  @output.gain.set_target_at_time(0.0, now, 0.02)
  for source in @sources { source.stop(now + 0.15) }
}

// Schedules all the cues at once, so that a busy page can't upset the rhythm.
pub fn Synth.play(self, cues: [Cue]) -> Phrase {
  var phrase = Phrase { output: GainNode(@context) }
  phrase.output.connect(@air)
  var start = @context.current_time + 0.04
  @blow(edit phrase, cues, start)
  for one in cues {
    end = start + seconds_in(one)
    for tone in one.tones { @sound_pipe(edit phrase, tone, start, end) }
    for note in one.chimes { @chime(edit phrase, note, start) }
    start = end
  }

  phrase
}

fn seconds_in(one: Cue) -> F64 { F64(one.length.ms()) / 1000.0 }

// A band of noise, which is the sound of both the wind and a pipe's breath.
fn Synth.hiss(
  self,
  edit phrase: Phrase,
  hertz: F64,
  sharpness: F64,
  start: F64,
  end: F64,
) -> BiquadFilterNode {
  source = AudioBufferSourceNode(@context, buffer: @noise, loop_value: true)
  band = BiquadFilterNode(@context, type: :bandpass, frequency: hertz, q: sharpness)
  source.connect(band)
  phrase.run(source, start, end)
  band
}

// The wind grows louder and shriller with its speed.
fn Synth.blow(self, edit phrase: Phrase, cues: [Cue], start: F64) {
  band = @hiss(edit phrase, 200.0, 2.2, start, start + cues.sum(seconds_in) + 2.5)
  level = GainNode(@context, gain: 0)
  band.connect(level).connect(phrase.output)
  var time = start
  for one in cues {
    band.frequency.set_target_at_time(160.0 + 11.0 * F64(one.wind), time, 0.2)
    level.gain.set_target_at_time(0.045 * F64(one.wind).sqrt(), time, 0.12)
    time += seconds_in(one)
  }

  level.gain.set_target_at_time(0.0, time, 0.4)
}

// The strength of each harmonic. Web Audio's list begins with a constant, which is always 0.
table harmonics(kind: Kind) -> List<F64> {
  :flute => [0.0, 1.0, 0.35, 0.14, 0.08, 0.02]
  :horn  => [0.0, 1.0, 0.75, 0.45, 0.28, 0.14, 0.07, 0.03]
  :reed  => [0.0, 1.0, 0.12, 0.6, 0.1, 0.32, 0.06, 0.15, 0.03, 0.06]
}

fn Synth.sound_pipe(self, edit phrase: Phrase, tone: Tone, start: F64, end: F64) {
  hertz = pitch.hertz(tone.pitch)
  pan = F64(tone.column) / F64(land.columns - 1) - 0.5

  // A note lets go a little early, so that a repeated one is heard twice.
  level = GainNode(@context, gain: 0)
  level.gain.set_target_at_time(0.27, start, 0.025)
  level.gain.set_target_at_time(0.0, end - 0.08, 0.035)
  level.connect(StereoPannerNode(@context, pan: pan)).connect(phrase.output)

  // The breath is strongest just as the pipe begins to speak.
  breath = GainNode(@context, gain: 1.6)
  breath.gain.set_target_at_time(0.4, start + 0.04, 0.05)
  @hiss(edit phrase, 2.0 * hertz, 7.0, start, end + 0.3).connect(breath).connect(level)

  wave = PeriodicWave(@context, imag: harmonics(tone.kind))
  voice = OscillatorNode(@context, frequency: hertz, periodic_wave: wave)
  @waver(edit phrase, voice, tone.is_howl, start, end)
  voice.connect(level)
  phrase.run(voice, start, end + 0.3)
}

// Every pipe slides up to its note and trembles a little. A howl does far more of both.
fn Synth.waver(
  self,
  edit phrase: Phrase,
  voice: OscillatorNode,
  is_howl: Bool,
  start: F64,
  end: F64,
) {
  (slide_cents, tremble_cents) = if is_howl { (220.0, 45.0) } else { (20.0, 5.0) }
  voice.detune.set_value_at_time(-slide_cents, start)
  voice.detune.set_target_at_time(0.0, start, 0.05)
  tremble = OscillatorNode(@context, frequency: 5.5)
  tremble.connect(GainNode(@context, gain: tremble_cents)).connect(voice.detune)
  phrase.run(tremble, start, end)
}

fn Synth.chime(self, edit phrase: Phrase, note: Pitch, start: F64) {
  for (multiple, strength) in [(1.0, 0.25), (2.0, 0.08), (4.0, 0.06)] {
    partial = OscillatorNode(@context, frequency: multiple * pitch.hertz(note))
    level = GainNode(@context, gain: 0)
    level.gain.set_target_at_time(strength, start, 0.002)
    level.gain.set_target_at_time(0.0, start + 0.02, 0.35 / multiple)
    partial.connect(level).connect(phrase.output)
    phrase.run(partial, start, start + 2.5)
  }
}
