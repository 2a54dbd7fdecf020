// Sound leaves the page through this port, so that tests can listen to it.
import browser
import ./cue { Cue }
import ./synth { Phrase, Synth }

pub port Speaker {
  // This cuts off whatever was playing.
  play(cues: [Cue])
  hush()
  set_muted(is_muted: Bool)
}

// The limiter lets a crowd of howls peak a little above 1, where they would clip.
const full_volume = 0.85

var instrument: Synth? = none
var playing: Phrase? = none
var volume = full_volume

pub data WebAudio {}

pub WebAudio is Speaker {
  fn play(self, cues: [Cue]) { start(cues) }
  fn hush(self) { stop() }
  fn set_muted(self, is_muted: Bool) {
    set_volume(if is_muted { 0.0 } else { full_volume })
  }
}

fn start(cues: [Cue]) {
  if not window.supports("AudioContext") { return }
  stop()
  ready = clean_instrument()
  @instrument = ready

  // A halted clock stands still, so the phrase loses nothing by waiting for it.
  @playing = ready.play(cues)
  if ready.context.state != :running { wake(ready.context) }
}

fn clean_instrument() -> Synth {
  // A browser allows sound only after a click or a key press, so this waits for the first sound.
  used = @instrument else return Synth(AudioContext(), @volume)
  if used.context.state == :running { return used }

  // The browser has halted the audio, with the last sound and its echo still inside.
  used.unplug()
  Synth(if used.context.state == :closed { AudioContext() } else { used.context }, @volume)
}

// A browser may refuse, or never answer. The next sound then asks again.
action wake(context: AudioContext) {
  overlap if running

  await context.resume() catch _ {}
}

fn stop() {
  if @playing is some(phrase) { phrase.cut_off() }
  @playing = none
}

fn set_volume(level: F64) {
  @volume = level
  if @instrument is some(ready) { ready.set_volume(level) }
}
