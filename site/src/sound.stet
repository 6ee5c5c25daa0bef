// The plop of a landing blob, and the knock of a tap.
import browser
import storage

live muting = storage.slot("is_muted", false)
pub live is_muted = @muting.value

// A browser allows sound only after a click or a key press, so this is made at the first one.
var audio: AudioContext? = none

pub fn toggle() {
  @muting.set(not @is_muted)
  wake()
}

pub action wake() {
  overlap if running

  if @is_muted or not window.supports("AudioContext") { return }
  if @audio is none { @audio = AudioContext() }
  context = @audio else return

  // If the browser refuses, the page just stays quiet.
  if context.state != :running {
    await context.resume() catch _ {}
  }
}

// A larger blob sounds lower, and a faster one louder.
pub fn plop(radius: F64, speed: F64) {
  pitch = 1900.0 / radius
  chirp(pitch, pitch * 0.45, min(speed / 3500.0, 0.1), 0.07)
}

pub fn knock() {
  chirp(190.0, 70.0, 0.35, 0.14)
  chirp(720.0, 380.0, 0.08, 0.04)
}

fn chirp(from_hertz: F64, to_hertz: F64, loudness: F64, seconds: F64) {
  context = @audio else return
  if @is_muted or context.state != :running { return }
  now = context.current_time
  tone = OscillatorNode(context, type: :sine)
  tone.frequency.set_value_at_time(from_hertz, now)
  tone.frequency.exponential_ramp_to_value_at_time(to_hertz, now + seconds)
  volume = GainNode(context)
  volume.gain.set_value_at_time(0, now)
  volume.gain.linear_ramp_to_value_at_time(loudness, now + 0.004)
  volume.gain.exponential_ramp_to_value_at_time(0.0005, now + seconds)
  tone.connect(volume)
  volume.connect(context.destination)
  tone.start(now)
  tone.stop(now + seconds)
}
