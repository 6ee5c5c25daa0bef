// The browser's audio. It's behind a port, so that a test can listen.
import browser

// A tone that slides from one pitch to another as it dies away.
pub data Chirp { from_hertz: F64, to_hertz: F64, loudness: F64, seconds: F64 }

// A speaker is silent until it has been woken.
pub port Speaker {
  wake()
  play(chirp: Chirp)
}

pub data WebAudio {}

pub WebAudio is Speaker {
  fn wake(self) { start() }
  fn play(self, chirp: Chirp) { sound_out(chirp) }
}

var audio: AudioContext? = none

action start() {
  overlap if running

  if not window.supports("AudioContext") { return }
  if @audio is none { @audio = AudioContext() }
  context = @audio else return

  // If the browser refuses, the page just stays quiet.
  if context.state != :running {
    await context.resume() catch _ {}
  }
}

fn sound_out(chirp: Chirp) {
  Chirp { from_hertz, to_hertz, loudness, seconds } = chirp
  context = @audio else return
  if context.state != :running { return }
  now = context.current_time
  tone = OscillatorNode(context, type: :sine)
  tone.frequency.set_value_at_time(from_hertz, now)
  tone.frequency.exponential_ramp_to_value_at_time(to_hertz, now + seconds)
  volume = GainNode(context)
  volume.gain.set_value_at_time(0, now)
  volume.gain.linear_ramp_to_value_at_time(loudness, now + 0.004)
  volume.gain.exponential_ramp_to_value_at_time(0.0005, now + seconds)
  tone.connect(volume)
  volume.connect(context.destination)
  tone.start(now)
  tone.stop(now + seconds)
}
