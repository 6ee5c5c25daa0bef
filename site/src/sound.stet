// The plop of a landing blob, and the knock of a tap.
import storage
import ./speaker { Chirp, Speaker }

live muting = storage.slot("is_muted", false)
pub live is_muted = @muting.value

pub fn toggle() {
  @muting.set(not @is_muted)
  wake()
}

// A browser allows sound only after a click or a key press, so each of those calls this.
pub fn wake() {
  if not @is_muted { Speaker.wake() }
}

// A larger blob sounds lower, and a faster one louder.
pub fn plop(radius: F64, speed: F64) {
  pitch = 1900.0 / radius
  chirp(pitch, pitch * 0.45, min(speed / 3500.0, 0.1), 0.07)
}

pub fn knock() {
  chirp(190.0, 70.0, 0.35, 0.14)
  chirp(720.0, 380.0, 0.08, 0.04)
}

fn chirp(from_hertz: F64, to_hertz: F64, loudness: F64, seconds: F64) {
  if not @is_muted {
    Speaker.play(Chirp { from_hertz, to_hertz, loudness, seconds })
  }
}
