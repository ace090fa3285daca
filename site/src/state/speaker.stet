// Synthesized tones. They're behind a port so that a test can hear what the page plays.
import browser
import ../rules/pitch { Pitch }

// A second voice is an octave lower and a little to one side, so that the ear can follow both.
pub table Voice | lowest_key: Int | pan: F64 {
  solo          | 60              | 0.0
  upper         | 60              | 0.4
  lower         | 48              | -0.4
}

pub data Tone { hertz: F64, pan: F64, seconds: F64, volume: F64 }

// Keys are numbered as in MIDI, where 69 is the A that's tuned to 440 Hz. The notes of a large
// chord are softer, or their sum would be more than a loudspeaker can give.
pub fn Voice.tone(self, pitch: Pitch, seconds: F64, together: Size = 1) -> Tone {
  hertz = 440.0 * F64(2).pow(F64(@lowest_key + pitch - 69) / 12.0)
  Tone { hertz, pan: @pan, seconds, volume: min(0.28, 0.84 / F64(together)) }
}

pub port Speaker {
  sound(tone: Tone)
}

pub data WebAudio {}

pub WebAudio is Speaker {
  fn sound(self, tone: Tone) { synthesize(tone) }
}

// A browser allows sound only after a click or a key press, so this is made for the first note.
var audio: AudioContext? = none

fn synthesize(tone: Tone) {
  if @audio is none and window.supports("AudioContext") { @audio = AudioContext() }
  context = @audio else return
  if context.state != :running { wake(context) }

  // The volume rises and dies away smoothly, since a sudden edge is heard as a click.
  now = context.current_time
  volume = GainNode(context, gain: 0.0)
  volume.gain.set_value_at_time(0.0, now)
  volume.gain.linear_ramp_to_value_at_time(tone.volume, now + 0.012)
  volume.gain.exponential_ramp_to_value_at_time(0.001, now + tone.seconds)

  wave = OscillatorNode(context, frequency: tone.hertz, type: :triangle)
  side = StereoPannerNode(context, pan: tone.pan)
  wave.connect(volume)
  volume.connect(side)
  side.connect(context.destination)
  wave.start(now)
  wave.stop(now + tone.seconds)
}

// A phone suspends the sound when the page is put away. If it won't resume, the next note retries.
action wake(context: AudioContext) {
  skip if running

  await context.resume() catch _ {}
}
