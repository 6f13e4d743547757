// Sounds voices through Web Audio, each from its own place in an echoing valley.

import browser
import random
import ./throat { Throat, seconds }
import ./voice { Singer, Speaker, Voice }

const echo_seconds = 2.6

data Air { context: AudioContext, direct: AudioNode, echo: AudioNode }

// A browser allows sound only after a click or a key press, so this is made for the first howl.
var air: Air? = none
var howling: List<Throat> = []
var humming: Throat? = none

pub data Synth {}

pub Synth is Speaker {
  fn play(self, voices: [Voice]) { play_voices(voices) }
  fn hum(self, pitch: Int) { hum_at(pitch) }
  fn hush(self) { hush_all() }
}

fn play_voices(voices: [Voice]) {
  hush_all()
  valley = open_air() else return
  start = valley.context.current_time + 0.05

  // Only the pack sings together. Other voices take turns, and needn't share the air.
  loudness = 0.34 / F64(max(voices.count(voice => voice.singer is :member(_)), 1)).sqrt()
  for voice in voices {
    throat = Throat(place(voice.singer, valley))
    throat.howl(voice.pitches, start + seconds(voice.delay), seconds(voice.ticks()), loudness)
    @howling.push(throat)
  }
}

fn hum_at(pitch: Int) {
  valley = open_air() else return
  if @humming is none { @humming = Throat(place(:listener, valley)) }
  if @humming is some(throat) { throat.hum(pitch, 0.12) }
}

fn hush_all() {
  for throat in @howling { throat.hush() }
  if @humming is some(throat) { throat.hush() }
  @howling.clear()
  @humming = none
}

// Gives the node to sing into, for a singer's direction and distance.
fn place(singer: Singer, valley: Air) -> AudioNode {
  (pan, distance) = match singer {
    :caller => (0.3, 0.55)
    :listener | :pen | :example(_) => (-0.1, 0.3)
    :member(seat) => (0.6 - 0.19 * F64(seat), 0.6)
  }

  direction = StereoPannerNode(valley.context, pan: pan)
  direction.connect(valley.direct)
  direction.connect(GainNode(valley.context, gain: distance)).connect(valley.echo)
  direction
}

fn open_air() -> Air? {
  if @air is none and window.supports("AudioContext") {
    context = AudioContext()
    limiter = DynamicsCompressorNode(context, threshold: -10, knee: 6)
    echo = ConvolverNode(context, buffer: fading_noise(context.sample_rate))
    echo.connect(limiter).connect(context.destination)
    @air = Air { context, direct: limiter, echo }
  }

  if @air is some(valley) and valley.context.state != :running { wake(valley.context) }
  @air
}

// A phone suspends sound when it's locked or takes a call.
action wake(context: AudioContext) {
  restart if running

  await context.resume()
}

// A valley's answer to a clap is close to noise that dies away.
fn fading_noise(sample_rate: F64) -> AudioBuffer {
  length = (echo_seconds * sample_rate).to_int_clamped()
  buffer = AudioBuffer(length: length, number_of_channels: 2, sample_rate: sample_rate)
  var rng = random.new(1)
  for channel in 0..2 {
    samples =
      List.filled_by(length, at => F32((rng.float() - 0.5) * (1.0 - F64(at) / F64(length)).powi(4)))
    buffer.copy_to_channel(samples, channel)
  }

  buffer
}
