// A synthesized wolf's throat: a nearly pure tone with a slight waver, sung through an "oo".

import browser
import ./contour { sky_cents, ticks_per_second }

// The bottom of the sky is the A below middle C.
const lowest_frequency = 220.0

const harmonics: List<F64> = [0.0, 1.0, 0.42, 0.16, 0.07, 0.03, 0.015]

// It's far too small to be taken for a rise or a fall.
const waver_cents = 9.0

// A break by itself is over before the breath has built up, so its last pitch is held for this many
// seconds.
const shortest_breath = 0.2

pub type Throat {
  tone: OscillatorNode,
  waver: OscillatorNode,
  mouth: BiquadFilterNode,
  breath: GainNode,
}

// A new throat is running, but silent.
pub fn Throat.new(output: AudioNode) -> Throat {
  context = output.context
  tone = OscillatorNode(
    context,
    frequency: lowest_frequency,
    periodic_wave: PeriodicWave(context, imag: harmonics),
  )
  waver = OscillatorNode(context, frequency: 5.2)
  mouth = BiquadFilterNode(context, type: :lowpass, frequency: 900, q: 2)
  breath = GainNode(context, gain: 0)
  waver.connect(GainNode(context, gain: waver_cents)).connect(tone.detune)
  tone.connect(mouth).connect(breath).connect(output)
  tone.start()
  waver.start()
  Throat { tone, waver, mouth, breath }
}

pub fn Throat.howl(self, pitches: [Int], start: F64, length: F64, loudness: F64) {
  @tone.detune.set_value_curve_at_time(pitches.map(audible), start, length)

  // The mouth opens into the howl and closes at its end, which makes the "aw-oo".
  @mouth.frequency.set_value_curve_at_time([800, 2200, 1900, 1600, 1400, 1200, 800], start, length)
  @breath.gain.set_target_at_time(loudness, start, 0.05)
  @breath.gain.set_target_at_time(0, start + max(length - 0.05, shortest_breath), 0.06)
  @stop(start + max(length, shortest_breath) + 0.5)
}

pub fn Throat.hum(self, pitch: Int, loudness: F64) {
  now = @tone.context.current_time
  @tone.detune.set_target_at_time(audible(pitch), now, 0.01)
  @breath.gain.set_target_at_time(loudness, now, 0.06)
}

pub fn Throat.hush(self) {
  now = @tone.context.current_time
  @breath.gain.cancel_scheduled_values(now)
  @breath.gain.set_target_at_time(0, now, 0.03)
  @stop(now + 0.25)
}

fn Throat.stop(self, time: F64) {
  @tone.stop(time)
  @waver.stop(time)
}

pub fn seconds(ticks: Int) -> F64 { F64(ticks) / F64(ticks_per_second) }

// A drawing can run far off the sky, but more than an octave beyond it would be a rumble or a
// shriek.
fn audible(pitch: Int) -> F64 { F64(pitch.clamp(-1200, sky_cents + 1200)) }
