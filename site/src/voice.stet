// What the page asks to have sounded. Tests listen at this port.

import ./call { Kind }

// A member of the pack is known by its seat, which is its place in the order of joining.
pub type Singer = caller | listener | pen | member(seat: Int) | example(Kind)

// `delay` is how many ticks the singer waits before it starts. If it sings only part of its line,
// `excerpt_from` is the tick of the line at which that part starts.
pub data Voice {
  singer: Singer,
  pitches: List<Int>,
  delay: Int = 0,
  excerpt_from: Int? = none,
  is_slow: Bool = false,
}

pub fn Voice.ticks_per_pitch(self) -> Int {
  if @is_slow { 2 } else { 1 }
}

// How many ticks it sings for.
pub fn Voice.ticks(self) -> Int { (@pitches.size - 1) * @ticks_per_pitch() }

pub fn Voice.last_tick(self) -> Int { @delay + @ticks() }

pub port Speaker {
  // Starts the voices together, in place of whatever was sounding.
  play(voices: [Voice])

  // Starts a quiet, steady note, or slides the one that's sounding to a new pitch.
  hum(pitch: Int)
  hush()
}
