// What the page asks to have sounded. Tests listen at this port.

import ./call { Kind }

// A member of the pack is known by its seat, which is its place in the order of joining.
pub type Singer = caller | listener | pen | member(seat: Int) | example(Kind)

// `delay` is how many ticks the singer waits before it starts.
pub data Voice { singer: Singer, pitches: List<Int>, delay: Int = 0 }

pub fn Voice.last_tick(self) -> Int { @delay + @pitches.size - 1 }

pub port Speaker {
  // Starts the voices together, in place of whatever was sounding.
  play(voices: [Voice])

  // Starts a quiet, steady note, or slides the one that's sounding to a new pitch.
  hum(pitch: Int)
  hush()
}
