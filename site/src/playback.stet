// Plays voices, and follows how far they've got so that the picture can keep time with the sound.

import ./contour { ticks_per_second }
import ./voice { Singer, Speaker, Voice }

pub var voices: List<Voice> = []
var elapsed_ticks = 0.0

// The voices can't show this, since a chorus of one is the same as a solo.
var began_as_chorus = false
pub live is_chorus_playing = @began_as_chorus and not @voices.is_empty()

pub action play(next: List<Voice>, is_chorus: Bool = false) {
  restart if running

  Speaker.play(next)
  last_tick = next.map(voice => voice.last_tick()).max() else 0
  @voices = next
  @began_as_chorus = is_chorus
  @elapsed_ticks = 0.0
  started = await Window.next_frame()
  while @elapsed_ticks < F64(last_tick) {
    now = await Window.next_frame()
    @elapsed_ticks = (now - started) * F64(ticks_per_second) / 1000.0
  }

  @voices = []
}

pub fn stop() {
  play.stop()
  Speaker.hush()
  @voices = []
}

// How many ticks into its contour a singer is, or none if it's silent.
pub fn position(singer: Singer) -> F64? {
  voice = try @voices.first_where(voice => voice.singer == singer)
  if F64(voice.delay) <= @elapsed_ticks < F64(voice.last_tick()) {
    sung = (@elapsed_ticks - F64(voice.delay)) / F64(voice.ticks_per_pitch())
    F64(voice.excerpt_from else 0) + sung
  } else {
    none
  }
}

pub fn is_singing(singer: Singer) -> Bool { position(singer) is not none }

// The first and last ticks of its line that a singer is singing now, if that's only an excerpt.
pub fn excerpt(singer: Singer) -> (Int, Int)? {
  if not is_singing(singer) { return none }
  voice = try @voices.first_where(voice => voice.singer == singer)
  from = try voice.excerpt_from
  (from, from + voice.pitches.size - 1)
}
