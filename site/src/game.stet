// The saved night, and the round that's being played with its latest wolf.

import storage
import widgets/toasts
import ./ear { Ear }
import ./night { Night, Wolf }
import ./playback
import ./voice { Voice }

live saved = storage.slot("night", Night(Ear()))
pub live tonight = @saved.value

// The wolf that the listener has heard and is answering.
pub var wolf: Wolf? = none

// Plays this round's call, after starting a round if there's none.
pub fn listen() {
  if @wolf is none {
    if @tonight.caller is none { summon() }
    @wolf = @tonight.caller
  }

  caller = @wolf else return toasts.show("No wolf answered. Try once more.")
  playback.play([Voice { singer: :caller, pitches: caller.call.contour() }])
}

fn summon() {
  seed = Random.below(1 << 40)
  @saved.change(it => it.summon(seed))
}
