// The saved night, and the round that's being played with its latest wolf.

import storage
import widgets/toasts
import ./ear { Ear }
import ./night { Night, Wolf }
import ./pen
import ./playback
import ./review { Review, compare, shortest_drawing }
import ./voice { Voice }

live saved = storage.slot("night", Night(Ear()).saved())
pub live tonight = @saved.value.restored()

// `start` is the tick of the sky at which the drawing begins.
pub data Attempt { wolf: Wolf, drawing: List<Int>, start: Int, review: Review }

pub type Round = waiting | drawing(Wolf) | reviewing(Attempt)

pub var round = Round.waiting

// Whether a review shows the drawing stretched onto the call.
pub var is_aligned = true

// The call has to be drawn from memory, so it can't be traced while it sounds.
pub live can_draw = @round is :drawing(_) and not playback.is_singing(:caller)
pub live has_drawing = pen.drawing.size >= shortest_drawing

// Plays this round's call, after starting a round if there's none.
pub fn listen() {
  pen.lift()
  match @round {
    :waiting => {
      if @tonight.caller is none { summon() }
      start_round()
    }
    :drawing(wolf) => playback.play([voice_of(wolf)])
    :reviewing(attempt) => playback.play([voice_of(attempt.wolf)])
  }
}

pub fn hear_drawing() {
  pen.lift()
  if @has_drawing {
    playback.play([Voice { singer: :listener, pitches: pen.drawing }])
  }
}

pub fn howl_back() {
  :drawing(wolf) = copy @round else return
  if not @has_drawing { return }
  hear_drawing()
  review = compare(wolf.call, pen.drawing)
  @saved.change(it => it.change(night => night.answer(wolf, review)))
  @is_aligned = true
  @round = :reviewing(Attempt { wolf, drawing: pen.drawing, start: pen.ink.start(), review })
}

pub fn toggle_alignment() { @is_aligned = not @is_aligned }

pub fn call_next_wolf() {
  summon()
  start_round()
}

// Starts on a blank sky, with the wolf that's waiting.
pub fn start_round() {
  wolf = @tonight.caller else return toasts.show("No wolf answered. Try once more.")
  pen.start_afresh()
  @round = :drawing(wolf)
  playback.play([voice_of(wolf)])
}

fn voice_of(wolf: Wolf) -> Voice { Voice { singer: :caller, pitches: wolf.call.contour() } }

fn summon() {
  seed = Random.below(1 << 40)
  @saved.change(it => it.change(night => night.summon(seed)))
}
