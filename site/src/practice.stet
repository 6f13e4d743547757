// The lesson that's under way. Nothing here can reach the night.

import ./call { Kind }
import ./lesson { Lesson }
import ./sketch { Sketch }

pub var lesson: Lesson? = none
pub live is_on = @lesson is not none

pub fn start(kind: Kind) { @lesson = Lesson(kind, Random.below(1 << 40)) }

// Returns false if there's no pup waiting, or the line is too short.
pub fn answer(ink: Sketch) -> Bool {
  if edit @lesson is some(current) { current.answer(ink) } else { false }
}

pub fn call_next_pup() {
  seed = Random.below(1 << 40)
  if edit @lesson is some(current) { current.call_next_pup(seed) }
}

pub fn end() { @lesson = none }
