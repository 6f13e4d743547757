// The lesson that's under way, and the results of those before it. Nothing here can reach the
// night.

import storage
import ./call { Kind }
import ./lesson { Lesson }
import ./results { Results }
import ./sketch { Sketch }

live saved = storage.slot("results", Results())
pub live results = @saved.value

pub var lesson: Lesson? = none
pub live is_on = @lesson is not none

pub fn start(kind: Kind) { @lesson = Lesson(kind, Random.below(1 << 40)) }

// Returns false if there's no pup waiting, or the line is too short.
pub fn answer(ink: Sketch) -> Bool {
  var answered = @lesson else return false
  if not answered.answer(ink) { return false }
  if answered.result() is some(found) { @saved.change(it => it.add(answered.kind, found)) }
  @lesson = answered
  true
}

pub fn call_next_pup() {
  seed = Random.below(1 << 40)
  if edit @lesson is some(current) { current.call_next_pup(seed) }
}

pub fn end() { @lesson = none }
