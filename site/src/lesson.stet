// A lesson is six pups, who each sing the move that's being practised or its opposite. It knows
// nothing of the night.

import json { Json }
import random
import ./attempt { Attempt }
import ./call { Call, Kind }
import ./night { Wolf }
import ./pup { have_other_ends, have_other_moves, is_pup_call, pup_call }
import ./review { shortest_drawing }
import ./sketch { Sketch }

pub const pups_in_lesson = 6

// The middle move's size in semitones, and how much that changes from one pup to the next.
const largest = 9
const smallest = 3
const stride = 2

// How many middle moves were ticked in a whole lesson, and the semitones in the smallest of them.
pub data Result is Json { ticked: Int, smallest: Int? }

// `order` has every pup's middle move, and `calls` has the pups that have sung so far.
pub type Lesson {
  pub readonly kind: Kind,
  order: List<Kind>,
  calls: List<Call>,
  answers: List<Attempt>,
}
  claim @kind != :hold and @order.size == 6 and 1 <= @calls.size <= 6
  claim @order.count(middle => middle == @kind) == 4
  claim @order.count(middle => middle == opposite_of(@kind)) == 2
  claim every middle in @order { middle != :hold }
  claim every index, call in @calls { is_pup_call(call) and call.moves[1].kind == @order[index] }

  // No two pups sing the same call, and each has other outer moves than the last.
  claim every later in 1..@calls.size {
    have_other_ends(@calls[later], @calls[later - 1])
      and every earlier in 0..later { have_other_moves(@calls[later], @calls[earlier]) }
  }

  // Each pup has one answer, except that the latest may be waiting for its own.
  claim @calls.size - 1 <= @answers.size <= @calls.size
  claim every index, answer in @answers { answer.wolf.call == @calls[index] }

  // The middle move starts at 9 semitones. It's 2 smaller after a tick, and otherwise 2 larger.
  claim middle_size(@calls[0]) == 9 and every call in @calls { 3 <= middle_size(call) <= 9 }
  claim every index in 1..@calls.size {
    middle_size(@calls[index])
      == if @answers[index - 1].review.notes[1].verdict == :caught {
        max(middle_size(@calls[index - 1]) - 2, 3)
      } else {
        min(middle_size(@calls[index - 1]) + 2, 9)
      }
  }

table opposite_of(kind: Kind) -> Kind {
  :rise       => :fall
  :fall       => :rise
  :break_up   => :break_down
  :break_down => :break_up
  :hold       => :hold
}

claim every kind: Kind {
  opposite_of(kind).direction == -kind.direction and opposite_of(kind).is_break == kind.is_break
}

fn middle_size(call: Call) -> Int { call.moves[1].semitones }

fn is_ticked(answer: Attempt) -> Bool { answer.review.notes[1].verdict == :caught }

pub fn Lesson.new(kind: Kind, seed: Int) -> Lesson {
  require kind != :hold
  claim result.kind == kind and result.answers.is_empty()

  var rng = random.new(seed)
  var order: List<Kind> = [kind, kind, kind, kind, opposite_of(kind), opposite_of(kind)]
  rng.shuffle(edit order)
  calls: List<Call> = [pup_call(edit rng, order[0], largest, [])]
  Lesson { kind, order, calls, answers: [] }
}

// The latest pup's number, from 1.
pub fn Lesson.number(self) -> Int { @calls.size }

pub fn Lesson.pup(self) -> Wolf {
  Wolf { name: "Pup {@number()}", call: @calls[@calls.size - 1] }
}

// The answer to the latest pup, once it has had one.
pub fn Lesson.attempt(self) -> Attempt? { @answers.get(@calls.size - 1) }

// Returns false if the pup has had its try, or the line is too short to be one.
pub fn Lesson.answer(edit self, ink: Sketch) -> Bool {
  claim result == (old @answers.size < @calls.size and ink.contour().size >= shortest_drawing)
  claim @calls == old @calls
  claim if result {
    @answers[..@calls.size - 1] == old @answers and identical(@answers[@calls.size - 1].ink, ink)
  } else {
    @answers == old @answers
  }

  if @answers.size == @calls.size { return false }

  // A pup can't be won, so it doesn't matter whose call it's like.
  @answers.push(Attempt.of(@pup(), ink, []) else return false)
  true
}

// Does nothing if the latest pup is still waiting, or was the last.
pub fn Lesson.call_next_pup(edit self, seed: Int) {
  spec is_due = old @answers.size == old @calls.size and old @calls.size < 6
  claim @calls.size == old @calls.size + if is_due { 1 } else { 0 }
  claim @calls[..old @calls.size] == old @calls and @answers == old @answers

  answer = @attempt() else return
  if @calls.size == pups_in_lesson { return }
  size = middle_size(answer.wolf.call) + if is_ticked(answer) { -stride } else { stride }
  var rng = random.new(seed)
  call = pup_call(edit rng, @order[@calls.size], size.clamp(smallest, largest), @calls)
  @calls.push(call)
}

// An unfinished lesson has none.
pub fn Lesson.result(self) -> Result? {
  claim (result is none) == (@answers.size < 6)
  claim if result is some(found) {
    found.ticked == @answers.count(answer => answer.review.notes[1].verdict == :caught)
  }

  claim if result is some(found) {
    match found.smallest {
      none => found.ticked == 0
      some(size) => (any answer in @answers {
        is_ticked(answer) and middle_size(answer.wolf.call) == size
      })
        and every answer in @answers {
          not is_ticked(answer) or size <= middle_size(answer.wolf.call)
        }
    }
  }

  if @answers.size < pups_in_lesson { return none }
  sizes = @answers.filter(is_ticked).map(answer => middle_size(answer.wolf.call))
  Result { ticked: sizes.size, smallest: sizes.min() }
}
