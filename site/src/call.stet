// A wolf's call is a few moves, one after another. This file turns them into the contour that's
// sung.
import json { Json }
import ./contour {
  cents_per_semitone, cut_in_order, farthest_pitch, sky_ticks, stays_within, ticks_per_second,
}

pub table Kind | label: Str   | direction: Int | is_break: Bool {
  rise         | "Rise"       | 1              | false
  fall         | "Fall"       | -1             | false
  break_up     | "Break up"   | 1              | true
  break_down   | "Break down" | -1             | true
  hold         | "Hold"       | 0              | false
}

Kind is Json

// A change of this many cents in one tick is heard as a break, and anything less as a slide.
const smallest_break = 300

pub data Move is Json { kind: Kind, semitones: Int, ticks: Int }
  where is_singable(kind, semitones, ticks)

pub fn is_singable(kind: Kind, semitones: Int, ticks: Int) -> Bool {
  match kind {
    :rise | :fall => 3 <= semitones <= 12 and 10 <= ticks <= 70
    :break_up | :break_down => 3 <= semitones <= 12 and ticks == 1
    :hold => semitones == 0 and 10 <= ticks <= 70
  }
}

pub const most_moves = 8

// `start` is in semitones above the bottom of the sky.
pub data Call is Json { start: u8, moves: List<Move> }
  where moves.size <= most_moves
    and are_separate(moves)
    and ticks_per_second <= moves.sum(move => move.ticks) <= sky_ticks

// Two rises in a row would be heard as one, so neighbors have to differ.
pub fn are_separate(moves: [Move]) -> Bool {
  every i in 1..moves.size { moves[i - 1].kind != moves[i].kind }
}

// The moves that a listener would find in a contour, knowing nothing of how it was made.
pub spec fn kinds_heard(pitches: [Int]) -> [Kind] {
  if pitches.size < 2 { return [] }
  last = pitches.size - 1
  earlier = kinds_heard(pitches[..last])
  kind = kind_of_step(pitches[last] - pitches[last - 1])
  if earlier.last() == kind and not kind.is_break { earlier } else { earlier + [kind] }
}

spec fn kind_of_step(cents: Int) -> Kind {
  if cents >= smallest_break { return :break_up }
  if cents <= -smallest_break { return :break_down }
  if cents > 0 { :rise } else if cents < 0 { :fall } else { :hold }
}

pub fn Call.contour(self) -> List<Int> {
  // What's sung has every move of the call, in order, and no others.
  claim kinds_heard(result) == @moves.map(move => move.kind)
  claim result.size == @ticks_before(@moves.size) + 1 and stays_within(result, farthest_pitch / 2)
  claim never panics

  // Each move starts and ends where the sizes and times that a review quotes would put it.
  claim every index in 0..=@moves.size { result[@ticks_before(index)] == @pitch_before(index) }

  var pitches: List<Int> = [Int(@start) * cents_per_semitone]
  for index, move in @moves {
    invariant pitches.size == @ticks_before(index) + 1
    invariant every sung in 0..=index {
      0 <= @ticks_before(sung) < pitches.size
        and pitches[@ticks_before(sung)] == @pitch_before(sung)
    }

    invariant stays_within(pitches, 30_000 + 100_000 * index)

    move.sing(edit pitches)
  }

  pitches
}

// The tick at which each move starts, and then the one at which the last ends.
pub fn Call.joints(self) -> List<Int> {
  claim cut_in_order(result, @moves.size, @ticks_before(@moves.size))
  claim never panics

  List.filled_by(@moves.size + 1, count => @moves[..count].sum(move => move.ticks))
}

pub spec fn Call.ticks_before(self, index: Int) -> Int {
  require 0 <= index <= @moves.size

  @moves[..index].sum(move => move.ticks)
}

spec fn Call.pitch_before(self, index: Int) -> Int {
  require 0 <= index <= @moves.size

  100 * (Int(@start) + @moves[..index].sum(move => move.kind.direction * move.semitones))
}

fn Move.sing(self, edit pitches: List<Int>) {
  proved require pitches.size > 0 and kinds_heard(pitches).last() != @kind
  claim pitches.size == old pitches.size + @ticks
  claim kinds_heard(pitches) == kinds_heard(old pitches) + [@kind]
  claim pitches[..old pitches.size] == old pitches
  claim pitches[pitches.size - 1]
    == pitches[old pitches.size - 1] + 100 * @kind.direction * @semitones
  claim every pitch in pitches[old pitches.size..] {
    (pitch - (old pitches)[old pitches.size - 1]).abs() <= 1200 * @ticks
  }

  for tick in 0..@ticks {
    invariant pitches[..old pitches.size] == old pitches
    invariant pitches[pitches.size - 1]
      == pitches[old pitches.size - 1] + @kind.direction * @cents_after(tick)
    invariant every pitch in pitches[old pitches.size - 1..] {
      (pitch - (old pitches)[old pitches.size - 1]).abs() <= 1200 * tick
    }

    invariant if tick > 0 { kinds_heard(pitches) == kinds_heard(old pitches) + [@kind] }

    pitches.push(pitches[pitches.size - 1] + @step(tick))
  }
}

spec fn Move.cents_after(self, tick: Int) -> Int {
  require 0 <= tick <= @ticks

  if @kind is :rise | :fall {
    swooped(100 * @semitones, tick, @ticks)
  } else {
    100 * @semitones * tick
  }
}

// How many cents the pitch changes by during one tick of the move.
fn Move.step(self, tick: Int) -> Int {
  require 0 <= tick < @ticks
  claim kind_of_step(result) == @kind and result.abs() <= 1200
  claim result == @kind.direction * (@cents_after(tick + 1) - @cents_after(tick))

  cents = @semitones * cents_per_semitone
  if @kind is not :rise | :fall { return @kind.direction * cents }
  proof swoops_slide(cents, tick, @ticks)
  @kind.direction * (swooped(cents, tick + 1, @ticks) - swooped(cents, tick, @ticks))
}

// How far a swoop has got. It eases in and out, but a third of its pace is steady, so that it never
// stalls into a hold.
fn swooped(cents: Int, tick: Int, ticks: Int) -> Int {
  proved require 300 <= cents <= 1200 and 10 <= ticks <= 70 and 0 <= tick <= ticks
  claim if tick == 0 { result == 0 }
  claim if tick == ticks { result == cents }
  claim never panics

  pace = cents / (3 * ticks)
  pace * tick + (cents - pace * ticks) * eased(tick, ticks) / (ticks * ticks * ticks)
}

// An S-shaped curve from 0 to the cube of `ticks`.
fn eased(tick: Int, ticks: Int) -> Int { tick * tick * (3 * ticks - 2 * tick) }

proof fn swoops_slide(cents: Int, tick: Int, ticks: Int) {
  require 300 <= cents <= 1200 and 10 <= ticks <= 70 and 0 <= tick < ticks
  claim 0 < swooped(cents, tick + 1, ticks) - swooped(cents, tick, ticks) < smallest_break

  pace = cents / (3 * ticks)
  rest = cents - pace * ticks
  (before, after, cube) = (eased(tick, ticks), eased(tick + 1, ticks), ticks * ticks * ticks)
  prove 1 <= pace <= 40 and 0 <= rest <= 1200
  prove 0 <= before and 0 <= after - before <= 2 * ticks * ticks
  prove 0 <= rest * after - rest * before <= 240 * cube
  prove 0 <= rest * after / cube - rest * before / cube <= 241
}
