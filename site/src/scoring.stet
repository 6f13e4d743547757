// Gives a line that has been cut into pieces its verdicts and its three scores. Tuning the score
// for shape can lose somebody a saved wolf, since loading tells wolves apart by it (likeness.stet).

import ./alignment { Miss, left_out_by }
import ./breaks { is_in_long_slide, leaps_between, paces_of_neighbors }
import ./call { Call }
import ./contour { are_cuts, farthest_pitch, span, stays_within, value_along, whole }
import ./fit { Fit, fits }
import ./piece { CutLine, piece_of }
import ./review { Note, Review, Skill }
import ./verdict { Standard, Verdict, judge }

// `lifts` has the ticks of the line that the pen was lifted to reach.
pub fn score_fit(call: Call, line: [Int], fit: Fit, lifts: [Int], standard: Standard) -> Review {
  proved require fits(call, line, fit)
  claim every skill: Skill { 0 <= result.score(skill) <= 100 }
  claim result.notes.size == call.moves.size and result.cuts == fit.cuts()
  claim result.left_out == left_out_by(fit.miss()) and result.is_plain == (fit is :plain(_))
  claim every index, note in result.notes {
    note.verdict == verdict_on(call, line, fit, lifts, standard, index)
  }

  claim every index, move in call.moves {
    if standard == :strict and move.kind.is_break and result.notes[index].verdict == :caught {
      is_leap_or_flick(line, fit.cuts(), index, lifts, move.kind.direction)
    }
  }

  claim never panics

  pitches = call.contour()
  sung = CutLine(pitches, call.joints())
  drawn = CutLine(line, fit.cuts())
  semitone = cents_per_sung_semitone(call, changes_between(line, fit.cuts()), fit.miss())
  notes = List.filled_by(call.moves.size, index => {
    (move, piece) = (call.moves[index], piece_of(line, lifts, sung, drawn, index))
    verdict = judge(move, piece, semitone, standard)

    // Proving this of each move in turn is much quicker.
    prove if standard == :strict and move.kind.is_break and verdict == :caught {
      is_leap_or_flick(line, fit.cuts(), index, lifts, move.kind.direction)
    }

    Note {
      move,
      verdict,
      drawn_cents: if move.kind == :hold { piece.farthest } else { piece.cents },
      drawn_ticks: piece.ticks,
    }
  })

  Review {
    shape: closeness(sung, drawn) * least_credit(notes) / 100,
    range: percent_alike(span(pitches), span(line)),
    timing: timing_score(sung, drawn),
    notes,
    cuts: drawn.cuts,
    left_out: left_out_by(fit.miss()),
    is_plain: fit is :plain(_),
  }
}

pub spec fn verdict_on(
  call: Call,
  line: [Int],
  fit: Fit,
  lifts: [Int],
  standard: Standard,
  index: Int,
) -> Verdict {
  require fits(call, line, fit) and 0 <= index < call.moves.size

  sung = CutLine(call.contour(), call.joints())
  drawn = CutLine(line, fit.cuts())
  semitone = cents_per_sung_semitone(call, changes_between(line, fit.cuts()), fit.miss())
  judge(call.moves[index], piece_of(line, lifts, sung, drawn, index), semitone, standard)
}

// What a break that's ticked has to be. It's written apart from `passes_for_break`, which it
// checks.
pub spec fn is_leap_or_flick(
  line: [Int],
  cuts: [Int],
  index: Int,
  lifts: [Int],
  direction: Int,
) -> Bool {
  require stays_within(line, 2 * farthest_pitch) and 0 <= index < cuts.size - 1
  require are_cuts(cuts, line.size - 1)

  (start, end) = (cuts[index], cuts[index + 1])
  (before, after) = paces_of_neighbors(line, cuts, index)
  slide = max(before * direction, after * direction)
  made = (line[end] - line[start]) * direction
  ticks = end - start
  is_leap = any cents in leaps_between(line, start, end, lifts) {
    cents * direction > max(slide, (made - cents * direction) / max(ticks - 1, 1)) + 2
  }

  is_flick = ticks <= 7 and made > 100 and made > 2 * slide * ticks
  is_leap or (is_flick and not is_in_long_slide(line, start, end))
}

fn changes_between(line: [Int], cuts: [Int]) -> List<Int> {
  proved require stays_within(line, 2 * farthest_pitch)
  proved require cuts.size > 0 and are_cuts(cuts, line.size - 1)
  claim result.size == cuts.size - 1 and stays_within(result, 4 * farthest_pitch)
  claim never panics

  List.filled_by(cuts.size - 1, index => line[cuts[index + 1]] - line[cuts[index]])
}

// The scale of a drawing. A move that's taken as level or left out says nothing about that.
fn cents_per_sung_semitone(call: Call, changes: [Int], miss: Miss?) -> Int {
  proved require changes.size == call.moves.size and stays_within(changes, 4 * farthest_pitch)
  claim 0 <= result <= 32 * farthest_pitch
  claim never panics

  var cents = 0, semitones = 0
  for index, move in call.moves {
    invariant 0 <= cents <= 4 * farthest_pitch * index and 0 <= semitones <= 12 * index

    if miss is some(missed) and missed.index == index and missed.slip != :reversed { continue }
    cents += changes[index].abs()
    semitones += move.semitones
  }

  cents / max(semitones, 1)
}

pub fn least_credit(notes: [Note]) -> Int {
  claim every note in notes { result <= note.verdict.credit }
  claim if notes.is_empty() {
    result == 100
  } else {
    any note in notes { result == note.verdict.credit }
  }

  notes.map(note => note.verdict.credit).min() else 100
}

// How near the aligned outlines are, out of 100. The offset between two lines of one shape is the
// same all along, so this measures how much the offset varies.
fn closeness(sung: CutLine, drawn: CutLine) -> Int {
  proved require sung.cuts.size == drawn.cuts.size
  claim 0 <= result <= 100
  claim never panics

  offsets = aligned_offsets(sung, drawn)
  prove offsets.size <= 1 << 48
  prove every count in 0..=offsets.size { offsets[..count].sum().abs() <= 2 * whole * count }
  usual = offsets.sum() / offsets.size
  prove usual.abs() <= 2 * whole
  prove every count in 0..=offsets.size {
    0 <= offsets[..count].sum(offset => (offset - usual).abs()) <= 4 * whole * count
  }

  mean_error = offsets.sum(offset => (offset - usual).abs()) / offsets.size

  // The mean alone would overlook a brief swoop that the call doesn't have.
  (100 - mean_error / 8 - span(offsets) / 40).clamp(0, 100)
}

// Each move has the same number of samples, so a break counts for as much as a long swoop.
const samples_per_move = 40

fn aligned_offsets(sung: CutLine, drawn: CutLine) -> List<Int> {
  proved require sung.cuts.size == drawn.cuts.size
  claim result.size > 0 and stays_within(result, 2 * whole)
  claim never panics

  var offsets = List<Int>()
  for index in 0..sung.piece_count() {
    for sample in 0..=samples_per_move {
      wanted = value_along(sung.piece(index), sample, samples_per_move)
      offsets.push(value_along(drawn.piece(index), sample, samples_per_move) - wanted)
    }
  }

  // What's left over at an end of the drawing is measured from that end of the call.
  for height in drawn.heights[..drawn.cuts[0]] { offsets.push(height - sung.heights[0]) }
  for height in drawn.heights[drawn.cuts[drawn.piece_count()] + 1..] {
    offsets.push(height - sung.heights[sung.ticks()])
  }

  offsets
}

// Timing is mostly how the time is shared among the moves, and partly the length of the whole.
fn timing_score(sung: CutLine, drawn: CutLine) -> Int {
  proved require sung.cuts.size == drawn.cuts.size
  claim 0 <= result <= 100
  claim never panics

  var misplaced = 0
  for index in 0..sung.piece_count() {
    invariant 0 <= misplaced <= whole * index

    misplaced += (sung.share_of_time(index) - drawn.share_of_time(index)).abs()
  }

  rhythm = max(100 - misplaced * 100 / whole, 0)
  rhythm * (100 + percent_alike(sung.ticks(), drawn.ticks())) / 200
}

fn percent_alike(a: Int, b: Int) -> Int {
  proved require 0 <= a <= 1 << 48 and 0 <= b <= 1 << 48
  claim 0 <= result <= 100
  claim never panics

  if a == b { 100 } else { 100 * min(a, b) / max(a, b) }
}
