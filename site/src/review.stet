// A review has three scores for a drawing, and says what became of each move. reviewer.stet makes
// it.

import ./call { Move }
import ./contour { farthest_pitch }
import ./verdict { Verdict }

// Half a second, which is also more than a tick for each move of the longest call.
pub const shortest_drawing = 13

// For a hold, `drawn_cents` is the farthest that the line strayed.
pub data Note { move: Move, verdict: Verdict, drawn_cents: Int, drawn_ticks: Int }

// Each score is out of 100. `cuts` divides the drawing into a piece for each note, which is empty
// for the one that's `left_out`. If the line `is_plain`, each piece is that move's own stretch.
pub data Review {
  shape: Int,
  range: Int,
  timing: Int,
  notes: List<Note>,
  cuts: List<Int>,
  left_out: Int? = none,
  is_plain: Bool = false,
}

pub table Skill | label: Str | pass_mark: Int {
  shape         | "Shape"    | 70
  range         | "Range"    | 50
  timing        | "Timing"   | 50
}

pub fn Review.score(self, skill: Skill) -> Int {
  match skill {
    :shape => @shape
    :range => @range
    :timing => @timing
  }
}

pub fn Review.is_good_copy(self) -> Bool {
  Skill.all.all(skill => @score(skill) >= skill.pass_mark)
}

// The most that one call may get for shape as a copy of another. It's under the pass mark.
pub const half_marks = 50

// The review of a line that would win, but is too like some other call to be allowed to.
pub fn Review.held_to_half_marks(take self) -> Review { Review { ..self, shape: half_marks } }

pub fn Review.ticks_all(self) -> Bool { @notes.all(note => note.verdict == :caught) }

pub fn Review.misses_nothing(self) -> Bool { @notes.all(note => not note.verdict.is_miss) }

pub spec fn Review.reverses_nothing(self) -> Bool {
  every note in @notes { note.verdict != :reversed }
}

// Whether one move has this verdict, and all of the others are ticked.
pub fn Review.marks_only(self, marked: Int, verdict: Verdict) -> Bool {
  every index, note in @notes {
    note.verdict == if index == marked { verdict } else { :caught }
  }
}

pub fn can_review(drawing: [Int]) -> Bool {
  drawing.size >= shortest_drawing
    and drawing.all(pitch => -farthest_pitch <= pitch <= farthest_pitch)
}
