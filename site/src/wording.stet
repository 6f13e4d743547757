// What the page says about the listener's drawings.

import ./call { Kind, Move }
import ./contour { cents_per_semitone, ticks_per_second }
import ./ear { Ear }
import ./lesson { Result, pups_in_lesson }
import ./review { Note, Review, Skill }

pub fn outcome(name: Str, review: Review) -> Text {
  match Skill.all.first_where(skill => review.score(skill) < skill.pass_mark) {
    none => "{name} knows that song, and joins your pack."
    some(:shape) => "{name} tilts an ear. That wasn’t quite the shape."
    some(:range) => "The shape is there, but the range isn’t {name}’s."
    some(:timing) => "The shape is there, but the timing isn’t {name}’s."
  }
}

pub fn pup_outcome(review: Review) -> Text {
  middle = review.notes[1]
  ending = if middle.verdict == :caught { ", and you caught it." } else { ". Press it to compare." }
  "The middle move was a {middle.move.kind.label.lower_ascii()}{ending}"
}

pub fn summary_of(result: Result) -> Text {
  tally = "{result.ticked} of {pups_in_lesson}"
  if result.smallest is some(semitones) { "{tally}, smallest {semitones}" } else { tally }
}

pub fn size_of(move: Move) -> Text {
  if move.kind == :hold { return in_seconds(move.ticks) }
  if move.kind.is_break { return "{move.semitones} semitones" }
  "{move.semitones} semitones in {in_seconds(move.ticks)}"
}

pub fn remark_on(note: Note) -> Text {
  distance = whole_semitones(note.drawn_cents).with_noun("semitone", "semitones")
  way = if note.drawn_cents > 0 { "up" } else { "down" }
  time = in_seconds(note.drawn_ticks)
  match note.verdict {
    :caught if note.move.kind == :hold => "You held for {time}"
    :caught if note.move.kind.is_break => "You drew {distance}"
    :caught => "You drew {distance} in {time}"
    :smoothed => "Smoothed: you slid for {time}"
    :jumped => "Jumped: you drew a break"
    :drifted => "Drifted: you went {way} {distance}"
    :skipped => "Skipped: you barely paused"
    :flattened => "Flattened: you drew little or none of it"
    :reversed => "Reversed: you went {way} {distance}"
  }
}

pub fn advice_for(ear: Ear) -> Text {
  kind = ear.weakness()
    else return "If you tend to flatten or reverse a move, new wolves will sing more of it."
  verdicts = ear.verdicts(kind)
  habit = habit_of(verdicts.has(:flattened), verdicts.has(:reversed))
  "Lately you’ve {habit} {plural_of(kind)}, so each new wolf sings at least two."
}

table habit_of(flattens: Bool, reverses: Bool) -> Str {
  true  | true  => "flattened and reversed"
  true  | false => "flattened"
  false | _     => "reversed"
}

pub table plural_of(kind: Kind) -> Str {
  :rise       => "rises"
  :fall       => "falls"
  :break_up   => "upward breaks"
  :break_down => "downward breaks"
  :hold       => "holds"
}

fn in_seconds(ticks: Int) -> Text { "{(F64(ticks) / F64(ticks_per_second)).to_fixed(1)} s" }

fn whole_semitones(cents: Int) -> Int {
  (cents.abs() + cents_per_semitone / 2) / cents_per_semitone
}
