// Remembers which kinds of move the listener has lately flattened or reversed.

import json { Json }
import ./call { Kind }
import ./review { Note }
import ./verdict { Verdict }

// Only the latest tries at each kind count, so a habit that's been mended is soon forgotten.
pub const tries_remembered = 6

// A hold can't be flattened or reversed.
pub const features: List<Kind> = [:rise, :fall, :break_up, :break_down]

data Try is Json { kind: Kind, verdict: Verdict }

pub type Ear { tries: List<Try> }
pub Ear is Json

pub fn Ear.new() -> Ear { Ear { tries: [] } }

pub fn Ear.learn(edit self, notes: [Note]) {
  for note in notes {
    kind = note.move.kind
    if not features.has(kind) { continue }
    if @verdicts(kind).size >= tries_remembered
        and @tries.find_where(past => past.kind == kind) is some(oldest) {
      _ = @tries.remove(oldest)
    }

    @tries.push(Try { kind, verdict: note.verdict })
  }
}

// The latest verdicts on a kind of move, oldest first.
pub fn Ear.verdicts(self, kind: Kind) -> List<Verdict> {
  @tries.filter(past => past.kind == kind).map(past => past.verdict)
}

pub fn Ear.percent_missed(self, kind: Kind) -> Int {
  claim 0 <= result <= 100
  claim result == if @tries_at(kind) == 0 { 0 } else { 100 * @misses_of(kind) / @tries_at(kind) }

  verdicts = @verdicts(kind)
  if verdicts.is_empty() { return 0 }
  100 * verdicts.count(verdict => verdict.is_miss) / verdicts.size
}

spec fn Ear.tries_at(self, kind: Kind) -> Int { @tries.count(past => past.kind == kind) }

spec fn Ear.misses_of(self, kind: Kind) -> Int {
  @tries.count(past => past.kind == kind and past.verdict is :flattened | :reversed)
}

// The feature that's missed most, if that's at least a third of the time.
pub fn Ear.weakness(self) -> Kind? {
  claim match result {
    some(worst) => worst != :hold and @percent_missed(worst) >= 33 and every kind: Kind {
      kind == :hold or @percent_missed(kind) <= @percent_missed(worst)
    }
    none => every kind: Kind { kind == :hold or @percent_missed(kind) < 33 }
  }

  // Nobody is drilled on a move that they haven't missed.
  claim if result is some(worst) { @misses_of(worst) > 0 }

  worst = try features.max_by(kind => @percent_missed(kind))
  if @percent_missed(worst) >= 100 / 3 { worst } else { none }
}
