// The latest lessons' results. They're saved apart from the night, so neither can overwrite the
// other.

import json { Json }
import ./call { Kind }
import ./lesson { Result }

const results_remembered = 3

pub type Results { latest: Map<Kind, List<Result>> }
pub Results is Json

pub fn Results.new() -> Results { Results { latest: Map() } }

// The oldest is first.
pub fn Results.for_move(self, kind: Kind) -> List<Result> { @latest.get(kind) else [] }

pub fn Results.add(edit self, kind: Kind, newest: Result) {
  spec earlier = old @for_move(kind)
  claim @for_move(kind) == earlier[max(earlier.size - 2, 0)..] + [newest]
  claim every other: Kind { other == kind or @for_move(other) == old @for_move(other) }

  all = @for_move(kind) + [newest]
  @latest[kind] = all[max(all.size - results_remembered, 0)..]
}
