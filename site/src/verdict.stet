// What became of one move of a call in the listener's drawing.

import json { Json }
import ./call { Kind }

// `credit` is the most that a drawing with this in it can score for shape.
pub table Verdict | credit: Int | is_miss: Bool {
  caught          | 100         | false
  smoothed        | 85          | false
  jumped          | 85          | false
  drifted         | 85          | false
  skipped         | 85          | false
  flattened       | 65          | true
  reversed        | 50          | true
}

Verdict is Json

// A move as it was sung or drawn. Its change is in thousandths of that line's height, and its time
// is in thousandths of that line's length.
pub data Extent { change: Int, time: Int }

const longest_break = 90
const briefest_slide = 30
const widest_drift = 200

pub fn judge(kind: Kind, sung: Extent, drawn: Extent) -> Verdict {
  if kind == :hold {
    if drawn.change.abs() > widest_drift { return :drifted }
    return if drawn.time < sung.time / 4 { :skipped } else { :caught }
  }

  wanted = sung.change * kind.direction
  made = drawn.change * kind.direction
  if made < -wanted / 4 { return :reversed }
  if made <= wanted / 3 { return :flattened }
  if kind.is_break and drawn.time > longest_break { return :smoothed }
  if not kind.is_break and drawn.time < min(briefest_slide, sung.time / 2) { return :jumped }
  :caught
}
