import icons { Icon }
import ./verdict { Verdict }

// A tick, a cross for a miss, or a dash for a move that's neither.
pub view Mark(verdict: Verdict) {
  if verdict == :caught {
    <span class="tick"><Icon name={icons.check}/></span>
  } else if verdict.is_miss {
    <span class="cross"><Icon name={icons.x}/></span>
  } else {
    <span class="dash"><Icon name={icons.minus}/></span>
  }
}
