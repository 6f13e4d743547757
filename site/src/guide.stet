// The five moves, each with an example to hear and the listener's latest tries and lessons.

import ./call { Call, Kind, Move }
import ./ear { Ear, features }
import ./figure { points_of, sky_height }
import ./mark { Mark }
import ./pen
import ./playback
import ./practise_button { PractiseButton }
import ./results { Results }
import ./trail { Trail }
import ./voice { Voice }
import ./wording { advice_for, summary_of }

pub view Guide(ear: Ear, results: Results) {
  <section>
    <hgroup>
      <h2>"What to listen for"</h2>
      <p>"Calls are made of these. Press one to hear it."</p>
    </hgroup>
    <ul>
      for kind in Kind.all {
        <li class.weak={ear.weakness() == kind}>
          <Example kind={kind}/>
          <Tries ear={ear} kind={kind}/>
          if features.has(kind) { <PractiseButton kind={kind}/> }
          <Lessons results={results} kind={kind}/>
        </li>
      }
    </ul>
    <p class="advice" class.weak={ear.weakness() is not none}>{advice_for(ear)}</p>
  </section>
}

view Example(kind: Kind) {
  live pitches = example_of(kind).contour()

  fn hear() {
    pen.lift()
    playback.play([Voice { singer: :example(kind), pitches: @pitches }])
  }

  <button class="ghost example" on.click={hear()}>
    <svg viewBox="0 0 260 {sky_height}" preserveAspectRatio="none" aria-hidden="true">
      <Trail singer={:example(kind)} points={points_of(@pitches)}/>
    </svg>
    {kind.label}
  </button>
}

fn example_of(kind: Kind) -> Call {
  start = u8(12 - 4 * kind.direction)
  semitones = 8 * kind.direction.abs()
  if not kind.is_break {
    return Call { start, moves: [Move { kind, semitones, ticks: 32 }] }
  }

  pause = Move { kind: :hold, semitones: 0, ticks: 16 }
  Call { start, moves: [pause, Move { kind, semitones, ticks: 1 }, pause] }
}

view Tries(ear: Ear, kind: Kind) {
  verdicts = ear.verdicts(kind)

  if verdicts.is_empty() { return }

  misses = verdicts.count(verdict => verdict.is_miss)

  <span
    class="tries"
    role="img"
    aria-label="{kind.label}: missed {misses} of the last {verdicts.size}"
  >
    for index, verdict in verdicts key index { <Mark verdict={verdict}/> }
  </span>
}

view Lessons(results: Results, kind: Kind) {
  latest = results.for_move(kind)

  if latest.is_empty() { return }

  <div class="results" role="list" aria-label="{kind.label}: latest lessons, oldest first">
    for index, found in latest key index { <span role="listitem">{summary_of(found)}</span> }
  </div>
}
