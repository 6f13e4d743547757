// The review of a drawing: its three scores, and what became of each move.

import ./attempt { Attempt }
import ./game
import ./mark { Mark }
import ./practice
import ./practise_button { PractiseButton }
import ./review { Note, Skill }
import ./wording { remark_on, size_of, summary_of }

pub view Report(attempt: Attempt) {
  <section aria-label="Review">
    if practice.lesson?.result() is some(result) {
      <p class="result" role="status">
        <span>"Middle moves ticked: "</span>
        <strong>{summary_of(result)}</strong>
        if result.smallest is not none { " semitones" }
      </p>
    }
    <dl class="scores" class.unmarked={practice.is_on}>
      for skill in Skill.all {
        <Score
          skill={skill}
          score={attempt.review.score(skill)}
          has_pass_mark={not practice.is_on}
        />
      }
    </dl>
    <div class="hearing">
      <p>"Press a move to hear it, then yours."</p>
      <label>
        <input type="checkbox" role="switch" checked={game.is_slow} on.change={game.toggle_slow()}/>
        "Slow"
      </label>
    </div>
    <ol class="moves" aria-label="The moves in {attempt.wolf.name}’s call">
      for index, note in attempt.review.notes key index {
        <MoveRow index={index} note={note}/>
      }
    </ol>
    if attempt.review.cuts.first() != 0 {
      <p class="leftover">"You added something before the call’s first move."</p>
    }
    if attempt.review.cuts.last() != attempt.ink.contour().size - 1 {
      <p class="leftover">"You added something after the call’s last move."</p>
    }
  </section>
}

view Score(skill: Skill, score: Int, has_pass_mark: Bool) {
  <div class.short={has_pass_mark and score < skill.pass_mark}>
    <dt>{skill.label}</dt>
    <dd class="score">"{score}"</dd>
    <dd class="needed">
      <div class="bar">
        <div class="fill" style.width="{score}%"></div>
        if has_pass_mark { <div class="mark" style.left="{skill.pass_mark}%"></div> }
      </div>
      if has_pass_mark { "needs {skill.pass_mark}" }
    </dd>
  </div>
}

view MoveRow(index: Int, note: Note) {
  <li class.caught={note.verdict == :caught} class.missed={note.verdict.is_miss}>
    <button class="plain move" aria-keyshortcuts="{index + 1}" on.click={game.hear_move(index)}>
      <span class="ordinal" aria-hidden="true">"{index + 1}"</span>
      <span class="words">
        <span class="sung"><strong>{note.move.kind.label}</strong> " {size_of(note.move)}"</span>
        <span class="remark">{remark_on(note)}</span>
      </span>
      <Mark verdict={note.verdict}/>
    </button>
    if note.verdict != :caught and note.move.kind != :hold and not practice.is_on {
      <PractiseButton kind={note.move.kind}/>
    }
  </li>
}
