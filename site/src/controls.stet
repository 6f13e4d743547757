// The buttons under the sky.

import browser
import icons { Icon }
import ./game
import ./lesson { Lesson, pups_in_lesson }
import ./pen
import ./practice
import ./wording { plural_of }

pub view Controls() {
  <div class="controls">
    if game.is_over {
      <Onward on.press={game.start_new_night()}>"Start a new night"</Onward>
    }
    if game.round is not :waiting { <ListeningControls/> }
    if game.round is :drawing(_) { <DrawingControls/> }
    if game.round is :reviewing(_) { <AlignedSwitch/> }
    if practice.lesson is some(lesson) {
      <LessonControls lesson={lesson}/>
    } else if game.round is :reviewing(attempt) {
      <ReviewControls has_joined={attempt.review.is_good_copy()}/>
    }
  </div>
}

view ListeningControls() {
  <button on.click={game.listen()}>
    <Icon name={icons.ear}/>
    if practice.is_on { "Hear the pup" } else { "Hear the wolf" }
  </button>
  <button disabled={not game.has_drawing} on.click={game.hear_drawing()}>
    <Icon name={icons.play}/>"Hear mine"
  </button>
}

view DrawingControls() {
  <button class="ghost" disabled={not pen.can_undo} on.click={pen.take_back()}>
    <Icon name={icons.undo_2}/>"Undo"
  </button>
  <button class="ghost" disabled={pen.drawing.is_empty()} on.click={pen.clear()}>
    <Icon name={icons.eraser}/>"Clear"
  </button>
  <button class="primary onward" disabled={not game.has_drawing} on.click={game.howl_back()}>
    <Icon name={icons.audio_lines}/>"Howl back"
  </button>
}

view AlignedSwitch() {
  <label>
    <input
      type="checkbox"
      role="switch"
      checked={game.is_aligned}
      on.change={game.toggle_alignment()}
    />
    "Aligned"
  </label>
}

view ReviewControls(has_joined: Bool) {
  if game.tonight.is_complete() {
    <Onward on.press={game.finish_night()}>"Gather the pack"</Onward>
  } else if has_joined {
    <CallBack/>
    <Onward on.press={game.call_next_wolf()}>"Next wolf"</Onward>
  } else {
    <button class="ghost" on.click={game.call_next_wolf()}>"Call another wolf"</button>
    <CallBack/>
    <Onward on.press={game.start_round()}>"Try again"</Onward>
  }
}

view CallBack() {
  if game.tonight.sent_away is some(wolf) {
    <button class="ghost call-back" on.click={game.call_back(wolf)}>"Call {wolf.name} back"</button>
  }
}

view LessonControls(lesson: Lesson) {
  live is_finished = lesson.result() is not none

  if @is_finished {
    <Onward on.press={game.leave_lesson()}>"Back to the wolves"</Onward>
  } else if lesson.attempt() is not none {
    <Onward on.press={game.call_next_pup()}>"Next pup"</Onward>
  }
  <div class="lesson">
    <p>
      "Practising {plural_of(lesson.kind)}: "
      <span>"pup {lesson.number()} of {pups_in_lesson}"</span>
    </p>
    if not @is_finished {
      <button class="ghost" on.click={game.leave_lesson()}>
        <Icon name={icons.arrow_left}/>"Back to the wolves"
      </button>
    }
  </div>
}

// This replaces the button that was just pressed, so it takes over the focus. With `autofocus`, the
// page would scroll to it.
view Onward(children: view(), on.press) {
  <button
    class="primary onward"
    on.mount={element.focus(prevent_scroll: true)}
    on.click={on.press()}
  >
    children()
    <Icon name={icons.arrow_right}/>
  </button>
}
