// The saved night, and the round that's being played with its latest wolf, or with a pup.

import storage
import widgets/dialog
import widgets/toasts
import ./attempt { Attempt }
import ./call { Kind }
import ./ear { Ear }
import ./excerpt { voices_of_move }
import ./night { Night, Wolf }
import ./pen { Pad }
import ./playback
import ./practice
import ./review { shortest_drawing }
import ./voice { Singer, Voice }

// In a chorus, each wolf comes in this many ticks after the one before.
const chorus_stagger = 20

live saved = storage.slot("night", Night(Ear()).saved(), on.outside_change: follow_other_tab())
pub live tonight = @saved.value.restored()

pub type Round = waiting | drawing(Wolf) | reviewing(Attempt)

var wolf_round = Round.waiting

// A lesson covers the wolf's round, and leaves it as it is.
pub live round: Round = if practice.lesson is some(lesson) {
  if lesson.attempt() is some(attempt) { :reviewing(attempt) } else { :drawing(lesson.pup()) }
} else {
  @wolf_round
}

// What a lesson borrows from the wolf's round, and has to give back. Another tab's change to the
// night is noted here, and followed when the lesson ends.
data Bookmark { pad: Pad, is_aligned: Bool, is_slow: Bool, has_night_changed: Bool = false }

var bookmark: Bookmark? = none

tested claim practice.is_on == (@bookmark is not none)

live current_wolf: Wolf? = match @round {
  :waiting => none
  :drawing(caller) => caller
  :reviewing(attempt) => attempt.wolf
}

// Whether a review shows the drawing stretched onto the call.
pub var is_aligned = true

// Whether a move that's pressed in a review is played at half speed.
pub var is_slow = false

// The call has to be drawn from memory, so it can't be traced while it sounds.
pub live can_draw = @round is :drawing(_) and not playback.is_singing(:caller)
pub live has_drawing = pen.drawing.size >= shortest_drawing

// This round's wolf sings from the crag until it joins the pack, and then from its seat.
pub live soloist: Singer = if @round is :reviewing(attempt)
    and @tonight.pack.find(attempt.wolf) is some(seat) {
  :member(seat)
} else {
  :caller
}

pub live is_pack_singing = playback.is_chorus_playing
  or playback.voices.any(voice => voice.singer is :member(_) and voice.singer != @soloist)

pub live is_over = @round is :waiting and @tonight.is_complete()

// Plays this round's call, after starting a round if there's none.
pub fn listen() {
  pen.lift()
  if @current_wolf is some(wolf) { return playback.play([voice_of(wolf)]) }

  // A tab that was frozen may not have heard of a caller, and would send it away.
  @saved.read_again()
  if @tonight.caller is none { summon() }
  start_round()
}

pub fn hear_drawing() {
  pen.lift()
  if @has_drawing {
    playback.play([Voice { singer: :listener, pitches: pen.drawing }])
  }
}

// Does nothing unless the review has such a move.
pub fn hear_move(index: Int) {
  claim never uses Storage

  if @round is :reviewing(attempt) and index < attempt.wolf.call.moves.size {
    (wolf, listener) = voices_of_move(attempt, index, @soloist, @is_slow)
    playback.play([wolf, listener])
  }
}

pub fn howl_back() {
  if practice.is_on { answer_pup() } else { answer_wolf() }
}

fn answer_pup() {
  claim never uses Storage except [practice.answer]

  if practice.answer(pen.ink) { open_review() }
}

fn answer_wolf() {
  :drawing(wolf) = copy @wolf_round else return
  attempt = Attempt.of(wolf, pen.ink, @tonight.pack) else return

  // A tab that was frozen may not have heard that its wolf has gone.
  @saved.read_again()
  if @tonight.caller != wolf { return follow_other_tab() }

  @saved.change(it => it.change(night => night.answer(wolf, attempt.review)))
  @wolf_round = :reviewing(attempt)
  open_review()
}

fn open_review() {
  @is_aligned = true
  hear_drawing()
}

pub fn toggle_alignment() { @is_aligned = not @is_aligned }

pub fn toggle_slow() { @is_slow = not @is_slow }

pub fn call_next_wolf() {
  if not is_review_current() { return }
  summon()
  start_round()
}

pub fn call_back(wolf: Wolf) {
  if not is_review_current() or @tonight.sent_away != wolf { return }
  @saved.change(it => it.change(night => night.call_back()))
  start_round()
}

// A tab that was frozen catches up here, and leaves its review if the night has moved on.
fn is_review_current() -> Bool {
  @saved.read_again()
  @wolf_round is :reviewing(_)
}

// Starts on a blank sky, with the wolf that's calling.
pub fn start_round() {
  // A tab that was frozen may only now have heard that the pack is whole.
  if @tonight.is_complete() { return leave_round() }
  wolf = @tonight.caller else return toasts.show("No wolf answered. Try once more.")
  @wolf_round = :drawing(wolf)
  open_sky()
}

fn open_sky() {
  pen.start_afresh()
  Window.focus("sky")
  if @current_wolf is some(wolf) { playback.play([voice_of(wolf)]) }
}

// Starts a lesson, in place of any that's under way.
pub fn practise(kind: Kind) {
  claim never uses Storage

  if @bookmark is none {
    @bookmark = Bookmark { pad: pen.put_away(), is_aligned: @is_aligned, is_slow: @is_slow }
  }

  practice.start(kind)
  open_sky()

  // On a phone, the button that was pressed is far below the prompt.
  Window.scroll_into_view("top")
}

pub fn call_next_pup() {
  claim never uses Storage

  practice.call_next_pup()
  open_sky()
}

pub fn leave_lesson() {
  claim never uses Storage.set

  // A tab that was frozen may not have heard of a change.
  @saved.read_again()
  left = @bookmark.take() else return
  practice.end()
  playback.stop()
  pen.bring_back(left.pad)
  @is_aligned = left.is_aligned
  @is_slow = left.is_slow
  if left.has_night_changed { follow_other_tab() }
  if @round is :drawing(_) { Window.focus("sky") }
}

fn voice_of(wolf: Wolf) -> Voice { Voice { singer: @soloist, pitches: wolf.call.contour() } }

pub fn hear_chorus() {
  pen.lift()
  voices = List.filled_by(@tonight.pack.size, seat => voice_from(seat, seat * chorus_stagger))
  playback.play(voices, is_chorus: true)
}

pub fn hear_member(seat: Int) {
  pen.lift()
  playback.play([voice_from(seat, 0)])
}

fn voice_from(seat: Int, delay: Int) -> Voice {
  Voice { singer: :member(seat), pitches: @tonight.pack[seat].call.contour(), delay }
}

pub fn finish_night() {
  leave_round()
  hear_chorus()
}

pub action start_new_night() {
  skip if running

  is_sure = await dialog.confirm(
    "Start a new night?",
    detail: "This pack goes back to the hills. New calls will still work on the moves that you miss.",
    accept: "Let them go",
    decline: "Keep my pack",
  )
  if not is_sure { return }
  practice.end()
  @bookmark = none
  @saved.change(it => it = Night(it.ear).saved())
  leave_round()
}

fn follow_other_tab() {
  if edit @bookmark is some(mark) {
    mark.has_night_changed = true
  } else if @current_wolf is some(wolf) and @tonight.caller != wolf {
    leave_round()
    toasts.show("The night has moved on in another tab.")
  }
}

fn leave_round() {
  pen.start_afresh()
  playback.stop()
  @wolf_round = :waiting
}

fn summon() {
  seed = Random.below(1 << 40)
  @saved.change(it => it.change(night => night.summon(seed)))
}
