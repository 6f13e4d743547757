// The listener's drawing, and the stroke that's being added to it.

import extra/undo
import ./call { Kind }
import ./contour { sky_cents, sky_ticks }
import ./playback
import ./sketch { Sketch, Spot }
import ./voice { Speaker, Voice }

data Stroke { pointer: Int, tip: Spot, before: Sketch }

pub var ink = Sketch()
pub live drawing = @ink.contour()

var history = undo.History<Sketch>.new()
pub live can_undo = @history.can_undo()

var stroke: Stroke? = none

// The exact pitch at which the drawing was begun.
var anchor = 0.0

pub fn press(event: PointerEvent) {
  if event.button != 0 or @stroke is not none { return }
  playback.stop()
  if @drawing.is_empty() { @anchor = exact_pitch(event) }
  @stroke = Stroke { pointer: event.id, tip: spot_under(event), before: @ink }
  @ink.begin_stroke()
  drag(event)
}

pub fn drag(event: PointerEvent) {
  if edit @stroke is some(stroke) and stroke.pointer == event.id {
    spot = spot_under(event)
    @ink = @ink.with_line(stroke.tip, spot)
    stroke.tip = spot
    Speaker.hum(spot.pitch)
  }
}

pub fn release(event: PointerEvent) {
  if @stroke?.pointer == event.id { lift() }
}

// The browser took the pointer away, so the stroke wasn't meant.
pub fn cancel(event: PointerEvent) {
  if @stroke is some(stroke) and stroke.pointer == event.id {
    @ink = stroke.before
    lift()
  }
}

// Ends any stroke, and keeps its ink.
pub fn lift() {
  finished = @stroke.take() else return
  Speaker.hush()
  if not finished.before.looks_like(@ink) { @history.record(finished.before) }
}

// A button that's let go in another window may never be reported, and the pen would hum for ever.
task lift_on_leaving {
  loop {
    await Window.wait_for(["blur"])
    lift()
  }
}

// Adds a little of a move to the end of the line, and sounds it. This is how the keyboard draws.
pub fn extend(kind: Kind) {
  lift()
  from = @ink.tip() else Spot { tick: 0, pitch: 1000 }
  if from.tick == sky_ticks { return }
  (ticks, cents) = if kind.is_break { (1, 600) } else { (8, 200) }
  to = Spot.nearest(from.tick + ticks, from.pitch + cents * kind.direction)
  change_ink(@ink.with_line(from, to))
  playback.play([Voice { singer: :pen, pitches: Sketch().with_line(from, to).contour() }])
}

pub fn take_back() {
  interrupt()
  @history.undo(edit @ink)
}

pub fn clear() {
  interrupt()
  change_ink(Sketch())
}

// Unlike `clear`, this can't be undone.
pub fn start_afresh() {
  clear()
  @history.clear()
}

// A drawing that has been put away, with all that Undo can do to it.
pub type Pad { ink: Sketch, history: undo.History<Sketch>, anchor: F64 }

pub fn put_away() -> Pad {
  lift()
  pad = Pad { ink: @ink, history: @history, anchor: @anchor }
  start_afresh()
  pad
}

pub fn bring_back(pad: Pad) {
  interrupt()
  @ink = pad.ink
  @history = pad.history
  @anchor = pad.anchor
}

fn change_ink(take next: Sketch) {
  if not next.looks_like(@ink) { @history.record(@ink) }
  @ink = next
}

fn interrupt() {
  lift()
  if playback.is_singing(:listener) { playback.stop() }
}

// Pitches are rounded by their distance from the anchor, so a shape is rounded in the same way at
// any height. The nudge keeps a tie from being settled by floating-point error.
fn spot_under(event: PointerEvent) -> Spot {
  tick = (event.x / event.width * F64(sky_ticks)).round()
  pitch = @anchor.round() + (exact_pitch(event) - @anchor + 0.001).round()
  Spot.nearest(tick.to_int_clamped(), pitch.to_int_clamped())
}

fn exact_pitch(event: PointerEvent) -> F64 { (1.0 - event.y / event.height) * F64(sky_cents) }
