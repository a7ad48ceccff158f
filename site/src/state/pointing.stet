// What a mouse or a finger does on the plots: pan, zoom, place a cursor or drag one.
import extra/gestures
import ../rules/cursors { Cursor }
import ../rules/sequence { Time }
import ./bench
import ./measuring
import ./scope

// Only a grip that's dragging does anything by itself. The others may still become part of a pinch.
type GripState =
  | dragging(Cursor)  // The cursor is as it was when it was grabbed, so that it can be put back.
  | escaped           // Escape has ended the drag, but the pointer is still down.
  | in_margin         // A finger has landed beside the plots.

// A pointer that has a grip neither pans nor places a cursor.
data Grip { pointer: Int, state: GripState }

var grip: Grip? = none

// This follows a pointer that has a grip too, since a second finger may turn its drag into a pinch.
var pointers = gestures.Pointers.new()

pub fn press(event: PointerEvent) {
  if event.button != 0 { return }

  // A second finger turns a drag into a pinch, by taking the first one's grip away.
  undo_drag()
  @grip = if @pointers.count() == 0 { grip_at(event) } else { none }
  @pointers.press(event)
}

fn grip_at(event: PointerEvent) -> Grip? {
  // The plots cover the stage, so it's only the target itself in the margin that `.stage::before`
  // gives it in views/stage.css.
  if event.target_is_self { return Grip { pointer: event.id, state: :in_margin } }
  nearest = try measuring.placed.min_by(cursor => pixels_from(event, cursor.time))
  if not is_near(event, nearest.time) { return none }
  Grip { pointer: event.id, state: :dragging(nearest) }
}

pub fn move(event: PointerEvent) {
  scope.hover(event.x / event.width)
  motion = @pointers.move(event)
  if @grip is some(grip) and grip.pointer == event.id {
    if grip.state is :dragging(cursor) { measuring.move(cursor.letter, time_under(event)) }
  } else if motion is some(made) {
    scope.follow(made, event.width)
  }
}

pub fn lift(event: PointerEvent) {
  is_tap = @pointers.lift(event)
  if @grip?.pointer == event.id {
    @grip = none
  } else if is_tap {
    measuring.place(time_under(event))
  }
}

pub fn cancel(event: PointerEvent) {
  @pointers.cancel(event)
  if @grip?.pointer == event.id {
    undo_drag()
    @grip = none
  }
}

pub fn escape() {
  undo_drag()
  if edit @grip is some(grip) and grip.state is :dragging(_) { grip.state = :escaped }
}

// Puts back any cursor that's being dragged. What becomes of the grip is up to the caller.
fn undo_drag() {
  if @grip?.state is some(:dragging(cursor)) { measuring.move(cursor.letter, cursor.time) }
}

// A sideways swipe on a trackpad pans, and any other turn of the wheel zooms.
pub fn turn_wheel(event: PointerEvent) {
  scope.follow(gestures.wheel(event, always_zooms: event.dy.abs() > event.dx.abs()), event.width)
}

// A cursor snaps to a corner that's near the pointer, unless Alt is held.
fn time_under(event: PointerEvent) -> Time {
  time = scope.shown.time_at(event.x / event.width)
  corner = bench.sequence.nearest_corner(time)
  if is_near(event, corner) and not event.alt { corner } else { time }
}

fn is_near(event: PointerEvent, time: Time) -> Bool {
  scope.shown.has(time) and pixels_from(event, time) <= if event.touch { 16.0 } else { 7.0 }
}

fn pixels_from(event: PointerEvent, time: Time) -> F64 {
  (scope.shown.share_of(time) * event.width - event.x).abs()
}
