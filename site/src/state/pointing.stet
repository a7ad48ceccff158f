// What a mouse or a finger does on the plots: pan, zoom, place a cursor or drag one.
import extra/gestures
import ../rules/cursors { Cursor }
import ../rules/sequence { Time }
import ./bench
import ./measuring
import ./scope

// `cursor` is as it was when it was grabbed, so that an interrupted drag can put it back. If it's
// none, the pointer does nothing unless a second one joins it.
data Grip { pointer: Int, cursor: Cursor? }

var grip: Grip? = none

// This follows a pointer that has a grip too, since a second finger may turn its drag into a pinch.
var pointers = gestures.Pointers.new()

pub fn press(event: PointerEvent) {
  if event.button != 0 { return }
  abandon_grip()
  if @pointers.count() == 0 { @grip = grip_at(event) }
  @pointers.press(event)
}

fn grip_at(event: PointerEvent) -> Grip? {
  // The plots cover all of the stage but its margin, which is there only for pinches.
  if event.target_is_self { return Grip { pointer: event.id, cursor: none } }
  nearest = try measuring.placed.min_by(cursor => pixels_from(event, cursor.time))
  if is_near(event, nearest.time) { Grip { pointer: event.id, cursor: nearest } } else { none }
}

pub fn move(event: PointerEvent) {
  scope.hover(event.x / event.width)
  motion = @pointers.move(event)
  if @grip is some(grip) and grip.pointer == event.id {
    if grip.cursor is some(cursor) { measuring.move(cursor.letter, time_under(event)) }
  } else if motion is some(made) {
    scope.follow(made, event.width)
  }
}

pub fn lift(event: PointerEvent) {
  is_tap = @pointers.lift(event)
  if @grip?.pointer == event.id {
    @grip = none
  } else if is_tap {
    measuring.place(time_under(event))
  }
}

pub fn cancel(event: PointerEvent) {
  @pointers.cancel(event)
  if @grip?.pointer == event.id { abandon_grip() }
}

pub fn put_cursor_back() {
  if edit @grip is some(grip) and grip.cursor.take() is some(cursor) {
    measuring.move(cursor.letter, cursor.time)
  }
}

fn abandon_grip() {
  put_cursor_back()
  @grip = none
}

// A sideways swipe on a trackpad pans, and any other turn of the wheel zooms.
pub fn turn_wheel(event: PointerEvent) {
  scope.follow(gestures.wheel(event, always_zooms: event.dy.abs() > event.dx.abs()), event.width)
}

// A cursor snaps to a corner that's near the pointer, unless Alt is held.
fn time_under(event: PointerEvent) -> Time {
  time = scope.shown.time_at(event.x / event.width)
  corner = bench.sequence.nearest_corner(time)
  if is_near(event, corner) and not event.alt { corner } else { time }
}

fn is_near(event: PointerEvent, time: Time) -> Bool {
  scope.shown.has(time) and pixels_from(event, time) <= if event.touch { 16.0 } else { 7.0 }
}

fn pixels_from(event: PointerEvent, time: Time) -> F64 {
  (scope.shown.share_of(time) * event.width - event.x).abs()
}
