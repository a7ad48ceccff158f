// What a mouse or a finger does on the plots: pan, zoom, place a cursor or drag one.
import extra/gestures
import ../rules/cursors { Cursor }
import ../rules/sequence { Time }
import ./bench
import ./measuring
import ./scope

// `cursor` is as it was when it was grabbed, so that an interrupted drag can put it back.
data Grip { pointer: Int, cursor: Cursor }

var grip: Grip? = none
var pointers = gestures.Pointers.new()

pub fn press(event: PointerEvent) {
  if event.button != 0 or @grip is not none { return }
  nearest = measuring.placed.min_by(cursor => pixels_from(event, cursor.time))
  if nearest is some(cursor) and is_near(event, cursor.time) and @pointers.count() == 0 {
    @grip = Grip { pointer: event.id, cursor }
  } else {
    @pointers.press(event)
  }
}

pub fn move(event: PointerEvent) {
  scope.hover(event.x / event.width)
  if @grip is some(grip) and grip.pointer == event.id {
    measuring.move(grip.cursor.letter, time_under(event))
  } else if @pointers.move(event) is some(motion) {
    scope.follow(motion, event.width)
  }
}

pub fn lift(event: PointerEvent) {
  if @grip?.pointer == event.id {
    @grip = none
  } else if @pointers.lift(event) {
    measuring.place(time_under(event))
  }
}

pub fn cancel(event: PointerEvent) {
  @pointers.cancel(event)
  if @grip?.pointer == event.id { put_cursor_back() }
}

pub fn put_cursor_back() {
  if @grip is some(grip) { measuring.move(grip.cursor.letter, grip.cursor.time) }
  @grip = none
}

// A sideways swipe on a trackpad pans, and any other turn of the wheel zooms.
pub fn turn_wheel(event: PointerEvent) {
  scope.follow(gestures.wheel(event, always_zooms: event.dy.abs() > event.dx.abs()), event.width)
}

// A cursor snaps to a corner that's near the pointer, unless Alt is held.
fn time_under(event: PointerEvent) -> Time {
  time = scope.shown.time_at(event.x / event.width)
  corner = bench.sequence.nearest_corner(time)
  if is_near(event, corner) and not event.alt { corner } else { time }
}

fn is_near(event: PointerEvent, time: Time) -> Bool {
  scope.shown.has(time) and pixels_from(event, time) <= if event.touch { 16.0 } else { 7.0 }
}

fn pixels_from(event: PointerEvent, time: Time) -> F64 {
  (scope.shown.share_of(time) * event.width - event.x).abs()
}
