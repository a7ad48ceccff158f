import test_tabs { BrowserTab, css, open_blank_tab, open_tab }
import ../rules/sketches { six_steps }
import ./reading {
  area_rows_in, click_along, open_sample, place_cursors, plot_text, point_along, points,
  position_in,
}

with test_tabs

// The pulse runs from 0.15 to 0.85 of the way across, and these clicks just miss its corners.
fn trapezoid_between_cursors() -> BrowserTab {
  tab = open_sample("One trapezoid")
  for share in [0.153, 0.846] { click_along(tab, ".stage", share) }

  tab
}

test "two clicks snap to a pulse's corners, shade it and measure it" {
  tab = trapezoid_between_cursors()
  expect area_rows_in(tab) == ["A to B 1.4 ms 24.000 0.000 0.000 24.000 0.000 0.000"]
  across = points(tab, ".shade.coil-x").map(point => point.0)
  expect across.min() == 150.0 and across.max() == 850.0

  stage = tab.bounding_box(css(".stage"))
  expect (tab.bounding_box(css(".cursor", text: "B")).x - stage.x - 0.85 * stage.width).abs() < 1.0
}

test "a click snaps to a corner unless Alt is held" {
  (holds_alt, time) = each((false, "0.3"), (true, "0.306"))
  tab = open_sample("One trapezoid")
  tab.resize(1440, 900)
  if holds_alt { tab.key_down("alt") }
  click_along(tab, ".stage", 0.153)
  expect tab.value("Cursor A") == time
}

test "a cursor is dragged without panning, and Escape puts it back" {
  tab = trapezoid_between_cursors()
  point_along(tab, ".stage", 0.85)
  tab.pointer_down()
  point_along(tab, ".stage", 0.25)
  expect tab.value("Cursor B") == "0.5"
  tab.press("escape")
  tab.pointer_up()
  expect tab.value("Cursor B") == "1.7" and tab.count(css(".cursor")) == 2

  point_along(tab, ".stage", 0.85)
  tab.pointer_down()
  point_along(tab, ".stage", -0.2)
  tab.pointer_up()
  point_along(tab, ".stage", 0.5)
  expect area_rows_in(tab)[0].starts_with("B to A 300 µs")
  expect position_in(tab) == "2 ms of 10 ms, repetition 1"
}

test "after Escape, the pointer that held a cursor neither pans nor places another" {
  tab = trapezoid_between_cursors()
  point_along(tab, ".stage", 0.853)
  tab.pointer_down()
  tab.press("escape")
  if each(false, true) { point_along(tab, ".stage", 0.25) }
  tab.pointer_up()
  expect measurement(tab) == whole_pulse
  expect position_in(tab) == "2 ms of 10 ms, repetition 1"
}

test "an interrupted touch puts the cursor back, and a pinch zooms" {
  tab = trapezoid_between_cursors()
  stage = css(".stage")
  width = tab.bounding_box(stage).width
  tab.finger_down(stage, 0.16 * width, 100.0)
  tab.finger_move(stage, 0.75 * width, 100.0)
  expect tab.value("Cursor A") == "1.5"
  tab.cancel_touch()
  expect tab.value("Cursor A") == "0.3"

  tab.finger_down(stage, 400.0, 100.0)
  tab.finger_down(stage, 500.0, 100.0, finger: 2)
  tab.finger_move(stage, 600.0, 100.0, finger: 2)
  tab.finger_up(finger: 2)
  tab.finger_up()
  expect position_in(tab) == "1 ms of 10 ms, repetition 1"
  expect tab.count(css(".measuring li")) == 2
}

// The view is 2 ms wide, and the cursors are at 0.3 and 1.7 ms.
fn trapezoid_on_a_phone() -> BrowserTab {
  tab = open_blank_tab()
  tab.add_touch_screen()
  tab.visit("/")
  tab.resize(390, 800)
  tab.type("Sequence", "One trapezoid")
  place_cursors(tab, ["0.3", "1.7"])
  tab
}

// Each cursor's time, and then each row of areas.
fn measurement(tab: BrowserTab) -> List<Text> {
  letters = tab.texts(css(".measuring li b"))
  letters.map(letter => tab.value("Cursor {letter}")) + area_rows_in(tab)
}

const whole_pulse: List<Text> = [
  "0.3",
  "1.7",
  "A to B 1.4 ms 24.000 0.000 0.000 24.000 0.000 0.000",
]

test "a pinch that begins beside a cursor zooms, whichever finger lands first" {
  set_time_limit(2m)
  tab = trapezoid_on_a_phone()
  stage = css(".stage")
  width = tab.bounding_box(stage).width
  places = [0.15 * width + 10.0, 0.6 * width]
  for finger in each([1, 2], [2, 1]) {
    tab.finger_down(stage, places[finger - 1], 100.0, finger: finger)
  }

  tab.finger_move(stage, places[0] + 40.0, 100.0)
  tab.finger_move(stage, places[1] - 40.0, 100.0, finger: 2)
  tab.finger_up()
  tab.finger_up(finger: 2)
  expect measurement(tab) == whole_pulse
  expect position_in(tab).starts_with("5.12 ms of 10 ms")
}

test "one finger drags a cursor, which goes back for good if a second lands" {
  set_time_limit(2m)
  lifts: List<Int> = each([1], [1, 2], [2, 1])
  tab = trapezoid_on_a_phone()
  stage = css(".stage")
  width = tab.bounding_box(stage).width
  tab.finger_down(stage, 0.15 * width, 100.0)

  // This is a pixel past 0.6 ms, which is itself just near enough to snap to the corner at 0.5.
  tab.finger_move(stage, 0.3 * width + 1.0, 100.0)
  dragged = measurement(tab)
  expect dragged[0] == "0.606" and position_in(tab) == "2 ms of 10 ms, repetition 1"
  if lifts == [1] {
    tab.finger_up()
    expect measurement(tab) == dragged
    return
  }

  tab.finger_down(stage, 0.7 * width + 1.0, 100.0, finger: 2)
  expect measurement(tab) == whole_pulse

  // The pinch is measured from where the first finger has got to, so this halves it.
  tab.finger_move(stage, 0.5 * width + 1.0, 100.0)
  expect measurement(tab) == whole_pulse
  expect position_in(tab).starts_with("4 ms of 10 ms")
  for finger in lifts {
    tab.finger_move(stage, 0.2 * width * F64(finger), 100.0, finger: finger)
    tab.finger_up(finger: finger)
    expect measurement(tab) == whole_pulse
  }
}

test "a finger whose drag was ended by Escape can still be one of a pinch" {
  set_time_limit(2m)
  tab = trapezoid_on_a_phone()
  stage = css(".stage")
  width = tab.bounding_box(stage).width
  tab.finger_down(stage, 0.15 * width, 100.0)
  tab.finger_move(stage, 0.4 * width, 100.0)
  expect tab.value("Cursor A") == "0.8"
  tab.press("escape")
  expect measurement(tab) == whole_pulse

  tab.finger_down(stage, 0.8 * width, 100.0, finger: 2)
  tab.finger_move(stage, 0.6 * width, 100.0, finger: 2)
  tab.finger_up(finger: 2)
  tab.finger_up()
  expect position_in(tab).starts_with("4 ms of 10 ms")
  expect measurement(tab) == whole_pulse
}

test "a finger on the plots' edge, margin or time axis can be one of a pinch" {
  set_time_limit(2m)
  tab = trapezoid_on_a_phone()
  stage = css(".stage")
  box = tab.bounding_box(stage)

  // The lower half of the time axis is the handle that resizes the panes.
  (x, y) = each((box.width - 6.0, 100.0), (-50.0, 100.0), (150.0, box.height + 4.0))

  // Off the plots, one finger alone neither places a cursor nor pans.
  if x < 0.0 or y > box.height {
    for slide in [0.0, if x < 0.0 { 40.0 } else { -40.0 }] {
      tab.finger_down(stage, x, y)
      tab.finger_move(stage, x + slide, y)
      tab.finger_up()
    }
  }

  expect position_in(tab) == "2 ms of 10 ms, repetition 1"
  tab.finger_down(stage, x, y)
  tab.finger_down(stage, 0.15 * box.width, y - 60.0, finger: 2)
  tab.finger_move(stage, (x + 0.15 * box.width) / 2.0, y - 30.0, finger: 2)
  tab.finger_up(finger: 2)
  tab.finger_up()
  expect measurement(tab) == whole_pulse
  expect position_in(tab).starts_with("4 ms of 10 ms")
}

table Spot     | share: F64 {
  on_a         | 0.15
  beside_a     | 0.18
  middle       | 0.5
  beside_b     | 0.82
  on_b         | 0.85
  edge         | 0.98
  left_margin  | -0.15
  right_margin | 1.03
}

type Finger = Int where 1 <= it <= 3
type Zoom = plus | minus | wheel_in | wheel_out

// A finger that's put somewhere lands there, or slides there if it's down already.
type Move = put(Finger, Spot) | lift(Finger) | zoom(Zoom)
type Moves = List<Move> where it.size <= 6

test "two fingers zoom wherever they land, and no zooming changes a cursor" (
  first: Spot,
  slid_to: Spot?,
  second: Spot,
  moves: Moves,
) {
  set_time_limit(3m)
  tab = trapezoid_on_a_phone()
  stage = css(".stage")
  width = tab.bounding_box(stage).width
  tab.finger_down(stage, first.share * width, 100.0)
  if slid_to is some(spot) { tab.finger_move(stage, spot.share * width, 100.0) }

  // The second finger lands lower than the first, and goes halfway to it. A slide of under 10
  // pixels is within a tap's slack, so the first finger then counts as being where it landed.
  slide = ((slid_to else first).share - first.share) * width
  from = first.share * width + if slide.abs() < 10.0 { 0.0 } else { slide }
  to = second.share * width
  tab.finger_down(stage, to, 180.0, finger: 2)
  expect measurement(tab) == whole_pulse
  tab.finger_move(stage, (from + to) / 2.0, 140.0, finger: 2)
  expect position_in(tab).starts_with("4 ms of 10 ms")

  var down: List<Int> = [1, 2]
  for move in moves {
    match move {
      :put(finger, spot) => {
        (x, y) = (spot.share * width, 60.0 + 40.0 * F64(finger))
        if down.has(finger) {
          tab.finger_move(stage, x, y, finger: finger)
        } else {
          tab.finger_down(stage, x, y, finger: finger)
          down.push(finger)
        }
      }

      // The last finger stays, since the next to land would begin a tap or a drag.
      :lift(finger) => if down.has(finger) and down.size > 1 {
        tab.finger_up(finger: finger)
        down.retain(it => it != finger)
      }
      :zoom(:plus) => tab.press_in("Whole sequence", "+")
      :zoom(:minus) => tab.press_in("Whole sequence", "-")
      :zoom(:wheel_in) => tab.scroll_by(stage, 0.0, -120.0)
      :zoom(:wheel_out) => tab.scroll_by(stage, 0.0, 120.0)
    }

    expect measurement(tab) == whole_pulse
  }

  for finger in down { tab.finger_up(finger: finger) }

  expect measurement(tab) == whole_pulse
}

test "clicks snap to the corners of any step, in any pass" {
  tab = open_tab("/")
  plot_text(tab, "repeat 2\n{six_steps}")
  tab.click("Whole sequence")
  for time in [2.23, 22.67] { click_along(tab, ".stage", time / 24.0) }

  expect tab.value("Cursor A") == "2.2" and tab.value("Cursor B") == "22.7"
}
