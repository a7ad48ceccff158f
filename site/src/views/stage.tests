import test_tabs { BrowserTab, css, open_tab }
import ../rules/sketches { six_steps }
import ./reading { open_axial, plot_text, point_along, points }

with test_tabs

// The pulse runs from 0.15 to 0.85 of the way across, and these clicks just miss its corners.
fn trapezoid_between_cursors() -> BrowserTab {
  tab = open_axial("One trapezoid")
  for share in [0.153, 0.846] {
    point_along(tab, ".stage", share)
    tab.pointer_down()
    tab.pointer_up()
  }

  tab
}

test "two clicks snap to a pulse's corners, shade it and measure it" {
  tab = trapezoid_between_cursors()
  expect tab.texts(css(".areas tbody tr"))
    == ["A to B 1.4 ms 24.000 0.000 0.000 24.000 0.000 0.000"]
  across = points(tab, ".shade.coil-x").map(point => point.0)
  expect across.min() == 150.0 and across.max() == 850.0

  stage = tab.bounding_box(css(".stage"))
  expect (tab.bounding_box(css(".cursor", text: "B")).x - stage.x - 0.85 * stage.width).abs() < 1.0
}

test "a cursor is dragged without panning, and Escape puts it back" {
  tab = trapezoid_between_cursors()
  point_along(tab, ".stage", 0.85)
  tab.pointer_down()
  point_along(tab, ".stage", 0.25)
  expect tab.value("Cursor B") == "0.5"
  tab.press("escape")
  tab.pointer_up()
  expect tab.value("Cursor B") == "1.7" and tab.count(css(".cursor")) == 2

  point_along(tab, ".stage", 0.85)
  tab.pointer_down()
  point_along(tab, ".stage", -0.2)
  tab.pointer_up()
  point_along(tab, ".stage", 0.5)
  expect tab.texts(css(".areas tbody tr"))[0].starts_with("B to A 300 µs")
  expect tab.texts(css(".position")) == ["2 ms of 10 ms, repetition 1"]
}

test "an interrupted touch puts the cursor back, and a pinch zooms" {
  tab = trapezoid_between_cursors()
  stage = css(".stage")
  width = tab.bounding_box(stage).width
  tab.finger_down(stage, 0.16 * width, 100.0)
  tab.finger_move(stage, 0.75 * width, 100.0)
  expect tab.value("Cursor A") == "1.5"
  tab.cancel_touch()
  expect tab.value("Cursor A") == "0.3"

  tab.finger_down(stage, 400.0, 100.0)
  tab.finger_down(stage, 500.0, 100.0, finger: 2)
  tab.finger_move(stage, 600.0, 100.0, finger: 2)
  tab.finger_up(finger: 2)
  tab.finger_up()
  expect tab.texts(css(".position")) == ["1 ms of 10 ms, repetition 1"]
  expect tab.count(css(".measuring li")) == 2
}

test "clicks snap to the corners of any step, in any pass" {
  tab = open_tab("/")
  plot_text(tab, "repeat 2\n{six_steps}")
  tab.click("Whole sequence")
  for time in [2.23, 22.67] {
    point_along(tab, ".stage", time / 24.0)
    tab.pointer_down()
    tab.pointer_up()
  }

  expect tab.value("Cursor A") == "2.2" and tab.value("Cursor B") == "22.7"
}
