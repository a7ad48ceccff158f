import test_tabs { BrowserTab, css, open_tab }
import ../rules/sketches { six_steps }
import ./reading {
  click_along, enter, long_pulse, open_sample, path, place_cursors, plot_text, point_along,
  position_in, press_shortcut, read_off,
}

with test_tabs

test "the buttons zoom from minutes to microseconds, and no peak is lost from far away" {
  set_time_limit(2m)
  tab = open_sample("Echo-planar train")
  expect position_in(tab) == "30 ms of 3 min, repetition 1"
  tab.click("Whole sequence")
  expect position_in(tab) == "3 min of 3 min, repetitions 1–6,000" and tab.is_disabled("Zoom out")
  expect read_off(tab, ".plot-strength", "z", [333.0]) == [26.0]

  for _ in 0..25 { tab.click("Zoom in") }

  expect position_in(tab) == "10 µs of 3 min, repetitions 3,000–3,001"
    and tab.is_disabled("Zoom in")
  expect tab.texts(css(".time-axis span"))[1..3] == ["1 min 29.999998 s", "1 min 30 s"]
  tab.click("One repetition")
  expect position_in(tab) == "30 ms of 3 min, repetition 3,001"
}

test "the keys move the view, and another sequence starts from its beginning" {
  tab = open_sample("Echo-planar train")
  for key in ["left", "right"] { press_shortcut(tab, key) }

  expect position_in(tab) == "30 ms of 3 min, repetitions 1–2"
  press_shortcut(tab, "-")
  expect position_in(tab) == "60 ms of 3 min, repetitions 1–2"
  tab.type("Sequence", "Hot seam")
  expect position_in(tab) == "50 ms of 2 min, repetition 1"
}

test "a drag pans, the wheel zooms, and the strip jumps" {
  tab = open_sample("Echo-planar train")
  point_along(tab, ".stage", 0.9)
  tab.pointer_down()
  point_along(tab, ".stage", 0.3)
  tab.pointer_up()
  expect tab.texts(css(".time-axis span"))[0] == "20 ms"

  tab.scroll_by(css(".stage"), 0.0, -100.0)
  expect (position_in(tab).cut(' ').0.to_float() else 30.0) < 30.0

  click_along(tab, ".overview", 0.5)
  point_along(tab, ".overview", 0.9)
  expect tab.texts(css(".time-axis span"))[0].starts_with("1 min ")
}

test "a sideways turn of the wheel pans, 0 and 1 choose the view, and X clears the cursors" {
  tab = open_sample("One trapezoid")
  tab.resize(1440, 900)
  place_cursors(tab, ["0.3"])
  tab.scroll_by(css(".stage"), tab.bounding_box(css(".stage")).width / 2.0, 0.0)
  expect tab.texts(css(".time-axis span")) == ["1 ms", "1.5 ms", "2 ms", "2.5 ms", "3 ms"]
  press_shortcut(tab, "0")
  expect position_in(tab) == "10 ms of 10 ms, repetitions 1–5"
  press_shortcut(tab, "1")
  expect position_in(tab) == "2 ms of 10 ms, repetition 3"
  expect tab.count(css(".measuring li")) == 1
  press_shortcut(tab, "x")
  expect tab.count(css(".measuring li")) == 0
}

test "the strip marks a fault of microseconds in every repetition, and the part that's in view" {
  tab = open_sample("Staircase soak")

  // The short ramps begin 21.4 s into each 45 s of the 270, and a column of the strip is 5 wide.
  starts =
    path(tab, ".overview .stripes").split('M').list()[1..].map(it => it.cut(',').0.to_float())
  expect starts == [75.0, 245.0, 410.0, 575.0, 745.0, 910.0]

  press_shortcut(tab, "right")
  (strip, thumb) = (tab.bounding_box(css(".overview")), tab.bounding_box(css(".thumb")))
  expect (thumb.x - strip.x - strip.width / 30.0).abs() < 1.0
  expect (thumb.width - strip.width / 6.0).abs() < 1.0
}

test "the strip marks heating too, from when the coil overheats to the end" {
  tab = open_tab("/")
  plot_text(tab, "repeat 1000\n{long_pulse}")
  enter(tab, "Heating window", "1000")

  // The strip's 1,000 stand for 10 s, and 783.167 ms is in the column that begins at 75.
  expect path(tab, ".overview .stripes").replace(".0", "") == "M75,0H1000V100H75Z"
}

test "one repetition, the seams and the area's origin go by single steps, on through the passes" {
  set_time_limit(2m)
  tab = open_tab("/")
  plot_text(tab, "repeat 2\n{six_steps}")
  expect position_in(tab) == "2 ms of 24 ms, repetition 1, step 1"
  tab.click("Whole sequence")
  expect position_in(tab) == "24 ms of 24 ms, repetitions 1–12" and tab.count(css(".seam")) == 11

  // The strip puts 15 ms in the middle of the view.
  tab.click("Zoom in")
  click_along(tab, ".overview", 15.0 / 24.0)
  tab.click("One repetition")
  expect position_in(tab) == "2 ms of 24 ms, repetition 8, step 2"
  expect tab.texts(css(".time-axis span")) == ["14 ms", "14.5 ms", "15 ms", "15.5 ms", "16 ms"]
  expect read_off(tab, ".plot-strength", "y", [200.0]) == [-10.0]
  expect read_off(tab, ".plot-area", "y", [0.0, 900.0]) == [0.0, -7.0]
  expect tab.has_text(css(".plot-area figcaption"), "since repetition 8 began")
}
