import test_tabs { css, role }
import ./reading {
  enter, height_of_line, open_axial, open_tilted, path, point_along, read_off, value_at_height,
}

with test_tabs

test "the trapezoid's four curves are drawn to their scales" {
  tab = open_axial("One trapezoid")

  // The view is 2 ms wide. These are 400 µs, 1 ms, 1.6 ms and 1.9 ms.
  places = [200.0, 500.0, 800.0, 950.0]
  expect read_off(tab, ".plot-strength", "x", places) == [10.0, 20.0, 10.0, 0.0]
  expect read_off(tab, ".plot-slew", "x", places) == [100.0, 0.0, -100.0, 0.0]
  expect read_off(tab, ".plot-heating", "x", places) == [0.4, 3.4, 4.7, 4.8]
  expect read_off(tab, ".plot-area", "x", places) == [0.5, 12.0, 23.5, 24.0]
  expect read_off(tab, ".plot-strength", "y", places) == [0.0, 0.0, 0.0, 0.0]
  expect tab.texts(css(".time-axis span")) == ["0", "500 µs", "1 ms", "1.5 ms", "2 ms"]

  limit = height_of_line(tab, ".plot-slew .limit.coil-x")
  expect value_at_height(tab, ".plot-slew", limit).round() == 150.0
  expect path(tab, ".plot-slew .stripes.coil-x") == ""
}

test "the pointer reads every curve, and the area counts from the first repetition in view" {
  tab = open_axial("One trapezoid")
  tab.click("Whole sequence")
  tab.click("One repetition")
  point_along(tab, ".stage", 0.5)
  expect tab.texts(css(".hairline")) == ["5 ms"]
  expect tab.texts(css(".readout.coil-x")) == ["X 20.00", "X 0.0", "X 7.53", "X 12.000"]
  expect tab.has_text(css(".plot-area figcaption"), "since repetition 3 began")

  tab.hover("Show me")
  expect tab.count(css(".hairline")) == 0
}

test "a tab gives each coil a lane of its own" {
  tab = open_axial("One trapezoid")
  tab.type("Turn in plane", "30")
  tab.click(role(:tab, "Slew rate"))
  expect tab.texts(css("figcaption > b")) == ["X slew rate", "Y slew rate", "Z slew rate"]
  expect read_off(tab, ".plot:nth-of-type(2)", "y", [200.0, 800.0]) == [50.0, -50.0]
}

test "the curves can be read with only the keyboard" {
  tab = open_axial("One trapezoid")
  tab.press("c")
  enter(tab, "Cursor A", "1")
  expect tab.texts(css(".readout.coil-x")) == ["X 20.00", "X 0.0", "X 3.37", "X 12.000"]
}

test "all that the pointer reads at a moment, the newest cursor in view reads too" {
  set_time_limit(2m)
  tab = open_tilted()
  tab.click("Zoom in")
  for (letter, share) in [("A", 0.9), ("B", 0.1), ("C", 0.5)] {
    point_along(tab, ".stage", share)
    pointed = tab.texts(css(".readout, .hairline"))
    time = tab.texts(css(".hairline"))[0].cut(' ').0
    tab.hover("Show me")
    tab.press_in("Zoom in", "c")
    enter(tab, "Cursor {letter}", time)
    expect tab.texts(css(".readout, .hairline")) == pointed
  }

  enter(tab, "Cursor C", "1000")
  expect tab.texts(css(".hairline")) == ["{tab.value("Cursor B")} ms"]
}
