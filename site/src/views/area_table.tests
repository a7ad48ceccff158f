import test_tabs { BrowserTab, css, open_tab, role }
import ../rules/sketches { six_steps }
import ./reading { area_rows_in, enter, open_sample, place_cursors, plot_text, press_shortcut }

with test_tabs

fn heading_in(tab: BrowserTab) -> Text { tab.texts(css(".areas thead th"))[0] }

test "adjoining selections add up to the whole, on the coils and on the axes" {
  tab = open_sample("One trapezoid")
  place_cursors(tab, ["0.3", "3.7", "0.4"])
  tab.type("Turn in plane", "60")
  expect area_rows_in(tab) == [
    "A to C 100 µs 0.250 0.433 0.000 0.500 0.000 0.000",
    "C to B 3.3 ms 23.750 41.136 0.000 47.500 0.000 0.000",
    "Whole 3.4 ms 24.000 41.569 0.000 48.000 0.000 0.000",
  ]

  // The zoom has no say in an area.
  tab.click("Whole sequence")
  tab.click("Remove cursor C")
  expect area_rows_in(tab) == ["A to B 3.4 ms 24.000 41.569 0.000 48.000 0.000 0.000"]
}

test "a cursor can reach the end of the sequence, and no further" {
  tab = open_sample("One trapezoid")
  place_cursors(tab, ["0", "10"])
  enter(tab, "Cursor B", "10.001")
  expect area_rows_in(tab) == ["A to B 10 ms 120.000 0.000 0.000 120.000 0.000 0.000"]
}

test "there are six cursors, and they go when another sequence is opened" {
  tab = open_sample("Echo-planar train")
  for _ in 0..7 { press_shortcut(tab, "c") }

  expect area_rows_in(tab).size == 6
    and tab.is_visible("All six cursors are in use. Drag one, or remove one.")
  tab.type("Sequence", "Hot seam")
  expect tab.has_text(css(".areas"), "Click the plots") and tab.is_disabled("Clear cursors")
}

test "each coil and each axis has its own column" {
  tab = open_sample("Hot seam")
  tab.click("Coronal")

  // Read is -20 mT/m and phase 14 for 2.1 ms, and slice is -11 for 1 ms.
  place_cursors(tab, ["19.4", "21.8"])
  expect area_rows_in(tab) == ["A to B 2.4 ms −42.000 11.000 29.400 −42.000 29.400 −11.000"]
}

test "cursors at the same time, or in different repetitions, still add up until they're cleared" {
  tab = open_sample("One trapezoid")
  place_cursors(tab, ["9", "1", "1"])
  tab.click("Over a limit (0)")
  tab.click(role(:tab, "Areas"))
  expect area_rows_in(tab) == [
    "B to C 0 0.000 0.000 0.000 0.000 0.000 0.000",
    "C to A 8 ms 96.000 0.000 0.000 96.000 0.000 0.000",
    "Whole 8 ms 96.000 0.000 0.000 96.000 0.000 0.000",
  ]

  tab.click("Clear cursors")
  expect tab.has_text(css(".areas"), "Click the plots")
}

test "each step has its own area, and they add up" {
  set_time_limit(2m)
  tab = open_tab("/")
  plot_text(tab, six_steps)
  place_cursors(tab, ["0", "2", "10", "12"])
  expect area_rows_in(tab) == [
    "A to B 2 ms 0.000 −14.000 0.000 0.000 −14.000 0.000",
    "B to C 8 ms 0.000 14.000 0.000 0.000 14.000 0.000",
    "C to D 2 ms 0.000 21.000 0.000 0.000 21.000 0.000",
    "Whole 12 ms 0.000 21.000 0.000 0.000 21.000 0.000",
  ]
}

test "a step's areas are those of its rounded values and multiples" {
  set_time_limit(2m)
  tab = open_tab("/")
  plot_text(tab, "table a 0 to 1 in 4\n1000 0.5*a -0.5*A a\n2000 0 0 0")
  place_cursors(tab, ["2", "4", "6"])
  expect area_rows_in(tab)[..2] == [
    "A to B 2 ms 0.167 −0.167 0.333 0.167 −0.167 0.333",
    "B to C 2 ms 0.334 −0.334 0.667 0.334 −0.334 0.667",
  ]
  tab.click("Paste or edit")
  expect tab.has_text(css(".editor"), "6 strengths will be rounded to 0.001 mT/m.")
}

test "a plain strength that lies on a half is measured as it's rounded, away from zero" {
  set_time_limit(2m)
  tab = open_tab("/")
  plot_text(tab, "1000 0.5005 -0.5005 0\n2000 0 0 0")
  place_cursors(tab, ["0", "2"])
  expect area_rows_in(tab) == ["A to B 2 ms 0.501 −0.501 0.000 0.501 −0.501 0.000"]
  tab.type("Area unit", "cycles/m")
  expect area_rows_in(tab) == ["A to B 2 ms 21.33 −21.33 0.00 21.33 −21.33 0.00"]
  tab.click("Paste or edit")
  expect tab.has_text(css(".editor"), "2 strengths will be rounded to 0.001 mT/m.")
}

test "the heading and the areas follow the unit, and the length doesn't" {
  set_time_limit(2m)
  tab = open_sample("One trapezoid")
  place_cursors(tab, ["0", "2"])
  as_before = ("mT/m·ms", "A to B 2 ms 24.000 0.000 0.000 24.000 0.000 0.000")
  expect (heading_in(tab), area_rows_in(tab).join("")) == as_before
  tab.type("Area unit", "cycles/m")
  expect heading_in(tab) == "cycles/m"
  expect area_rows_in(tab) == ["A to B 2 ms 1,021.86 0.00 0.00 1,021.86 0.00 0.00"]
  tab.type("Area unit", "mT/m·ms")
  expect (heading_in(tab), area_rows_in(tab).join("")) == as_before
}

test "areas in cycles per metre follow the tilt, and add up" {
  set_time_limit(2m)
  tab = open_sample("One trapezoid")
  place_cursors(tab, ["0", "2"])
  tab.type("Area unit", "cycles/m")
  tab.click("Sagittal")
  expect area_rows_in(tab) == ["A to B 2 ms 0.00 0.00 −1,021.86 1,021.86 0.00 0.00"]
  place_cursors(tab, ["4"])
  expect area_rows_in(tab) == [
    "A to B 2 ms 0.00 0.00 −1,021.86 1,021.86 0.00 0.00",
    "B to C 2 ms 0.00 0.00 −1,021.86 1,021.86 0.00 0.00",
    "Whole 4 ms 0.00 0.00 −2,043.72 2,043.72 0.00 0.00",
  ]
}

test "an hour of the strongest pulse is right to its last place in either unit" {
  set_time_limit(2m)
  tab = open_tab("/")
  plot_text(tab, "1000 1000 0 0\n3599999000 1000 0 0\n3600000000 0 0 0")
  place_cursors(tab, ["0", "3600000"])
  expect area_rows_in(tab)
    == ["A to B 60 min 3,599,999,000.000 0.000 0.000 3,599,999,000.000 0.000 0.000"]
  tab.type("Area unit", "cycles/m")
  expect area_rows_in(tab)
    == ["A to B 60 min 153,278,878,222.52 0.00 0.00 153,278,878,222.52 0.00 0.00"]
}
