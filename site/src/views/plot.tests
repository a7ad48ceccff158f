import test_tabs { BrowserTab, css, open_tab, role }
import ../rules/sketches { six_steps }
import ./reading {
  area_rows_in, enter, height_of_line, open_sample, open_tilted, path, place_cursors, plot_text,
  point_along, position_in, read_off, value_at_height,
}

with test_tabs

test "the trapezoid's four curves are drawn to their scales" {
  tab = open_sample("One trapezoid")

  // The view is 2 ms wide. These are 400 µs, 1 ms, 1.6 ms and 1.9 ms.
  places = [200.0, 500.0, 800.0, 950.0]
  expect read_off(tab, ".plot-strength", "x", places) == [10.0, 20.0, 10.0, 0.0]
  expect read_off(tab, ".plot-slew", "x", places) == [100.0, 0.0, -100.0, 0.0]
  expect read_off(tab, ".plot-heating", "x", places) == [0.4, 3.4, 4.7, 4.8]
  expect read_off(tab, ".plot-area", "x", places) == [0.5, 12.0, 23.5, 24.0]
  expect read_off(tab, ".plot-strength", "y", places) == [0.0, 0.0, 0.0, 0.0]
  expect tab.texts(css(".time-axis span")) == ["0", "500 µs", "1 ms", "1.5 ms", "2 ms"]

  limit = height_of_line(tab, ".plot-slew .limit.coil-x")
  expect value_at_height(tab, ".plot-slew", limit).round() == 150.0
  expect path(tab, ".plot-slew .stripes.coil-x") == ""
}

test "the pointer reads every curve, and the area counts from the first repetition in view" {
  tab = open_sample("One trapezoid")
  tab.click("Whole sequence")
  tab.click("One repetition")
  point_along(tab, ".stage", 0.5)
  expect tab.texts(css(".hairline")) == ["5 ms"]
  expect tab.texts(css(".readout.coil-x")) == ["X 20.00", "X 0.0", "X 7.53", "X 12.000"]
  expect tab.has_text(css(".plot-area figcaption"), "since repetition 3 began")

  tab.hover("Show me")
  expect tab.count(css(".hairline")) == 0
}

test "in a second pass, the curves repeat by the pass, and the area counts from its repetition" {
  set_time_limit(2m)
  tab = open_tab("/")
  plot_text(tab, "repeat 2\n{six_steps}")
  enter(tab, "Heating window", "4")
  tab.click("Whole sequence")
  place_cursors(tab, ["12.7"])
  expect tab.texts(css(".readout.coil-y")) == ["Y −20.00", "Y 100.0", "Y 14.35", "Y 9.000"]

  area = css(".plot-area .readout.coil-y")
  tab.type("Area unit", "cycles/m")
  expect tab.texts(area) == ["Y 383.20"]

  tab.click("One repetition")
  expect position_in(tab) == "2 ms of 24 ms, repetition 7, step 1"
  for (unit, figure) in [("cycles/m", "Y −510.93"), ("mT/m·ms", "Y −12.000")] {
    tab.type("Area unit", unit)
    expect tab.texts(area) == [figure]
    expect tab.texts(css(".plot-area .muted")) == ["{unit} since repetition 7 began"]
  }
}

test "a tab gives each coil a lane of its own" {
  tab = open_sample("One trapezoid")
  tab.type("Turn in plane", "30")
  tab.click(role(:tab, "Slew rate"))
  expect tab.texts(css("figcaption > b")) == ["X slew rate", "Y slew rate", "Z slew rate"]
  expect read_off(tab, ".plot:nth-of-type(2)", "y", [200.0, 800.0]) == [50.0, -50.0]
}

test "the curves can be read with only the keyboard" {
  tab = open_sample("One trapezoid")
  tab.press("tab")
  tab.press("c")
  enter(tab, "Cursor A", "1")
  expect tab.texts(css(".readout.coil-x")) == ["X 20.00", "X 0.0", "X 3.37", "X 12.000"]
}

test "all that the pointer reads at a moment, the newest cursor in view reads too" {
  set_time_limit(2m)
  tab = open_tilted()
  tab.click("Zoom in")
  for (letter, share) in [("A", 0.9), ("B", 0.1), ("C", 0.5)] {
    point_along(tab, ".stage", share)
    pointed = tab.texts(css(".readout, .hairline"))
    time = tab.texts(css(".hairline"))[0].cut(' ').0
    tab.hover("Show me")
    tab.press_in("Zoom in", "c")
    enter(tab, "Cursor {letter}", time)
    expect tab.texts(css(".readout, .hairline")) == pointed
  }

  enter(tab, "Cursor C", "1000")
  expect tab.texts(css(".hairline")) == ["{tab.value("Cursor B")} ms"]
}

test "the running area's label, scale and figures follow the unit, and the other plots don't" {
  set_time_limit(3m)
  tab = open_sample("Gradient echo")
  tab.type("Area unit", "cycles/m")
  place_cursors(tab, ["0", "2"])
  expect area_rows_in(tab) == ["A to B 2 ms −340.62 −408.74 306.56 −340.62 −408.74 306.56"]
  expect tab.texts(css(".plot-area .muted")) == ["cycles/m since repetition 1 began"]
  expect tab.texts(css(".plot-area .readout")) == ["X −340.62", "Y −408.74", "Z 306.56"]

  // Z ends the repetition at 15.2 mT/m·ms, or 647.18 cycles/m.
  expect tab.texts(css(".plot-area .tick")) == ["0", "500"]
  expect value_at_height(tab, ".plot-area", 0.0) > 647.0
  expect read_off(tab, ".plot-area", "z", [900.0])[0].round() == 647.0

  others = other_plots(tab)
  tab.type("Area unit", "mT/m·ms")
  expect other_plots(tab) == others
  expect tab.texts(css(".plot-area .muted")) == ["mT/m·ms since repetition 1 began"]
  expect tab.texts(css(".plot-area .readout")) == ["X −8.000", "Y −9.600", "Z 7.200"]
  expect tab.texts(css(".plot-area .tick")) == ["−10", "0", "10"]
}

fn other_plots(tab: BrowserTab) -> List<Text> {
  plots = [".plot-strength", ".plot-slew", ".plot-heating"]
  plots.flat_map(plot => tab.texts(css(plot)) + [path(tab, "{plot} .trace.coil-z")])
}

test "in a lane of its own and a later repetition, a figure in cycles/m has its own last place" {
  set_time_limit(2m)
  tab = open_sample("One trapezoid")
  tab.type("Area unit", "cycles/m")
  tab.click(role(:tab, "Running area"))
  tab.click("Whole sequence")
  tab.click("One repetition")

  // 3 µs up the ramp, the area is 0.00045 mT/m·ms.
  place_cursors(tab, ["4.303"])
  expect tab.texts(css(".readout")) == ["X 0.02", "Y 0.00", "Z 0.00"]
  expect tab.texts(css(".plot .muted")) == List.filled(3, "cycles/m since repetition 3 began")
  expect read_off(tab, ".plot:nth-of-type(1)", "x", [950.0])[0].round() == 1022.0
}

test "an hour of the strongest pulse, in cycles/m, can be read on a phone" {
  set_time_limit(2m)
  tab = open_tab("/")
  plot_text(tab, "1000 -1000 0 0\n3599999000 -1000 0 0\n3600000000 0 0 0")
  tab.resize(360, 740)
  tab.type("Area unit", "cycles/m")
  place_cursors(tab, ["3600000"])
  expect tab.texts(css(".plot-area .readout")) == ["X −153,278,878,222.52", "Y 0.00", "Z 0.00"]
  expect tab.texts(css(".plot-area .tick")) == ["−150G", "−100G", "−50G", "0"]
  expect not tab.overflows_horizontally(css(".plot-area .readout.coil-x"))
  expect not tab.overflows_horizontally(css(".plot-area figcaption"))
}

// Each figure is whole, on the screen and inside its own caption, and clear of all the rest there.
// Nor is any other label on the plots cut off.
fn expect_whole_figures(tab: BrowserTab, screen_width: Int) {
  expect not tab.overflows_horizontally(css("html, figcaption, figcaption span"))
  scope = tab.bounding_box(css(".scope"))
  for label in tab.bounding_boxes(css(".stage span")) {
    expect scope.x <= label.x and label.x + label.width <= scope.x + scope.width
  }

  for n in 1..=tab.count(css(".plot")) {
    plot = ".plot:nth-of-type({n})"
    (caption, paper) =
      (tab.bounding_box(css("{plot} figcaption")), tab.bounding_box(css("{plot} .paper")))
    parts = tab.bounding_boxes(css("{plot} figcaption > b, {plot} .muted, {plot} .readout"))
    for i, part in parts {
      expect part.x >= 0.0 and part.x + part.width <= F64(screen_width)
      expect part.y >= caption.y - 0.5 and part.y + part.height <= paper.y + 0.5
      expect parts[..i].all(other => not other.overlaps(part))
    }
  }
}

test "the running areas of the diffusion lobes show whole on a phone" {
  set_time_limit(2m)
  tab = open_sample("Diffusion lobes")
  tab.resize(360, 740)
  tab.type("Area unit", "cycles/m")
  tab.click("Whole sequence")
  place_cursors(tab, ["300000"])
  expect tab.texts(css(".plot-area .readout"))
    == ["X 110,009,558.78", "Y 111,462,499.25", "Z 124,794,588.02"]
  expect_whole_figures(tab, 360)
}

test "an hour of the strongest pulse on all three coils shows whole at any width" {
  set_time_limit(2m)
  tab = open_tab("/")
  plot_text(tab, "1000 -1000 -1000 -1000\n3599999000 -1000 -1000 -1000\n3600000000 0 0 0")
  tab.type("Area unit", "cycles/m")
  tab.click("Whole sequence")
  place_cursors(tab, ["3600000"])
  for pixels in [360, 390, 600, 900] {
    tab.resize(pixels, 740)
    expect tab.texts(css(".plot-area .readout"))
      == ["X", "Y", "Z"].map(coil => "{coil} −153,278,878,222.52")
    expect_whole_figures(tab, pixels)
  }
}

test "the longest of every figure over a plot shows whole, in any unit, tab and width" {
  set_time_limit(3m)
  unit = each("mT/m·ms", "cycles/m")

  // The first has the largest areas. The second has the steepest ramps and a repetition's longest
  // number, and the third has the longest times on its marked stretch, at the very end.
  (text, goes_to) = each(
    ("1000 -1000 -1000 -1000\n3599999000 -1000 -1000 -1000\n3600000000 0 0 0", "Whole sequence"),
    ("repeat 1200000000\n1 -1000 -1000 -1000\n2 -1000 -1000 -1000\n3 0 0 0", "Whole sequence"),
    ("3599999997 0 0 0\n3599999998 1 0 0\n3599999999 0 0 0", "Show me"),
  )
  tab = open_tab("/")
  plot_text(tab, text)
  tab.type("Turn in plane", "10")
  enter(tab, "Heating window", "3599999.999")
  tab.type("Area unit", unit)
  tab.click(goes_to)
  if text.starts_with("repeat") {
    tab.click("Zoom in")
    for _ in 0..5 { tab.press("right") }
  }

  place_cursors(tab, ["3599999.998"])
  for plots in ["All", "Running area"] {
    tab.click(role(:tab, plots))
    for pixels in [360, 420, 480, 540, 599, 600, 700, 899, 900, 1000, 1100, 1400] {
      tab.resize(pixels, 740)
      expect tab.count(css(".hairline")) == 1
      expect_whole_figures(tab, pixels)
    }
  }
}

test "the plots hold still as the pointer goes from short figures to long ones" {
  set_time_limit(2m)
  tab = open_sample("Diffusion lobes")
  tab.type("Area unit", "cycles/m")
  tab.click("Whole sequence")
  for pixels in [360, 600, 1000] {
    tab.resize(pixels, 900)
    tab.hover("Show me")
    sizes = tab.bounding_boxes(css(".paper")).map(box => box.height)
    for share in [0.001, 0.99] {
      point_along(tab, ".stage", share)
      expect tab.bounding_boxes(css(".paper")).map(box => box.height) == sizes
    }
  }
}
