import test_tabs { BrowserTab, becomes_true, css, open_blank_tab, open_tab, role, wait }
import ./views/reading {
  angles_in, breach_rows_in, enter, headline_in, height_of_line, long_pulse, open_sample,
  open_tilted, plot_text, points, position_in, read_off, verdict_in,
}

with test_tabs

test "the README's pulse trips, and passes once its first ramp is slower" {
  set_time_limit(2m)
  text = """
    name One pulse
    repeat 50
    period 5 ms
    time_us  read  phase  slice
    100      20    0      0
    1200     20    0      0
    1400     0     0      0
    """
  tab = open_tab("/")
  plot_text(tab, text)
  expect verdict_in(tab) == [
    "The X coil trips on slew rate at the very start",
    "It reaches 200.0 T/m/s, against a limit of 150: 200.0 from read.",
  ]

  plot_text(tab, text.replace("100", "200"))
  expect verdict_in(tab) == [
    "All three coils stay within their limits",
    "The closest is slew rate on X, at 67% of its limit.",
  ]
}

test "the README's tables pass, with two coils just at a limit" {
  text = """
    table pe -20 to 30 in 3        # evenly spaced, with both ends
    table dx 30 0 -21.2            # or listed
    200      dx    pe     0
    700      dx    pe     -0.5*pe
    900      0     0      0
    """
  tab = open_tab("/")
  plot_text(tab, text)
  expect tab.is_visible("4 corners every 900 µs, in 3 steps, played once")
  expect verdict_in(tab) == [
    "All three coils stay within their limits",
    "The closest is slew rate on X, at 100% of its limit.",
  ]
  expect tab.texts(css(".check-slew .peak")) == ["150.0", "150.0", "75.0"]
}

test "a reload keeps everything, and a second tab shares the limits but not the tilt" {
  set_time_limit(2m)
  tab = open_tab("/")
  plot_text(tab, "500 30 0 0\n900 0 0 0")
  tab.click("Sagittal")
  tab.click("Set per coil")
  enter(tab, "Strength limit of Z", "25")
  tab.reload()
  expect tab.texts(css(".meter.over")) == ["Z 30.00 120%"]

  other = open_tab("/")
  expect other.value("Strength limit of Z") == "25" and other.value("Tilt about Y") == "0"
}

test "however a person's own sequence is opened, it's checked at just the tilt that they entered" {
  set_time_limit(2m)
  is_tilted = each(false, true)
  way = each("at once", "after a sample", "after a reload", "in a new tab")
  var tab = open_tab("/")
  if is_tilted { tab.click("Sagittal") }
  plot_text(tab, "500 30 20 10\n900 0 0 0")
  match way {
    "after a sample" => tab.type("Sequence", "Hot seam")
    "after a reload" => tab.reload()
    "in a new tab" => tab = open_tab("/")
    else => {}
  }

  if tab.value("Sequence") != "" { tab.type("Sequence", "Yours: Pasted sequence") }
  expect tab.texts(css(".check-strength .peak"))
    == if is_tilted and way != "in a new tab" {
      ["10.00", "20.00", "30.00"]
    } else {
      ["30.00", "20.00", "10.00"]
    }
}

test "with storage full, it's still what was entered that's checked" {
  set_time_limit(2m)
  tab = open_tab("/")
  tab.set_storage_full(true)
  plot_text(tab, "500 30 0 0\n900 0 0 0")
  tab.click("Sagittal")
  enter(tab, "Strength limit", "25")
  expect tab.texts(css(".meter.over")) == ["Z 30.00 120%"]
}

test "damaged storage gives a sample and the usual limits" {
  tab = open_blank_tab()
  tab.store(:local, "limits", `{"window": 0}`)
  tab.store(:local, "own sequence", `"nonsense"`)
  tab.store(:session, "sample and tilt", `{"sample": null}`)
  tab.visit("/")
  expect tab.value("Heating window") == "20" and tab.value("Sequence") == "echo_planar"
}

test "a first visit has no tilt, and one that's entered outlasts plotting and a reload" {
  set_time_limit(2m)
  tab = open_tab("/")
  expect tab.value("Sequence") == "echo_planar" and angles_in(tab) == ["0", "0", "0"]
  expect verdict_in(tab) == [
    "All three coils stay within their limits",
    "The closest is slew rate on X, at 93% of its limit.",
  ]

  tab.type("Turn in plane", "30")
  tripped = "The X coil trips on slew rate at 4.15 ms"
  expect tab.is_visible(tripped) and angles_in(tab) == ["30", "0", "0"]
  tab.click("Paste or edit")
  tab.click("Plot it")
  expect tab.is_visible(tripped) and angles_in(tab) == ["30", "0", "0"]
  tab.reload()
  expect tab.is_visible(tripped) and angles_in(tab) == ["30", "0", "0"]
}

test "a tilt that an earlier version saved for its samples isn't put on a person's own sequence" {
  tab = open_blank_tab()
  tab.store(:local, "own sequence", `"400 45 0 0\n1400 45 0 0\n1800 0 0 0"`)
  tab.store(
    :session,
    "choice",
    `{"sample": null, "tilt": {"in_plane": 30, "about_x": 20}, "is_tilt_entered": false}`,
  )
  tab.visit("/")
  tab.type("Sequence", "Yours: Pasted sequence")
  expect angles_in(tab) == ["0", "0", "0"]
  expect headline_in(tab) == "The X coil trips on strength at 355 µs"
}

test "the area unit outlasts a reload and a change of sample, and every tab shares it" {
  set_time_limit(2m)
  tab = open_tab("/")
  expect tab.value("Area unit") == "millitesla_ms"
  tab.type("Area unit", "cycles/m")
  tab.reload()
  expect tab.value("Area unit") == "cycles"
  tab.type("Sequence", "One trapezoid")
  expect tab.value("Area unit") == "cycles"

  other = open_tab("/")
  expect other.value("Area unit") == "cycles"
  other.type("Area unit", "mT/m·ms")
  expect becomes_true(5s, () => tab.value("Area unit") == "millitesla_ms")
}

test "saved limits open in mT/m·ms if no unit was saved, or it can't be read" {
  set_time_limit(2m)
  tab = open_blank_tab()
  tab.store(:local, "limits", `{"x": {"strength": 33}, "window": 600}`)
  if each(false, true) { tab.store(:local, "area unit", `"furlongs"`) }
  tab.visit("/")
  expect tab.value("Area unit") == "millitesla_ms"
  expect tab.value("Strength limit of X") == "33" and tab.value("Heating window") == "0.6"
}

test "changing the unit leaves the verdict, the breaches, the meters, the cursors and the view" {
  set_time_limit(3m)
  tab = open_sample("Gradient echo")
  tab.type("Turn in plane", "-30")
  tab.click("Show me")
  tab.click("Add a cursor")
  tab.click("Over a limit (2)")
  shown = css(".banner, .meter, .breaches tr, .position, .time-axis span, .marked, .hairline")
  before = tab.texts(shown)
  expect tab.count(css(".marked, .hairline")) == 2
  for unit in ["cycles/m", "mT/m·ms"] {
    tab.type("Area unit", unit)
    expect tab.is_visible("The Y coil trips on slew rate at 2.0094 s, in step 252")
    expect tab.texts(shown) == before
  }
}

test "the keys that choose a unit don't move the view, add a cursor or lose the warning" {
  set_time_limit(2m)
  tab = open_tab("/")
  plot_text(tab, long_pulse)
  tab.click("Zoom in")
  tab.resize(360, 740)
  shown = css(".banner, .time-axis span, .cursor")
  before = tab.texts(shown)
  expect tab.has_text(css(".banner"), "If it kept repeating")
  for (key, unit) in [("right", "cycles"), ("left", "millitesla_ms"), ("c", "cycles")] {
    tab.press_in("Area unit", key)
    expect tab.value("Area unit") == unit and tab.texts(shown) == before
  }

  box = tab.bounding_box("Area unit")
  expect 0.0 <= box.x and box.x + box.width <= 360.0
}

test "the help lists the keys, and says what the area unit is" {
  tab = open_tab("/")
  tab.click("Help")
  expect tab.has_text(css("dialog"), "Add a cursor")
  expect tab.has_text(css("dialog"), "1 mT/m·ms is 42.577478 cycles/m, as for hydrogen.")
  tab.click("Close")
  expect tab.count(css("dialog")) == 0
}

test "Tab goes through the sidebar, the tables and the editor, and never sticks" {
  set_time_limit(2m)
  (opener, last) = each(
    ("Set per coil", "Add a cursor"),
    ("Add a cursor", "Remove cursor A"),
    ("Paste or edit", "Plot it"),
  )
  tab = open_sample("One trapezoid")
  tab.press_in(opener, "enter")
  var visited = List<Text>()
  while not visited.has(last) {
    tab.press("tab")
    name = tab.name_of(css(":focus"))
    expect visited.count(it => it == name) < 3
    visited.push(name)
  }
}

test "the page fits a phone" {
  tab = open_tilted()
  tab.resize(360, 740)
  for button in ["Set per coil", "Add a cursor", "Add a cursor"] {
    tab.click(button)
    expect not tab.overflows_horizontally(css("html"))
  }
}

test "nothing that's done at random breaks the page" {
  set_time_limit(3m)
  open_tilted().run_random_steps(40)
}

test "the most corners, repeated for an hour, still give up their one spike" {
  set_time_limit(3m)
  var text = "repeat 1800\n"
  for i in 1..20_000 {
    text.add("{i * 100} {if i == 12_345 { 41 } else { i % 7 }} {i % 5} {i % 3}\n")
  }

  tab = open_tab("/")
  tab.add_file("long.txt", "text/plain", "{text}2000000 0 0 0")
  tab.click("Paste or edit")
  tab.type(css("input[type=file]"), "long.txt")
  expect tab.is_visible("20,001 corners every 2 s, played 1,800 times.")
  tab.click("Plot it")
  expect position_in(tab) == "2 s of 60 min, repetition 1"
  expect tab.texts(css(".check-strength .peak")) == ["41.00", "4.00", "2.00"]
  tab.click("Whole sequence")
  expect read_off(tab, ".plot-strength", "x", [500.0]) == [41.0]
}

test "the arrow keys scroll whichever table has the focus, and not the plots" {
  set_time_limit(2m)
  tab = open_tilted()
  tab.resize(360, 740)
  for _ in 0..2 { tab.click("Add a cursor") }

  for (name, selector) in [("Areas", ".areas"), ("Over a limit (62)", ".breaches")] {
    tab.click(role(:tab, name))
    tab.focus(css(selector))
    scroll_to_last_column(tab, selector)
    expect position_in(tab) == "30 ms of 3 min, repetition 1"
  }

  // From a row's button, they still move the plots.
  tab.press_in("4.15 ms", "right")
  expect position_in(tab) == "30 ms of 3 min, repetitions 1–2"
}

// The browser scrolls smoothly, by its own clock, so this takes more presses on some runs.
fn scroll_to_last_column(tab: BrowserTab, selector: Str) {
  for _ in 0..100 {
    if tab.bounding_box(css("{selector} th:last-child")).x < 320.0 { return }
    tab.press("right")
  }

  panic("{selector} didn't scroll")
}

test "the gradient echo trips in its last steps when it's turned, and its table stays a table" {
  set_time_limit(3m)
  tab = open_sample("Gradient echo")
  expect verdict_in(tab) == [
    "All three coils stay within their limits",
    "The closest is slew rate on Y, at 80% of its limit.",
  ]

  tab.type("Turn in plane", "-30")
  expect tab.is_visible("The Y coil trips on slew rate at 2.0094 s, in step 252")
  expect breach_rows_in(tab) == [
    "2.0094 s 200 µs Y Slew rate 153.9 T/m/s 103% Steps 252–256, worst 256",
    "2.0098 s 200 µs Y Slew rate 153.9 T/m/s 103% Steps 252–256, worst 256",
  ]

  // The chart has a point for every 5° from −180°.
  wait(1s)
  limit = 100.0 - height_of_line(tab, ".hinge-in_plane .too-much")
  expect ((100.0 - points(tab, ".hinge-in_plane .load.coil-y")[30].1) / limit).round_to(2) == 1.03

  shown = css(".about span:first-child, .banner h2, .banner p, .meter, .breaches tr")
  answers = tab.texts(shown)
  expect answers[0] == "14 corners every 8 ms, in 256 steps, played 4 times"
  tab.click("Paste or edit")
  text = tab.value("Corner points")
  expect text.lines().has("table pe -24 to 24 in 256") and text.lines().size == 4 + 12
  tab.click("Plot it")
  tab.reload()
  expect tab.value("Sequence") == "" and tab.texts(shown) == answers
  tab.click("Paste or edit")
  tab.click("Download")
  expect tab.downloads().map(file => file.text()) == [text]
}

test "the echo-planar train can have as many steps as fit in 50,000 corners, and no more" {
  set_time_limit(3m)
  tab = open_tab("/")
  tab.click("Paste or edit")
  var text =
    tab.value("Corner points").replace("repeat 6000", "repeat 400\ntable pe -8 to 8 in 289")
  expect text.split_text(" -8.000 ").list().size == 3
  text = text.replace(" -8.000 ", " pe ")
  tab.add_file("290.txt", "text/plain", text.replace("in 289", "in 290"))
  tab.add_file("289.txt", "text/plain", text)
  tab.type(css("input[type=file]"), "290.txt")
  expect tab.is_visible("Line 177: Corners times steps can be up to 50,000.")
  expect tab.is_disabled("Plot it")

  tab.type(css("input[type=file]"), "289.txt")
  tab.click("Replace it")
  tab.click("Plot it")
  expect tab.is_visible("173 corners every 30 ms, in 289 steps, played 400 times")
  expect tab.is_visible("All three coils stay within their limits")
  expect tab.texts(css(".check-slew .coil-y .peak")) == ["133.3"]
  tab.type("Turn in plane", "30")
  expect tab.is_visible("The X coil trips on slew rate at 4.15 ms, in step 1")
  expect breach_rows_in(tab)[0] == "4.15 ms 50 µs X Slew rate 181.2 T/m/s 121% Steps 1–289, worst 1"
}
