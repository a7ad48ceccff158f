import test_tabs { BrowserTab, css, open_tab }
import ../rules/sketches { six_steps }
import ./reading {
  breach_rows_in, enter, long_pulse, open_sample, plot_text, position_in, verdict_in,
}

with test_tabs

test "a sequence that passes flat trips once it's turned, and the page says why" {
  tab = open_sample("Echo-planar train")
  expect verdict_in(tab) == [
    "All three coils stay within their limits",
    "The closest is slew rate on X, at 93% of its limit.",
  ]
  expect tab.has_text(css(".breaches"), "Nothing goes over.")

  // Read falls at 140 T/m/s while the first blip rises at 120, so X gets 140 cos 30° + 120 sin 30°.
  tab.type("Turn in plane", "30")
  expect verdict_in(tab) == [
    "The X coil trips on slew rate at 4.15 ms",
    "It reaches 181.2 T/m/s, against a limit of 150: 121.2 from read, 60.0 from phase. Also over: Y slew rate.",
  ]
  expect breach_rows_in(tab)[..2] == [
    "4.15 ms 50 µs X Slew rate 181.2 T/m/s 121% In every repetition",
    "4.2 ms 50 µs Y Slew rate 173.9 T/m/s 116% In every repetition",
  ]

  tab.click("4.2 ms")
  expect tab.texts(css(".marked")) == ["4.2 ms to 4.25 ms"]
  tab.click("Show me")
  expect tab.texts(css(".marked")) == ["4.15 ms to 4.2 ms"]
}

test "a peak of strength is put down to the axes that make it" {
  tab = open_sample("Diffusion lobes")
  tab.type("Turn in plane", "45")
  expect verdict_in(tab) == [
    "The Y coil trips on strength at 4.565 ms",
    "It reaches 42.43 mT/m, against a limit of 40: 21.21 from read, 21.21 from phase. Also over: X slew rate, Y slew rate, Y heating.",
  ]
}

test "the verdict ends with the meter's peak, though Show me goes to the first stretch" {
  set_time_limit(2m)
  tab = open_sample("Gradient echo")
  tab.type("Turn in plane", "-30")
  expect verdict_in(tab)[1].ends_with(". At its worst it reaches 153.9 T/m/s.")
  expect tab.texts(css(".check-slew .coil-y .peak")) == ["153.9"]
  tab.click("Show me")
  expect tab.texts(css(".marked")) == ["2.0094 s to 2.0096 s"]
}

test "a peak that's too little over to show has a > in the verdict and the row, but its parts don't" {
  set_time_limit(2m)
  tab = open_sample("One trapezoid")
  tab.type("Turn in plane", "30")
  tab.type("Tilt about X", "25")
  tab.click("Set per coil")
  enter(tab, "Strength limit of Y", "9.063")
  expect verdict_in(tab) == [
    "The Y coil trips on strength at 499 µs",
    "It reaches >9.063 mT/m, against a limit of 9.063: 9.063 from read.",
  ]
  expect breach_rows_in(tab) == ["499 µs 1.002 ms Y Strength >9.063 mT/m >100% In every repetition"]
}

test "heat that's a little over has the same three places in the verdict, the meter and the row" {
  tab = open_tab("/")
  plot_text(tab, "300 24.004 0 0\n30300 24.004 0 0\n30600 0 0 0")
  expect verdict_in(tab) == [
    "The X coil trips on heating at 20.255 ms",
    "Its hottest window reaches 24.004 mT/m rms, against a limit of 24, and lies in repetition 1.",
  ]
  expect tab.texts(css(".meter.over .peak")) == ["24.004"]
  expect breach_rows_in(tab) == [
    "20.255 ms — X Heating 24.004 mT/m rms >100% Worst window, 300 µs to 20.3 ms, lies in repetition 1",
  ]
}

test "a window that straddles two repetitions is found and shown" {
  tab = open_sample("Hot seam")
  enter(tab, "Heating window", "15")

  // The two lobes just fill the window, and each is worth 7 ms at 33 mT/m: 33 × √(14 / 15).
  expect verdict_in(tab) == [
    "The Z coil trips on heating at 51.234 ms",
    "Its hottest window reaches 31.88 mT/m rms, against a limit of 24, and straddles repetitions 1 and 2.",
  ]
  expect breach_rows_in(tab) == [
    "51.234 ms — Z Heating 31.88 mT/m rms 133% Worst window, 42.5 ms to 57.5 ms, straddles repetitions 1 and 2",
  ]
  tab.click("Show me")
  expect tab.texts(css(".marked")) == ["42.5 ms to 57.5 ms"] and tab.count(css(".seam")) == 1
}

test "an axis that works against a peak counts as negative" {
  tab = open_sample("Diffusion lobes")
  tab.type("Turn in plane", "30")
  tab.click("Set per coil")
  enter(tab, "Strength limit of X", "10")
  expect tab.has_text(
    css(".banner"),
    "10.98 mT/m, against a limit of 10: 25.98 from read, −15.00 from phase.",
  )
}

fn warnings_in(tab: BrowserTab) -> List<Text> { tab.texts(css(".banner .warning")) }

test "one repetition passes, with a warning that more would trip" {
  set_time_limit(2m)
  tab = open_tab("/")
  plot_text(tab, long_pulse)
  expect verdict_in(tab) == [
    "All three coils stay within their limits",
    "The closest is slew rate on X, at 80% of its limit.",
    "If it kept repeating, the X coil would trip on heating at 14.801 ms.",
  ]
  expect tab.texts(css(".check-heating .coil-x .peak")) == ["19.17"]
  expect tab.count(css(".banner.trips, .meter.over")) == 0 and tab.is_visible("Over a limit (0)")
  expect position_in(tab) == "10 ms of 10 ms, repetition 1"

  tab.type("Turn in plane", "90")
  expect warnings_in(tab)
    == ["If it kept repeating, the Y coil would trip on heating at 14.801 ms."]

  // However long it plays, it never gets past 30 × √(8.167 / 10), which is 27.11.
  plots = tab.bounding_box(css(".stage"))
  enter(tab, "Heating limit", "27.2")
  expect warnings_in(tab).is_empty() and tab.bounding_box(css(".stage")) == plots
}

test "a sequence that's longer than the window is warned of its seam, until it really repeats" {
  set_time_limit(2m)
  lobes =
    "250 30 0 0\n8250 30 0 0\n8500 0 0 0\n41500 0 0 0\n41750 30 0 0\n49750 30 0 0\n50000 0 0 0"
  tab = open_tab("/")
  plot_text(tab, lobes)
  expect tab.is_visible("All three coils stay within their limits")
  expect warnings_in(tab)
    == ["If it kept repeating, the X coil would trip on heating at 54.801 ms."]

  plot_text(tab, "repeat 2\n{lobes}")
  expect tab.is_visible("The X coil trips on heating at 54.801 ms") and warnings_in(tab).is_empty()
}

test "a stepped sequence that passes is metered over all of its steps" {
  set_time_limit(2m)
  tab = open_tab("/")
  plot_text(tab, six_steps)
  expect tab.is_visible("5 corners every 2 ms, in 6 steps, played once")
  expect tab.is_visible("All three coils stay within their limits") and warnings_in(tab).is_empty()
  expect tab.texts(css(".meter.coil-y .peak")) == ["30.00", "150.0", "7.76"]

  plot_text(tab, "repeat 300000\n{six_steps}")
  expect tab.is_visible("5 corners every 2 ms, in 6 steps, played 300,000 times")
  expect position_in(tab) == "2 ms of 60 min, repetition 1, step 1"
}

test "a heating window runs from the last step into the first of the next pass" {
  set_time_limit(2m)
  lobes = "period 10 ms\ntable d 30 0 0 30\n250 d 0 0\n8250 d 0 0\n8500 0 0 0"
  tab = open_tab("/")
  plot_text(tab, lobes)
  enter(tab, "Heating window", "18.5")
  expect tab.is_visible("All three coils stay within their limits")
  expect tab.texts(css(".check-heating .coil-x .peak")) == ["19.93"]
  expect warnings_in(tab)
    == ["If it kept repeating, the X coil would trip on heating at 43.841 ms, in step 1."]

  plot_text(tab, "repeat 2\n{lobes}")
  expect tab.is_visible("The X coil trips on heating at 43.841 ms, in step 1")
  expect breach_rows_in(tab) == [
    "43.841 ms — X Heating 28.19 mT/m rms 117% Worst window, 30 ms to 48.5 ms, straddles repetitions 4 and 5",
  ]
}

test "a late window's repetitions have commas, in the verdict and under Where" {
  set_time_limit(2m)
  tab = open_tab("/")
  plot_text(tab, "table pe 0 to 40 in 4096\n300 pe 0 0\n5000 pe 0 0\n5300 0 0 0")
  expect verdict_in(tab)[1].ends_with(", and spans repetitions 4,093 to 4,096.")
  expect tab.texts(css(".place"))[0].ends_with(", spans repetitions 4,093 to 4,096")
}
