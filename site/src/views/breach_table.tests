import test_tabs { BrowserTab, css, open_tab }
import ../rules/samples { Sample }
import ../rules/sketches { six_steps }
import ./reading {
  breach_row, breach_rows_in, enter, headline_in, long_pulse, open_sample, plot_text, verdict_in,
}

with test_tabs

test "a heating row begins when its coil first overheats, and leads to its worst window" {
  tab = open_tab("/")
  plot_text(tab, "repeat 1000\n{long_pulse}")
  enter(tab, "Heating window", "1000")
  expect breach_rows_in(tab) == [
    "783.167 ms — X Heating 27.11 mT/m rms 113% Worst window, 0 to 1 s, spans repetitions 1 to 100",
  ]
  tab.click("783.167 ms")
  expect tab.texts(css(".marked")) == ["0 to 1 s"]
  expect tab.attribute("783.167 ms", "aria-current") == "true"
}

test "a heating row is sorted by when it begins, and as if it lasted no time" {
  tab = open_tab("/")
  plot_text(tab, "repeat 2\n{long_pulse}9000 0 0 0\n9050 0 10 0\n9150 0 0 0")
  expect tab.is_visible("The Y coil trips on slew rate at 9 ms")
  expect breach_rows_in(tab) == [
    "9 ms 50 µs Y Slew rate 200.0 T/m/s 133% In every repetition",
    "14.801 ms — X Heating 27.11 mT/m rms 113% Worst window, 0 to 20 ms, straddles repetitions 1 and 2",
  ]

  tab.click("Lasts")
  expect tab.texts(css(".breaches .row-link")) == ["14.801 ms", "9 ms"]
  tab.click("Lasts")
  expect tab.texts(css(".breaches .row-link")) == ["9 ms", "14.801 ms"]
}

test "the rows can be sorted by how far over they are, in either direction" {
  tab = open_tab("/")
  plot_text(tab, "100 20 0 0\n1000 20 0 0\n1050 0 0 0\n2000 0 0 0\n2400 0 50 0\n2800 0 0 0")
  percents = css(".breaches .over")
  expect tab.texts(css(".breaches .row-link")) == ["0", "1 ms", "2.32 ms"]
  expect tab.texts(percents) == ["133%", "267%", "125%"]
  tab.click("Of limit")
  expect tab.texts(percents) == ["125%", "133%", "267%"]
  tab.click("Of limit")
  expect tab.texts(percents) == ["267%", "133%", "125%"]
}

test "all of a heating row can be read in a window 1,440 pixels wide" {
  tab = open_sample("Hot seam")
  tab.resize(1440, 900)
  enter(tab, "Heating window", "15")
  expect breach_rows_in(tab) == [
    "51.234 ms — Z Heating 31.88 mT/m rms 133% Worst window, 42.5 ms to 57.5 ms, straddles repetitions 1 and 2",
  ]
  expect is_all_readable(tab)
  tab.click("51.234 ms")
  expect tab.texts(css(".marked")) == ["42.5 ms to 57.5 ms"]
}

test "all of a heating row can be read even if its times are minutes long" {
  tab = open_tab("/")
  tab.resize(1440, 900)
  plot_text(
    tab,
    "repeat 2\n1200123456 0 0 0\n1200123706 30 0 0\n1799999750 30 0 0\n1800000000 0 0 0",
  )
  enter(tab, "Heating window", "900000.001")
  expect tab.is_visible("Over a limit (1)")
  expect is_all_readable(tab)
}

fn is_all_readable(tab: BrowserTab) -> Bool {
  not tab.overflows_horizontally(css(".breaches"))
    and [1, 2, 3, 4, 5, 6, 7].all(
      n => not tab.overflows_horizontally(css("{breach_row} > :nth-child({n})"))
    )
}

test "whatever trips, the table's first row begins at the time in the verdict's headline" {
  set_time_limit(3m)
  tab = open_tab("/")
  tab.type("Turn in plane", each("0", "40"))
  var checks = Set<Text>()
  for (check, limit) in [("Heating", "6"), ("Slew rate", "80"), ("Strength", "9")] {
    enter(tab, "{check} limit", limit)
    for sample in Sample.all {
      tab.type("Sequence", sample.title)
      (cause, some(time)) = headline_in(tab).cut_text(" at ") else continue
      (when, step) = time.cut_text(", in step ")
      expect (step is not none) == (sample == :gradient_echo)
      expect tab.texts(css(".breaches .row-link"))[0] == when.replace("the very start", "0")
      checks.add(cause.cut_text(" on ").1 else "")
    }
  }

  expect checks.size == 3
}

test "steps share a row, which begins with the first stretch and leads to the worst" {
  set_time_limit(2m)
  tab = open_tab("/")
  plot_text(tab, six_steps)
  enter(tab, "Strength limit", "15")
  expect verdict_in(tab) == [
    "The Y coil trips on strength at 150 µs, in step 1",
    "It reaches 20.00 mT/m, against a limit of 15: 20.00 from phase. At its worst it reaches 30.00 mT/m.",
  ]
  expect breach_rows_in(tab) == ["150 µs 600 µs Y Strength 30.00 mT/m 200% Steps 1, 5–6, worst 6"]
  expect tab.is_visible("Over a limit (1)")
  tab.click("150 µs")
  expect tab.texts(css(".marked")) == ["10.1 ms to 10.8 ms"]
  tab.click("Show me")
  expect tab.texts(css(".marked")) == ["150 µs to 750 µs"]

  enter(tab, "Strength limit", "25")
  expect breach_rows_in(tab) == ["10.166 ms 568 µs Y Strength 30.00 mT/m 120% Step 6"]

  enter(tab, "Strength limit", "15")
  plot_text(tab, six_steps.replace("-20 to 30 in 6", "20 0 30 0 -30 0 20 0 20 20"))
  expect breach_rows_in(tab)
    == ["150 µs 600 µs Y Strength 30.00 mT/m 200% Steps 1, 3, 5, 7 and 2 more, worst 3"]
}

test "a steep stretch ends with its repetition, and each coil has its own rows" {
  tab = open_tab("/")
  plot_text(tab, "table dx 30 0 21.213\ntable dy 0 30 21.213\n100 dx dy 0\n900 dx dy 0\n1000 0 0 0")
  expect tab.is_visible("The X coil trips on slew rate at the very start, in step 1")
  expect breach_rows_in(tab) == [
    "0 100 µs X Slew rate 300.0 T/m/s 200% Steps 1, 3, worst 1",
    "900 µs 100 µs X Slew rate 300.0 T/m/s 200% Steps 1, 3, worst 1",
    "1 ms 100 µs Y Slew rate 300.0 T/m/s 200% Steps 2–3, worst 2",
    "1.9 ms 100 µs Y Slew rate 300.0 T/m/s 200% Steps 2–3, worst 2",
  ]
}
