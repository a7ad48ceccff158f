import json
import test_tabs { css, open_blank_tab, open_tab }
import ./reading { headline_in, plot_text, position_in }

with test_tabs

const spike = "name Spike\nrepeat 60000\nperiod 10 ms\n100 0 45 0\n400 0 0 0\n"

test "pasted corners are checked, and can be come back to" {
  tab = open_tab("/")
  tab.click("Paste or edit")
  tab.type("Corner points", spike)
  expect tab.is_visible("4 corners every 10 ms, played 60,000 times.")
  tab.click("Plot it")
  expect tab.texts(css(".meter.over")) == ["Y 45.00 113%", "Y 450.0 300%"]
  expect tab.is_visible("The Y coil trips on slew rate at the very start")

  tab.type("Sequence", "Spiral readout")
  expect tab.count(css(".meter.over")) == 0
  tab.type("Sequence", "Yours: Spike")
  tab.click("Paste or edit")
  tab.click("Download")
  expect tab.downloads().map(file => file.text()) == [spike]
}

test "a spreadsheet's empty cells, exponents and minus signs are read" {
  tab = open_tab("/")
  plot_text(tab, "table\tpe\t1\t\t3\nperiod 0.25e1 ms\n100\tpe\t\t−0.5*pe\t0\n200 0 0 0")
  expect tab.is_visible("4 corners every 2.5 ms, in 2 steps, played once")
  expect tab.texts(css(".check-strength .peak")) == ["3.00", "1.50", "0.00"]
}

test "the last name that isn't blank is cut short and kept, and the editor says what it replaces" {
  tab = open_tab("/")
  plot_text(tab, "name First\n100 1 0 0\n200 0 0 0")
  ten = "abcdefghij"
  tab.click("Paste or edit")
  tab.type("Corner points", "name Old\nname {ten.repeat(7)}\nname\n100 2 0 0\n200 0 0 0")
  expect tab.is_visible("3 corners in 200 µs, played once. This will replace your saved “First”.")
  tab.click("Plot it")
  expect tab.texts(css("option[value='']")) == ["Yours: {ten.repeat(6)}"]
}

test "a mistake can't be plotted, and a draft outlasts Escape but not Cancel" {
  tab = open_tab("/")
  tab.click("Paste or edit")
  tab.type("Corner points", "9 1 0 0\n20 x 0 0")
  expect tab.is_visible("Line 2: “x” isn't a number.") and tab.is_disabled("Plot it")

  tab.press_in("Cancel", "escape")
  tab.click("Paste or edit")
  expect tab.value("Corner points") == "9 1 0 0\n20 x 0 0"
  tab.click("Cancel")
  tab.click("Paste or edit")
  expect tab.value("Corner points").starts_with("name Echo-planar train\nrepeat 6000\n")
}

test "a file is opened unless it isn't text, and even a silent microsecond can be plotted" {
  tab = open_tab("/")
  tab.add_file("scan.bin", "application/octet-stream", [0xff, 0xfe, 0x00])
  tab.add_file("quiet.csv", "text/csv", "1,0.0001,0,0")
  tab.click("Paste or edit")
  tab.type(css("input[type=file]"), "scan.bin")
  expect tab.is_visible("scan.bin isn't a text file of up to 4 MB.")
  tab.type(css("input[type=file]"), "quiet.csv")
  expect tab.has_text(css(".editor"), "1 strength will be rounded")
  tab.click("Plot it")
  expect tab.is_visible("All three coils stay within their limits")
  expect position_in(tab) == "1 µs of 1 µs, repetition 1"
}

test "corners can be typed and plotted with only the keyboard" {
  tab = open_tab("/")
  tab.press_in("Paste or edit", "enter")
  tab.type("Corner points", spike)
  for _ in 0..4 { tab.press("tab") }

  expect tab.is_focused("Plot it") and tab.value("Corner points") == spike
  tab.press("enter")
  expect tab.is_visible("4 corners every 10 ms, played 60,000 times")
}

test "corners that are pasted on a first visit are checked with no tilt" {
  tab = open_tab("/")
  plot_text(tab, "time_us x y z\n400 45 0 0\n1400 45 0 0\n1800 0 0 0")
  expect headline_in(tab) == "The X coil trips on strength at 355 µs"
}

test "plotting the opening sample unchanged leaves its verdict and its tilt" {
  tab = open_tab("/")
  opening = tab.texts(css(".banner h2, .banner p, .mixes li"))
  tab.click("Paste or edit")
  tab.click("Plot it")
  expect tab.texts(css(".banner h2, .banner p, .mixes li")) == opening
}

test "the browser asks before a reload throws a draft away" {
  tab = open_tab("/")
  tab.click("Paste or edit")
  tab.type("Corner points", spike)
  tab.reload()
  expect tab.browser_messages() == ["Leave site?"]
}

test "a file doesn't replace a draft without asking" {
  tab = open_tab("/")
  tab.add_file("other.csv", "text/csv", "1,0,0,0")
  tab.click("Paste or edit")
  tab.type("Corner points", spike)
  tab.type(css("input[type=file]"), "other.csv")
  tab.click("Keep my text")
  expect tab.value("Corner points") == spike
  tab.type(css("input[type=file]"), "other.csv")
  tab.click("Replace it")
  expect tab.value("Corner points") == "1,0,0,0"
}

test "whatever is done next, a draft is kept or the person is asked, and only if it's been edited" {
  set_time_limit(2m)
  is_edited = each(true, false)
  step = each("reload", "escape and reload", "another sample", "another tab saves", "open a file")
  tab = open_tab("/")
  tab.add_file("other.csv", "text/csv", "1,0,0,0")
  tab.click("Paste or edit")
  if is_edited { tab.type("Corner points", spike) }
  if step is "escape and reload" | "another sample" { tab.press("escape") }
  match step {
    "another sample" => tab.type("Sequence", "Hot seam")
    "another tab saves" => tab.store(:local, "own sequence", `"1 0 0 0"`)
    "open a file" => tab.type(css("input[type=file]"), "other.csv")
    else => tab.reload()
  }

  was_asked = not tab.browser_messages().is_empty() or tab.count(css("dialog.confirm")) == 1
  if tab.count(css("dialog")) == 0 { tab.click("Paste or edit") }
  expect (was_asked or tab.value("Corner points") == spike) == is_edited
}

test "nothing is asked at a download, or once a draft has been plotted or canceled" {
  tab = open_tab("/")
  tab.click("Paste or edit")
  tab.type("Corner points", spike)
  tab.click("Download")
  expect tab.downloads().map(file => file.text()) == [spike]
  tab.click(each("Plot it", "Cancel"))
  tab.reload()
  expect tab.browser_messages().is_empty()
}

test "saved corners that can't be read are still there to mend" {
  tab = open_tab("/")
  tab.store(:local, "own sequence", `"100 20 0 0"`)
  tab.click("Paste or edit")
  expect tab.value("Corner points") == "100 20 0 0"
  expect tab.is_visible("Line 1: The last corner has to bring every axis back to 0.")
}

test "a header behind a # can't be plotted until it's mended, whether it's pasted or was saved" {
  set_time_limit(2m)
  soak = "# time_ms read phase slice\n300 30 0 0\n700 30 0 0\n1000 0 0 0"
  was_saved = each(false, true)
  tab = open_blank_tab()
  if was_saved {
    tab.store(:local, "own sequence", json.encode(soak))
    tab.store(:session, "sample and tilt", `{"sample": null}`)
  }

  tab.visit("/")
  tab.click("Paste or edit")
  if not was_saved { tab.type("Corner points", soak) }
  expect tab.value("Corner points") == soak and tab.is_disabled("Plot it")
  expect tab.is_visible(
    "Line 1: This looks like a header behind a #. Remove the #, or the whole line."
  )

  tab.type("Corner points", soak.replace("#", ""))
  tab.click("Plot it")
  expect headline_in(tab) == "The X coil trips on heating at 249.931 ms"
}

test "whatever text was saved, the editor gives it back" {
  set_time_limit(2m)
  text = each(spike, "# only a comment", "100 x 0 0", "repeat 3601\n1000000 0 0 0")
  tab = open_blank_tab()
  tab.store(:local, "own sequence", json.encode(text))
  tab.visit("/")
  if tab.texts(css("option")).has("Yours: Spike") { tab.type("Sequence", "Yours: Spike") }
  tab.click("Paste or edit")
  expect tab.value("Corner points") == text
}

test "the guide shows tables" {
  tab = open_tab("/")
  tab.click("Paste or edit")
  expect tab.has_text(css(".guide"), "table pe -20 to 30 in 6")
}
