import json
import test_tabs { css, open_blank_tab, open_tab }
import ./reading { breach_rows_in, enter, open_sample, path, plot_text }

with test_tabs

test "the meters follow the limits and the window" {
  tab = open_sample("One trapezoid")

  // Each pulse has 20² × (1 + 0.4 / 3) (mT/m)²·ms, and all five fit in 20 ms.
  expect tab.texts(css(".meter.coil-x")) == ["X 20.00 50%", "X 100.0 67%", "X 10.65 44%"]
  expect tab.count(css(".meter.over")) == 0

  enter(tab, "Strength limit", "16")
  enter(tab, "Slew rate limit", "100")
  enter(tab, "Heating limit", "19.99")
  enter(tab, "Heating window", "0.5")
  expect tab.texts(css(".meter.coil-x")) == ["X 20.00 125%", "X 100.0 100%", "X 20.00 >100%"]
  expect tab.texts(css(".meter.over .percent")) == ["125%", ">100%"]
  expect (tab.attribute(css(".check-strength .coil-x .fill"), "style") else "").contains("83%")

  // The pulse is above 16 mT/m from 460 µs to 1.54 ms, of the 2 ms in view.
  expect path(tab, ".plot-strength .stripes.coil-x").replace(".0", "") == "M230,0H770V100H230Z"
  expect path(tab, ".plot-slew .stripes.coil-x") == ""
}

test "an entry that isn't a limit is refused, and the field goes back to the one in use" {
  tab = open_sample("One trapezoid")
  for entry in ["", "0", "-5", "4o", "2,5", "100001", "1.0001"] {
    enter(tab, "Strength limit", entry)
    expect tab.value("Strength limit") == "40"
  }

  expect tab.is_visible("Strength limit stays at 40. It can be 0.001 to 100000, in steps of 0.001.")
}

test "each coil can have a limit of its own" {
  tab = open_sample("One trapezoid")
  tab.click("Set per coil")
  enter(tab, "Strength limit of Y", "10")
  expect tab.count(css(".meter.over")) == 0
  enter(tab, "Strength limit of X", "5")
  expect tab.texts(css(".meter.over")) == ["X 20.00 400%"]
  expect tab.value("Strength limit of Y") == "10" and tab.value("Strength limit of Z") == "40"
  tab.click("Use X's for all")
  expect tab.value("Strength limit") == "5"
}

test "a meter leads to its peak, which stays marked until something changes" {
  tab = open_sample("One trapezoid")
  tab.click(css(".check-strength .meter.coil-x"))
  expect tab.texts(css(".marked")) == ["500 µs"]
  tab.click(css(".check-slew .meter.coil-x"))
  expect tab.texts(css(".marked")) == ["300 µs to 500 µs"]
  enter(tab, "Heating window", "1")
  expect tab.count(css(".marked")) == 0
}

test "a negative pulse is held to its own coil's limit in the plot, the table and the verdict" {
  tab = open_sample("One trapezoid")
  tab.type("Turn in plane", "-90")
  tab.click("Set per coil")
  enter(tab, "Strength limit of Y", "16")
  expect path(tab, ".plot-strength .stripes.coil-y").replace(".0", "") == "M230,0H770V100H230Z"
  expect breach_rows_in(tab) == ["460 µs 1.08 ms Y Strength 20.00 mT/m 125% In every repetition"]
  expect tab.is_visible("It reaches 20.00 mT/m, against a limit of 16: 20.00 from read.")
}

test "each of the nine limits trips its own coil in the verdict, the meters and the table" {
  set_time_limit(2m)
  tab = open_sample("One trapezoid")
  plot_text(tab, "400 10 -20 30\n1400 10 -20 30\n1650 0 0 0")
  enter(tab, "Heating limit", "30")
  enter(tab, "Heating window", "0.5")
  tab.click("Set per coil")

  // The fall is the steeper ramp, and the window fits on the flat top.
  for (coil, height) in [("X", 10), ("Y", 20), ("Z", 30)] {
    for (check, peak) in [("Strength", height), ("Slew rate", 4 * height), ("Heating", height)] {
      enter(tab, "{check} limit of {coil}", "{peak - 1}.999")
      expect tab.has_text(css(".banner.trips h2"), "The {coil} coil trips on {check.lower_ascii()}")
      expect tab.texts(css(".meter.over b")) == [coil] and tab.is_visible("Over a limit (1)")
      expect breach_rows_in(tab)[0].contains("{coil} {check} {peak}.0")

      enter(tab, "{check} limit of {coil}", "{peak}")
      expect tab.is_visible("All three coils stay within their limits")
      expect tab.count(css(".banner.trips, .meter.over")) == 0
        and tab.is_visible("Over a limit (0)")
    }
  }

  tab.click("Use X's for all")
  expect tab.texts(css(".meter.over b")) == ["Y", "Z", "Y", "Z", "Y", "Z"]
}

test "the meters and the table write a peak on its own side of the limit" {
  set_time_limit(2m)
  tab = open_sample("One trapezoid")
  tab.type("Turn in plane", "30")

  // These are 20, 100 and 10.6458, times cos 30°, which is 17.3205, 86.6025 and 9.21954.
  for (check, limit, is_over, figure) in [
    ("Strength", "17.32", true, "17.321"),
    ("Strength", "17.321", false, "17.32"),
    ("Slew rate", "86.601", true, "86.603"),
    ("Slew rate", "86.603", false, "86.6"),
    ("Heating", "9.219", true, "9.22"),
    ("Heating", "9.22", false, "9.22"),
  ] {
    enter(tab, "{check} limit", limit)
    expect tab.texts(css(".meter.over .peak")) == if is_over { [figure] } else { [] }
    expect tab.texts(css(".meter.coil-x .peak")).has(figure)
    rows = breach_rows_in(tab)
    expect rows.any(row => row.contains("{check} {figure} ")) == is_over
  }

  // Y's strength is 10 times the cosine of the tilt, which makes these 9.99848 and 9.06308.
  tab.click("Set per coil")
  for (angle, limit, figure) in [("1", "9.999", "9.998"), ("25", "9.063", ">9.063")] {
    tab.type("Tilt about X", angle)
    enter(tab, "Strength limit of Y", limit)
    expect tab.texts(css(".check-strength .coil-y .peak")) == [figure]
  }
}

test "the coils' own fields don't vanish when an entry happens to make them equal" {
  tab = open_sample("One trapezoid")
  tab.click("Set per coil")
  enter(tab, "Strength limit of Y", "30")
  tab.reload()
  enter(tab, "Strength limit of Y", "40")
  expect tab.count(css(".check input")) == 9 and tab.is_focused("Strength limit of Y")
}

test "however the coils' own fields came to be shown, only their button puts them away" {
  set_time_limit(2m)
  way = each("the button", "a reload", "another tab")
  tab = open_sample("One trapezoid")
  setter = if way == "another tab" { open_sample("One trapezoid") } else { tab }
  setter.click("Set per coil")
  enter(setter, "Heating limit of Z", "30")
  if way == "a reload" { tab.reload() }
  enter(tab, "Heating limit of Z", "24")
  expect tab.count(css(".check input")) == 9
  tab.click("Use X's for all")
  expect tab.count(css(".check input")) == 3
}

// Its heat is 600 (mT/m)²·µs. Its hottest microsecond starts at 0.5 µs, where no window can.
const spike = "1 30 0 0\n2 0 0 0"

test "a window under 0.1 ms is refused, and one of 0.1 ms is taken" {
  tab = open_tab("/")
  plot_text(tab, spike)
  for entry in ["0.001", "0.099"] {
    enter(tab, "Heating window", entry)
    expect tab.value("Heating window") == "20"
  }

  expect tab.is_visible("Heating window stays at 20. It can be 0.1 to 3600000, in steps of 0.001.")
  enter(tab, "Heating window", "0.1")
  expect tab.value("Heating window") == "0.1"
  expect tab.texts(css(".check-heating .coil-x .peak")) == ["2.45"]
}

test "however a window was saved, the heat is judged over at least 0.1 ms, and no limit is lost" {
  set_time_limit(2m)
  is_open_already = each(false, true)
  tab = open_blank_tab()
  tab.store(:local, "own sequence", json.encode(spike))
  tab.visit("/")
  tab.type("Sequence", "Yours: Pasted sequence")
  for (saved, in_use, rms) in [
    (1, "0.1", "2.45"),
    (600, "0.6", "1.00"),
    (50, "0.1", "2.45"),
    (101, "0.101", "2.44"),
    (100, "0.1", "2.45"),
    (99, "0.1", "2.45"),
  ] {
    ratings = `"x": {"strength": 33}, "y": {"slew": 77}, "z": {"heating": 5.5}`
    tab.store(:local, "limits", "\{{ratings}, \"window\": {saved}}", is_heard: is_open_already)
    if not is_open_already { tab.reload() }

    // Saving another limit mustn't bring the short window back.
    for strength in ["40", "41"] {
      expect tab.value("Heating window") == in_use
      expect tab.texts(css(".check-heating .coil-x .peak")) == [rms]
      expect tab.value("Strength limit of X") == "33"
        and tab.value("Strength limit of Y") == strength
      expect tab.value("Slew rate limit of Y") == "77" and tab.value("Heating limit of Z") == "5.5"
      if strength == "40" { enter(tab, "Strength limit of Y", "41") }
    }
  }
}
