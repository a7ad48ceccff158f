import test_tabs { BrowserTab, css, open_tab, wait }
import ../rules/samples { Sample }
import ./reading {
  angles_in, enter, height_of_line, open_sample, path, points, position_in, read_off,
}

with test_tabs

test "tilting moves the load from coil to coil, in the meters and in the plots" {
  tab = open_sample("One trapezoid")
  flat = path(tab, ".plane")
  tab.type("Turn in plane", "60")
  expect tab.texts(css(".check-strength .peak")) == ["10.00", "17.32", "0.00"]

  enter(tab, "Tilt about X in degrees", "-30")
  expect tab.texts(css(".check-strength .peak")) == ["10.00", "15.00", "8.66"]
  expect read_off(tab, ".plot-strength", "z", [500.0]) == [-8.7]
  expect tab.texts(css(".mixes .coil-z"))[0].replace("\u{a0}", " ")
    == "Z −0.43 read −0.25 phase +0.87 slice"
  expect tab.value("Tilt about X") == "-30" and tab.value("Turn in plane in degrees") == "60"
  expect path(tab, ".plane") != flat

  tab.click("Sagittal")
  expect tab.texts(css(".check-strength .peak")) == ["0.00", "0.00", "20.00"]

  // The picture's slice arrow now points just where its read arrow does with no tilt, along X.
  slice_tip = tab.attribute(css(".axis:nth-of-type(6) line"), "x2")
  tab.click("Axial")
  expect slice_tip is not none
    and slice_tip == tab.attribute(css(".axis:nth-of-type(4) line"), "x2")
}

test "an angle that's out of reach, or isn't whole, is refused" {
  tab = open_sample("Echo-planar train")
  for entry in ["91", "12.5", "left"] {
    enter(tab, "Tilt about Y in degrees", entry)
    expect tab.value("Tilt about Y in degrees") == "0" and tab.value("Tilt about Y") == "0"
  }
}

test "the arrow keys move a slider that has the focus, and not the view" {
  tab = open_sample("Echo-planar train")
  tab.press_in("Tilt about Y", "right")
  expect tab.value("Tilt about Y in degrees") == "1"
  expect position_in(tab) == "30 ms of 3 min, repetition 1"
}

test "the chart over a slider shows the load at each of its angles" {
  tab = open_sample("One trapezoid")
  enter(tab, "Slew rate limit", "50")
  tab.type("Turn in plane", "60")
  expect tab.count(css(".hinge .stale")) == 3
  wait(1s)
  expect tab.count(css(".hinge .stale")) == 0

  // Y gets 100 sin 60° T/m/s, times the cosine of the tilt about X, here at -90°, 0° and 60°.
  limit = 100.0 - height_of_line(tab, ".hinge-about_x .too-much")
  curve = points(tab, ".hinge-about_x .load.coil-y")
  expect [0, 18, 30].map(step => ((100.0 - curve[step].1) / limit).round_to(2)) == [0.0, 1.73, 0.87]
}

// X's load at 0°, as a share of its limit, once the chart over Turn in plane has settled.
fn settled_load_on_x(tab: BrowserTab) -> F64 {
  wait(1s)
  expect tab.count(css(".hinge .stale")) == 0
  limit = 100.0 - height_of_line(tab, ".hinge-in_plane .too-much")
  ((100.0 - points(tab, ".hinge-in_plane .load.coil-x")[36].1) / limit).round_to(2)
}

test "the charts follow the limits, the sequence and the window, with no angle touched" {
  set_time_limit(2m)
  tab = open_tab("/")
  tab.type("Sequence", "One trapezoid")
  expect settled_load_on_x(tab) == 0.67
  enter(tab, "Slew rate limit", "50")
  expect settled_load_on_x(tab) == 2.0
  tab.type("Sequence", "Diffusion lobes")
  expect settled_load_on_x(tab) == 2.8

  // A window of 1 ms fits on top of a lobe of 30 mT/m.
  enter(tab, "Heating limit", "10")
  expect settled_load_on_x(tab) == 2.8
  enter(tab, "Heating window", "1")
  expect settled_load_on_x(tab) == 3.0
}

type SequenceStep =
  | choose_sample
  | choose_own
  | plot_unchanged
  | plot_edited
  | cancel_edit
  | reload
  | another_tab_plots
  | own_goes_from_storage

fn take_step(tab: BrowserTab, step: SequenceStep, sample: Sample) {
  match step {
    :choose_sample => tab.type("Sequence", sample.title)
    :choose_own => for own in tab.texts(css("option[value='']")) { tab.type("Sequence", own) }
    :plot_unchanged | :plot_edited | :cancel_edit => {
      tab.click("Paste or edit")
      if step != :plot_unchanged { tab.type("Corner points", "500 30 20 10\n900 0 0 0") }
      tab.click(if step == :cancel_edit { "Cancel" } else { "Plot it" })
    }
    :reload => tab.reload()
    :another_tab_plots => tab.store(:local, "own sequence", `"1 0 0 0"`)
    :own_goes_from_storage => tab.store(:local, "own sequence", none)
  }
}

test "choosing, editing or plotting a sequence never changes the tilt" {
  set_time_limit(3m)
  is_tilted = each(false, true)
  tab = open_tab("/")
  if is_tilted {
    for (slider, angle) in [
      ("Turn in plane", "30"), ("Tilt about X", "-20"), ("Tilt about Y", "5"),
    ] {
      tab.type(slider, angle)
    }
  }

  // Every step comes both before and after every other.
  angles = angles_in(tab)
  for i, first in SequenceStep.all {
    for step in SequenceStep.all[i..].flat_map(second => [first, second]) {
      take_step(tab, step, Sample.all[i % Sample.all.size])
      expect angles_in(tab) == angles
    }
  }
}
