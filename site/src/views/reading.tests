// Helpers with which page tests work the page, and read back what's drawn.
import test_tabs { BrowserTab, css, open_tab }
import ../rules/tilt { Hinge }

// Opens a sample with no tilt, where its figures are easy to work out by hand.
pub fn open_sample(sample: Str) -> BrowserTab {
  tab = open_tab("/")
  tab.type("Sequence", sample)
  tab
}

// Opens the first sample at a tilt that has all three coils playing, and trips two of them.
pub fn open_tilted() -> BrowserTab {
  tab = open_tab("/")
  tab.type("Turn in plane", "30")
  tab.type("Tilt about X", "20")
  tab
}

// One repetition, which passes the starting limits. Two would overheat the X coil.
pub const long_pulse = "period 10 ms\n250 30 0 0\n8250 30 0 0\n8500 0 0 0\n"

pub fn plot_text(tab: BrowserTab, text: Str) {
  tab.click("Paste or edit")
  tab.type("Corner points", text)
  tab.click("Plot it")
}

// The headline, its detail and any warning.
pub fn verdict_in(tab: BrowserTab) -> List<Text> { tab.texts(css(".banner h2, .banner p")) }

pub fn headline_in(tab: BrowserTab) -> Text { only_text(tab, ".banner h2") }

// What's in view, as in "2 ms of 10 ms, repetition 1".
pub fn position_in(tab: BrowserTab) -> Text { only_text(tab, ".position") }

fn only_text(tab: BrowserTab, selector: Str) -> Text {
  [text] = tab.texts(css(selector)) else panic("there isn't just one {selector}")
  text
}

pub const breach_row = ".breaches tr:has(.row-link)"

pub fn breach_rows_in(tab: BrowserTab) -> List<Text> { tab.texts(css(breach_row)) }

pub fn area_rows_in(tab: BrowserTab) -> List<Text> { tab.texts(css(".areas tbody tr")) }

// The three angles of the tilt, as their fields show them.
pub fn angles_in(tab: BrowserTab) -> List<Text> {
  Hinge.all.map(hinge => tab.value("{hinge.label} in degrees"))
}

fn number(text: Str) -> F64 {
  text.replace("−", "-").replace(",", "").to_float() else panic("{text} isn't a number")
}

pub fn path(tab: BrowserTab, selector: Str) -> Text {
  tab.attribute(css(selector), "d") else panic("{selector} has no path")
}

pub fn points(tab: BrowserTab, selector: Str) -> List<(F64, F64)> {
  pairs = path(tab, selector).replace("M", "").replace("Z", "")
  pairs.words().list().map(pair => (number(pair.cut(',').0), number(pair.cut(',').1 else "")))
}

// The height of a path that begins with a level line, as in "M0,25H1000".
pub fn height_of_line(tab: BrowserTab, selector: Str) -> F64 {
  number(path(tab, selector).cut('H').0.cut(',').1 else "")
}

// What a height in a plot stands for, going by its first two grid lines and their labels.
pub fn value_at_height(tab: BrowserTab, plot: Str, y: F64) -> F64 {
  labels = tab.texts(css("{plot} .tick")).map(text => number(text))
  heights = [1, 2].map(n => height_of_line(tab, "{plot} .grid:nth-of-type({n})"))
  labels[0] + (labels[1] - labels[0]) * (y - heights[0]) / (heights[1] - heights[0])
}

// Reads the top of a trace against its scale, as a person would, at places from 0 to 1,000 across.
pub fn read_off(tab: BrowserTab, plot: Str, coil: Str, places: [F64]) -> List<F64> {
  corners = points(tab, "{plot} .trace.coil-{coil}")
  places.map(x => {
    next = corners.find_where(point => point.0 > x) else panic("the trace ends before {x}")
    (a, b) = (corners[next - 1], corners[next])
    value_at_height(tab, plot, a.1 + (b.1 - a.1) * (x - a.0) / (b.0 - a.0)).round_to(1)
  })
}

// Moves the pointer to a share of the way across an element.
pub fn point_along(tab: BrowserTab, selector: Str, share: F64) {
  box = tab.bounding_box(css(selector))
  tab.point_at(css(selector), box.width * share, box.height * 0.4)
}

pub fn click_along(tab: BrowserTab, selector: Str, share: F64) {
  point_along(tab, selector, share)
  tab.pointer_down()
  tab.pointer_up()
}

// Keys are shortcuts only while the focus is in no field, so this clicks the title first.
pub fn press_shortcut(tab: BrowserTab, key: Str) {
  tab.click(css("h1"))
  tab.press(key)
}

pub fn enter(tab: BrowserTab, field: Str, text: Str) {
  tab.type(field, text)
  tab.press("enter")
}

// Adds a cursor at each of these times in ms. Their letters follow on from any that are placed.
pub fn place_cursors(tab: BrowserTab, times: [Str]) {
  for time in times {
    tab.click("Add a cursor")
    enter(tab, css(".measuring li:last-child input"), time)
  }
}
