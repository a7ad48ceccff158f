import ./notation/writing { write }
import ./sequence { Corner, longest_time }
import ./sketches { Sketch, SteppedSketch, in_steps, readout_only, sequence_of, six_steps }

fn complaint(text: Str) -> Text {
  _ = parse(text) catch mistake { return "{mistake.line}: {mistake.message}" }
  "none"
}

test "what's written reads back the same" (sketch: Sketch) {
  expect parse(write(sequence_of(sketch))) == Parsed { sequence: sequence_of(sketch), rounded: 0 }
}

test "the widest numbers read back too" {
  widest = readout_only([(0, 0), (3_599_999_999, -1000), (3_600_000_000, 0)])
  expect parse(write(widest)).sequence == widest
}

test "any usual separator and time unit gives the same corners" {
  text = each(
    "7 -20 0 0\n500 0 0 0\nperiod 2 ms",
    "Time_ms,Read,Phase,Slice\r\n0,0,0,0\r\n0.007, −20, 0, 0\r\n0.5,0,0,0\r\n2,0,0,0\r\n",
    "time_s;gx;gy;gz\n7e-6;-20;0;0 # the top\n\n5e-4;0;0;0\n0.002;0;0;0\nPERIOD 2000 µs",
    "0\t0\t0\t0\n7\t-20.000\t0\t0\n500\t0\t0\t0\n2000\t0\t0\t0",
  )
  expect parse(text).sequence.corners
    == readout_only([(0, 0), (7, -20), (500, 0), (2000, 0)]).corners
}

test "a time may have a typeset minus sign, so long as it isn't below 0" {
  expect complaint("−0 0 0 0\n100 1 0 0\n200 0 0 0") == "none"
  expect complaint("−100 1 0 0") == "1: A time has to be from 0 to 1 hour."
}

type Unit = us | ms | s
type Place = Int where 0 <= it <= 2

test "wherever headers are put, each gives the unit of every corner, or the text is refused" (
  first: (Unit, Place),
  second: (Unit, Place)?,
) {
  headers: List<(Unit, Place)> = if second is some(other) { [first, other] } else { [first] }
  var lines: List<Text> = ["2 20 0 0", "4 0 0 0"]
  for (unit, place) in headers { lines.insert(place, "time_{unit.name} x y z") }

  parsed = parse(lines.join("\n")) catch _ {
    expect lines[0] == "2 20 0 0" or headers.any(it => it.0 != first.0)
    return
  }

  for (unit, _) in headers {
    scale = Int(1000).pow(Int(unit))
    expect parsed.sequence.corners.map(it => it.time) == [0, 2 * scale, 4 * scale]
  }
}

const soak = "300 30 0 0\n700 30 0 0\n1000 0 0 0"
const hidden_advice = "This looks like a header behind a #. Remove the #, or the whole line."

test "a header behind a # is refused at its line, if it would change how the text reads" {
  (text, line) = each(
    ("# time_ms read phase slice\n{soak}", 1),
    ("# time_ms,read,phase,slice\n{soak}", 1),
    ("#TIME_S x y z\n{soak}", 1),
    ("# time_us slice phase read\n{soak}", 1),
    ("name Soak\n# time_ms read phase slice\n{soak}", 2),
    ("# time_ms x y z\ntime_us x y z\n{soak}", 1),
    ("# time_us x y z\ntime_ms x y z\n{soak}", 1),
    ("# time_us x y z\n# time_ms x y z\n{soak}", 2),
    ("# time_ms x y z\n# time_step 10\n{soak}", 1),
    ("  #\t\u{a0}Time_ms x y z\r\n{soak}", 1),
    ("{soak}\n# time_ms x y z", 4),
    // Read in µs, the first corner would be blamed for a time that isn't whole.
    ("# time_ms x y z\n3.0e-01 30 0 0\n1.0e+00 0 0 0", 1),
  )
  expect complaint(text) == "{line}: {hidden_advice}"
}

test "any other comment is skipped" {
  (top, period) = each(
    ("# time_us read phase slice", 1000),
    ("# time_us read phase slice # or time_ms", 1000),
    ("# time for a break", 1000),
    ("# the unit was time_ms", 1000),
    ("## time_ms x y z", 1000),
    ("time_us read phase slice # or time_ms", 1000),
    ("repeat 1 # time_ms x y z", 1000),
    ("# time_ms x y z\ntime_ms x y z", 1_000_000),
    ("time_ms x y z\n# TIME_MS;gx;gy;gz", 1_000_000),
  )
  sequence = parse("{top}\n{soak}").sequence
  expect sequence.corners.size == 4 and sequence.period == period
}

test "a header behind a # isn't blamed for another line's mistake" {
  (text, start) = each(
    ("# time_us x y z\n0.5 0 0 0", "2: A time has to be a whole number"),
    ("# time_ms x y z\nrepeat 0\ntime_ms x y z\n{soak}", "2: Give repeat"),
    ("repeat 0\n# time_ms x y z\n{soak}", "1: Give repeat"),
  )
  expect complaint(text).starts_with(start)
}

type Lead = bare | tight | spaced | indented
type Columns = named | with_commas | swapped | prose
data Header { lead: Lead, is_capital: Bool, unit: Unit, columns: Columns, place: Place }

fn Header.line(self) -> Text {
  lead = ["", "#", "# ", " #\t "][Int(@lead)]
  columns = [" read phase slice", ",x,y,z # note", " z y x", " is the unit"][Int(@columns)]
  "{lead}{if @is_capital { "TIME" } else { "time" }}_{@unit.name}{columns}"
}

// How the lines read with every comment blanked, except that the line at `bared` loses its #.
fn without_comments(lines: [Text], bared: Int?) -> Parsed? {
  kept = List.filled_by(lines.size, i => {
    (before, after) = lines[i].cut('#')
    if i == bared and before.is_blank() { "{after else ""}" } else { "{before}" }
  })

  some(parse(kept.join("\n"))) catch _ { none }
}

test "a text is accepted just when no header's # makes a difference, and reads as it would without" (
  first: Header,
  second: Header?,
  third: Header?,
  has_fractions: Bool,
) {
  var lines: List<Text> = [if has_fractions { "0.5 20 0 0" } else { "2 20 0 0" }, "4 0 0 0"]
  for header in [some(first), second, third].filter_map(it => it) {
    lines.insert(header.place, header.line())
  }

  (text, plain) = (lines.join("\n"), without_comments(lines, none))
  matters = List.filled_by(lines.size, i => without_comments(lines, i) != plain)
  if matters.find(true) is some(index) {
    // The blame goes to that line, unless a header above it is wrong too.
    mistake = complaint(text)
    expect mistake.ends_with(hidden_advice)
    line = mistake.cut(':').0.to_int() else panic("a mistake has a line")
    expect line == index + 1 or (plain is none and line <= index and lines[line - 1].has('#'))
  } else {
    expect (some(parse(text)) catch _ { none }) == plain
  }
}

test "strengths that had to be rounded are counted" {
  parsed = parse("10 1.23456 0.007 -0.0004\n20 0 0 0")
  expect parsed.rounded == 2
  expect parsed.sequence.corners[1] == Corner { time: 10, readout: 1235, phase: 7 }
}

test "a plain strength's halves go away from zero, with or without tables" {
  (tables, slice) = each(("", "0"), ("table a 0 0\n", "a"))
  (text, strength, is_rounded) = each(
    ("0.5005", 501, true),
    ("−0.5005", -501, true),
    ("+5005E-4", 501, true),
    ("0.50049999999999999999999", 500, true),
    ("0.30000000000000004", 300, true),
    ("-.0005", -1, true),
    ("9e-5", 0, true),
    ("999.9995", 1_000_000, true),
    ("-1000.00049999999999999999", -1_000_000, true),
    ("0.0070", 7, false),
    ("1.e+3", 1_000_000, false),
    ("-0e999999999", 0, false),
  )
  parsed = parse("{tables}1 {text} 0 {slice}\n2 0 0 0")
  expect parsed.sequence.corners[1].readout == strength
  expect parsed.rounded == if is_rounded { parsed.sequence.steps } else { 0 }
}

type Millionths = Int where -1_100_000_000 <= it <= 1_100_000_000

// The first corner's strength and the count of those that were rounded, or none if it's refused.
fn rounding_in(text: Str) -> (Int, Int)? {
  parsed = parse(text) catch _ { return none }
  (parsed.sequence.corners[1].readout, parsed.rounded)
}

test "a plain strength is rounded or refused just as a table's value is" (
  millionths: Millionths,
  exponent: i8,
) {
  size = millionths.abs()
  sign = if millionths < 0 { "-" } else { "" }
  for number in [
    "{sign}{size / 1_000_000}.{(size % 1_000_000).zero_pad(6)}",
    "{sign}{size / 1_000_000}.{(size / 1000 % 1000).zero_pad(3)}5",
    "{sign}00{size}e{exponent % 15}",
    "{sign}.{size}E{exponent}",
  ] {
    expect rounding_in("table a 0 0\n1 {number} a 0\n2 0 0 0")
      == rounding_in("table a {number} {number}\n1 a 0 0\n2 0 0 0")
  }
}

test "a plain strength may have any number of digits" {
  zeros = "0".repeat(6000)
  expect rounding_in("1 {zeros}.5005{zeros} 0 0\n2 0 0 0") == (501, 1)
  expect rounding_in("1 2{zeros}e-{zeros}6000 0 0\n2 0 0 0") == (2000, 0)
}

test "each mistake is blamed on its own line" {
  (text, start) = each(
    ("", "1: There has to be at least one corner"),
    ("0 0 0 0", "1: There has to be at least one corner"),
    ("0 5 0 0\n10 0 0 0", "1: Every axis has to start from 0"),
    ("10 0 0 5\n# done\n", "1: The last corner has to bring"),
    ("10 0 0 0\n10 5 0 0", "2: Each corner has to be later"),
    ("\n10 5 0", "2: A corner needs four numbers"),
    ("100\t1,5\t2", "1: A corner needs four numbers"),
    ("100;1,5;2;0", "1: “1,5” isn't a number"),
    ("10 nan 0 0", "1: “nan” isn't a number"),
    ("10.5 0 0 0", "1: A time has to be a whole number"),
    ("-10 0 0 0", "1: A time has to be from 0"),
    ("10 1000.001 0 0", "1: A strength has to be within"),
    ("10 1000.0005 0 0", "1: A strength has to be within"),
    ("10 9223372036854775.8075 0 0", "1: A strength has to be within"),
    ("10 1e308 0 0", "1: A strength has to be within"),
    ("time_us slice phase read", "1: A header is"),
    ("time read phase slice", "1: A header is"),
    ("2 20 0 0\n4 0 0 0\ntime_ms x y z", "3: Every time has to be in one unit"),
    ("time_ms x y z\ntime_us x y z\n2 20 0 0\n4 0 0 0", "2: Every time has to be in one unit"),
    ("repeat 0", "1: Give repeat"),
    ("repeat 2\nrepeat 3", "2: There's already a repeat"),
    ("period 2 s\nperiod 3 s", "2: There's already a period"),
    ("period 20", "1: Give period"),
    ("period 5 us\n10 0 0 0", "1: The period ends before"),
    ("repeat 3601\n1000000 0 0 0", "1: That many repetitions"),
  )
  expect complaint(text).starts_with(start)
}

test "the corner after the twenty thousandth is refused" {
  text = List.filled_by(20_000, i => "{i + 1} 0 0 0\n").join("")
  expect complaint(text) == "none"
  expect complaint("{text}20001 0 0 0") == "20001: The text can list up to 20,000 corners."
}

test "no text makes the reader panic" (text: Text) { _ = complaint(text) }

// The first corner after time 0, in each step.
fn first_corners(text: Str) -> List<(Int, Int, Int)> {
  sequence = parse(text).sequence
  corners = sequence.corners.filter(it => it.time % sequence.period == sequence.corners[1].time)
  corners.map(it => (it.readout, it.phase, it.slice))
}

test "a table may be spaced or listed, with any usual separator and in either case" {
  line = each(
    "table pe -20 to 10 in 4",
    "TABLE\tPe\t−20\tTo\t1e1\tIN\t4 # spaced",
    "table,pe,-20,to,10,in,4",
    "table pe -20 -10 0 10",
    "Table;PE;-20;-10;0;10",
    "table, pe, -20, -10, 0, 10",
    "table pe -20, -10, 0, 10",
  )
  corner = each("100 pe -PE 0.5*pe", "100; 1*Pe; −pe; 5e-1 * pe")
  expect first_corners("{line}\n{corner}\n200 0 0 0")
    == [(-20_000, 20_000, -10_000), (-10_000, 10_000, -5000), (0, 0, 0), (10_000, -10_000, 5000)]
  expect parse("{line}\n{corner}\n200 0 0 0").rounded == 0
}

test "any letters make a name, even those of a keyword or a number" {
  (name, use) = each(("to", "TO"), ("table", "table"), ("inf", "inf"), ("e", "E"), ("Δφ", "δΦ"))
  expect first_corners("table {name} 1 2\n100 {use} 1e1 0\n200 0 0 0")
    == [(1000, 10_000, 0), (2000, 10_000, 0)]
}

test "a table's values are rounded, and then its multiples, with halves going away from zero" {
  thirds = "table a 0 to 1 in 4\n1000 0.5*a -0.5*A a\n2000 0 0 0"
  expect first_corners(thirds) == [(0, 0, 0), (167, -167, 333), (334, -334, 667), (500, -500, 1000)]
  expect parse(thirds).rounded == 6

  // As floats, 0.5005 × 1,000 and 0.145 × 100 are both just short of a half.
  expect first_corners("table a 0.5005 -0.5005\ntable b 0.1 -0.1\n1 a 0.145*b 0\n2 0 0 0")
    == [(501, 15, 0), (-501, -15, 0)]

  // The ends of a range aren't rounded before it's divided.
  expect first_corners("table a 0 to 0.0008 in 3\n1 a 0 0\n2 0 0 0").map(it => it.0) == [0, 0, 1]
}

test "the editor hears of any rounding, whether of a table, a multiple or a plain strength" {
  (values, cells, count) = each(
    ("1 2.0004", "a 0 0", 1),
    ("1 2.001", "0.5*a 0 0", 1),
    ("1 2", "a 0.0004 0", 2),
    ("1 2.002", "0.5*a 0.007 0", 0),
  )
  expect parse("table a {values}\n1 {cells}\n2 0 0 0").rounded == count
}

test "only a corner's strength has to be within 1,000 mT/m, and not a table's value" {
  expect first_corners("table a -2000 2000\n1 0.5*a 0 0\n2 0 0 0").map(it => it.0)
    == [-1_000_000, 1_000_000]
}

test "tables and multiples read as the steps that they stand for" (stepped: SteppedSketch) {
  scales = stepped.scales[..stepped.count]
  var text = "name Sketch\nrepeat {stepped.sketch.repeats}\n"
  text.add("table r {scales.map(it => "{it.readout}e-1").join(" ")}\n")
  text.add("table p {scales.map(it => "{it.phase}e-1").join(" ")}\n")
  for it in sequence_of(stepped.sketch).corners {
    text.add("{it.time} {it.readout / 1000}*r {it.phase / 1000}*P {it.slice / 1000}\n")
  }

  expect parse(text) == Parsed { sequence: in_steps(stepped), rounded: 0 }
}

test "each mistake with a table is blamed on its own line" {
  (part, changed, start) = each(
    ("200 0 pe", "200 0 px", "3: There's no table named “px”."),
    ("900 0 0", "900 0 pe", "5: The last corner has to bring every axis back to 0. Step 1 breaks"),
    ("200 0 pe", "200 0 40*pe", "3: A strength has to be within ±1,000 mT/m. Step 6 breaks"),
    ("in 6", "in 1", "2: A table has to have from 2 to 4,096 steps."),
    ("in 6", "in 4097", "2: A table has to have from 2 to 4,096 steps."),
    ("in 6", "in 4096", "none"),
    ("in 6", "in 6\ntable PE 1 2 3 4 5 6", "3: There's already a table named “PE”."),
    ("in 6", "in 6\ntable q 1 2 3 4 5 6", "3: No corner uses the table “q”."),
    ("in 6", "in 6\ntable q 1 2 3", "3: Every table has to have 6 steps"),
    ("in 6\n200 0", "in 6\ntable q 1 2 3\n200 q", "3: Every table has to have 6 steps"),
    ("900 0 0 0", "900 0 0 0\nrepeat 300001", "6: That many repetitions"),
    ("period 2 ms", "period 601 s", "2: That many steps would take over an hour."),
    ("period 2 ms", "period 600 s", "none"),
    ("period 2 ms", "period 800 us", "1: The period ends before"),
    (
      "in 6",
      "in 6\ntable q 0 0 0 0 0 1\n0 0 0 q",
      "4: Every axis has to start from 0, or its slew rate would be infinite. Step 6",
    ),
    ("900 0 0 0", "900 0 0 0\ntable q 1 2 3 4 5 6", "6: A table has to be above the corners."),
    ("table pe", "table p2", "2: Give a table a name"),
    (" pe -20 to 30 in 6", "", "2: Give a table a name"),
    (" -20 to 30 in 6", "", "2: A table has to have from 2"),
    ("-20 to 30 in 6", "7", "2: A table has to have from 2"),
    ("-20 to 30 in 6", "1,5 2,5", "2: “5 2” isn't a number."),
    ("-20 to 30 in 6", "1 2,5", "2: “1 2” isn't a number."),
    (" pe -20 to 30 in 6", ";pe;1,5;2", "2: “1,5” isn't a number."),
    ("in 6", "in 6.5", "2: Give evenly spaced"),
    (" in 6", "", "2: Give evenly spaced"),
    ("to 30 in", "in 30 to", "2: Give evenly spaced"),
    ("200 0 pe", "200 0 pe*2", "3: “pe*2” isn't a number."),
    ("200 0 pe", "200 0 pe*pe", "3: “pe” isn't a number."),
    ("200 0 pe", "200 0 1e300*pe", "3: A strength has to be within"),
    ("200 0 pe", "pe 0 pe", "3: “pe” isn't a number."),
    ("table", "tablet", "2: A corner needs four numbers"),
  )
  expect complaint(six_steps.replace(part, changed)).starts_with(start)
}

test "the passes may last for just an hour" {
  expect parse("repeat 300000\n{six_steps}").sequence.duration() == longest_time
}

test "listed corners times steps may be 50,000, and listed corners still 20,000" {
  (steps, most, message) = each(
    (1000, 50, "Corners times steps can be up to 50,000."),
    (4096, 12, "Corners times steps can be up to 50,000."),
    (2, 20_000, "The text can list up to 20,000 corners."),
  )
  corners = List.filled_by(most, i => "{i + 1} 0*a 0 0\n").join("")
  text = "period 30 ms\ntable a 0 to 1 in {steps}\n{corners}"
  expect complaint(text) == "none"
  expect complaint("{text}{most + 1} 0 0 0") == "{most + 3}: {message}"
}

test "no table or strength makes the reader panic" (values: Text, cell: Text) {
  _ = complaint("table{values}")
  _ = complaint("table a {values}\n1 a 0 0\n2 0 0 0")
  _ = complaint("table a 1 2\n1 {cell} {cell}*a 0\n2 0 0 0")
}
