import ./sketches { Sketch, readout_only, sequence_of }

fn complaint(text: Str) -> Text {
  _ = parse(text) catch mistake { return "{mistake.line}: {mistake.message}" }
  "none"
}

test "what's written reads back the same" (sketch: Sketch) {
  expect parse(write(sequence_of(sketch))) == Parsed { sequence: sequence_of(sketch), rounded: 0 }
}

test "the widest numbers read back too" {
  widest = readout_only([(0, 0), (3_599_999_999, -1000), (3_600_000_000, 0)])
  expect parse(write(widest)).sequence == widest
}

test "any usual separator and time unit gives the same corners" {
  text = each(
    "7 -20 0 0\n500 0 0 0\nperiod 2 ms",
    "Time_ms,Read,Phase,Slice\r\n0,0,0,0\r\n0.007, −20, 0, 0\r\n0.5,0,0,0\r\n2,0,0,0\r\n",
    "time_s;gx;gy;gz\n7e-6;-20;0;0 # the top\n\n5e-4;0;0;0\n0.002;0;0;0\nPERIOD 2000 µs",
    "0\t0\t0\t0\n7\t-20.000\t0\t0\n500\t0\t0\t0\n2000\t0\t0\t0",
  )
  expect parse(text).sequence.corners
    == readout_only([(0, 0), (7, -20), (500, 0), (2000, 0)]).corners
}

type Unit = us | ms | s
type Place = Int where 0 <= it <= 2

test "wherever headers are put, each gives the unit of every corner, or the text is refused" (
  first: (Unit, Place),
  second: (Unit, Place)?,
) {
  headers: List<(Unit, Place)> = if second is some(other) { [first, other] } else { [first] }
  var lines: List<Text> = ["2 20 0 0", "4 0 0 0"]
  for (unit, place) in headers { lines.insert(place, "time_{unit.name} x y z") }

  parsed = parse(lines.join("\n")) catch _ {
    expect lines[0] == "2 20 0 0" or headers.any(it => it.0 != first.0)
    return
  }

  for (unit, _) in headers {
    scale = Int(1000).pow(Int(unit))
    expect parsed.sequence.corners.map(it => it.time) == [0, 2 * scale, 4 * scale]
  }
}

test "strengths that had to be rounded are counted" {
  parsed = parse("10 1.23456 0.007 -0.0004\n20 0 0 0")
  expect parsed.rounded == 2
  expect parsed.sequence.corners[1] == Corner { time: 10, readout: 1235, phase: 7 }
}

test "each mistake is blamed on its own line" {
  (text, start) = each(
    ("", "1: There has to be at least one corner"),
    ("0 0 0 0", "1: There has to be at least one corner"),
    ("0 5 0 0\n10 0 0 0", "1: Every axis has to start from 0"),
    ("10 0 0 5\n# done\n", "1: The last corner has to bring"),
    ("10 0 0 0\n10 5 0 0", "2: Each corner has to be later"),
    ("\n10 5 0", "2: A corner needs four numbers"),
    ("100\t1,5\t2", "1: A corner needs four numbers"),
    ("100;1,5;2;0", "1: “1,5” isn't a number"),
    ("10 nan 0 0", "1: “nan” isn't a number"),
    ("10.5 0 0 0", "1: A time has to be a whole number"),
    ("-10 0 0 0", "1: A time has to be from 0"),
    ("10 1000.001 0 0", "1: A strength has to be within"),
    ("10 1e308 0 0", "1: A strength has to be within"),
    ("time_us slice phase read", "1: A header is"),
    ("time read phase slice", "1: A header is"),
    ("2 20 0 0\n4 0 0 0\ntime_ms x y z", "3: Every time has to be in one unit"),
    ("time_ms x y z\ntime_us x y z\n2 20 0 0\n4 0 0 0", "2: Every time has to be in one unit"),
    ("repeat 0", "1: Give repeat"),
    ("repeat 2\nrepeat 3", "2: There's already a repeat"),
    ("period 2 s\nperiod 3 s", "2: There's already a period"),
    ("period 20", "1: Give period"),
    ("period 5 us\n10 0 0 0", "1: The period ends before"),
    ("repeat 3601\n1000000 0 0 0", "1: That many repetitions"),
  )
  expect complaint(text).starts_with(start)
}

test "the corner after the twenty thousandth is refused" {
  text = List.filled_by(20_000, i => "{i + 1} 0 0 0\n").join("")
  expect complaint(text) == "none"
  expect complaint("{text}20001 0 0 0") == "20001: The text can list up to 20,000 corners."
}

test "no text makes the reader panic" (text: Text) { _ = complaint(text) }
