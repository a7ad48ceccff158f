// Writes a sequence as text that notation.stet reads back.
import ../limits { Thousandths }
import ../sequence { Sequence }

// A sequence doesn't keep its tables, so one with steps is only ever shown as its own text.
pub fn write(sequence: Sequence) -> Text {
  require sequence.steps == 1

  var text = "name {sequence.name}\nrepeat {sequence.repeats}\n"
  text.add(row(["time_us", "read", "phase", "slice"]))
  for corner in sequence.corners {
    strengths =
      [corner.readout, corner.phase, corner.slice].map(strength => "{Thousandths.units(strength)}")
    text.add(row(["{corner.time}"] + strengths))
  }

  text
}

fn row(cells: [Text]) -> Text { cells.map(cell => cell.pad_start(10)).join("") + "\n" }
