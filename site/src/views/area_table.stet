// The cursors' times, and the areas between them.
import fields
import icons { Icon }
import extra/data_table
import ../plot/wording
import ../rules/area { Areas }
import ../rules/cursors { Cursor }
import ../rules/limits { Thousandths }
import ../rules/sequence { Span }
import ../rules/tilt { Axis, Coil, Tilt }
import ../rules/waveform { Waveform }
import ../state/bench
import ../state/measuring
import ./commands { keep_arrows }
import ./number_field { NumberField }

pub data AreaRow {
  selection: Text,
  length: Text,
  x: Text,
  y: Text,
  z: Text,
  readout: Text,
  phase: Text,
  slice: Text,
}

pub AreaRow is fields.Fields

// With no tilt, the three coils play read, phase and slice.
live axis_areas = Coil.all.map(coil => Areas(Waveform(bench.sequence, Tilt {}.mix(coil))))

fn area_rows() -> List<AreaRow> {
  var rows = measuring.parts.map(
    part => row_of("{part.first.letter.label} to {part.last.letter.label}", part.span())
  )

  // The whole is measured by itself, and not added up from the rows above it.
  if rows.size > 1 and measuring.selected is some(span) { rows.push(row_of("Whole", span)) }
  rows
}

fn row_of(selection: Str, span: Span) -> AreaRow {
  on_coils = bench.channels.map(channel => figure(channel.areas, span))
  on_axes = @axis_areas.map(areas => figure(areas, span))
  AreaRow {
    selection,
    length: wording.time(span.length()),
    x: on_coils[0],
    y: on_coils[1],
    z: on_coils[2],
    readout: on_axes[0],
    phase: on_axes[1],
    slice: on_axes[2],
  }
}

fn figure(areas: Areas, span: Span) -> Text {
  wording.area(areas.under(span, measuring.unit), measuring.unit)
}

pub view AreaTable() {
  live columns = [
    data_table.column("selection", measuring.unit.label, sortable: false),
    number_column("length", "Length"),
  ]
    + Coil.all.map(coil => number_column(coil.name, "{coil.label} coil"))
    + Axis.all.map(axis => number_column(axis.name, axis.label))
  live table = data_table.table(area_rows(), row => row.selection, @columns)

  <div class="measuring">
    <ul aria-label="Cursors" tabindex="-1">
      for cursor in measuring.placed { <CursorField cursor={cursor}/> }
    </ul>
    if measuring.parts.is_empty() {
      <p class="areas hint">
        "Click the plots on each side of a pulse to measure its area. More cursors split it into parts."
      </p>
    } else {
      <data_table.Table
        table={@table}
        label="Areas"
        class="areas"
        cards={false}
        on.keydown={keep_arrows(event)}
      />
    }
  </div>
}

fn number_column(field: Str, label: Str) -> data_table.Column {
  data_table.column(field, label, sortable: false, numeric: true)
}

view CursorField(cursor: Cursor) {
  <li>
    <b>{cursor.letter.label}</b>
    <NumberField
      label="Cursor {cursor.letter.label}"
      unit="ms"
      number={Thousandths.units(cursor.time)}
      least={0}
      most={Thousandths.units(bench.sequence.duration())}
      on.enter={measuring.move(cursor.letter, value.units)}
    />
    <button
      class="ghost icon small"
      aria-label="Remove cursor {cursor.letter.label}"
      on.click={measuring.remove(cursor.letter)}
    >
      <Icon name={icons.x}/>
    </button>
  </li>
}
