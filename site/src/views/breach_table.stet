// Every place where a coil goes over a limit.
import fields
import extra/data_table
import ../plot/peak_figure { breach_figure }
import ../plot/verdict { placing }
import ../plot/wording
import ../rules/rows { Row, step_of }
import ../rules/sequence { Span, Time }
import ../state/bench
import ../state/scope
import ./commands { keep_arrows }

// Pressing a row goes to its `span`, which is its worst stretch. For heating that's only the worst
// window, and not how long the coil is over, so it has no `length`.
pub data BreachRow {
  from: Time,
  length: Time?,
  length_order: Time,  // No length sorts as zero, where the table itself would put it last.
  span: Span,
  coil: Text,
  check: Text,
  peak: Text,
  ratio: F64,
  place: Text,
}

pub BreachRow is fields.Fields

fn row_of(row: Row) -> BreachRow {
  (first, worst, period) = (row.first(), row.worst(), bench.sequence.period)
  figure = breach_figure(worst, bench.limits)
  length: Time? = if worst.check == :heating { none } else { first.span.length() }
  BreachRow {
    from: first.trips_at,
    length,
    length_order: length else 0,
    span: worst.span,
    coil: worst.coil.label,
    check: worst.check.label,
    peak: "{figure.text} {worst.check.unit}",
    ratio: worst.peak / F64(figure.limit),
    place: if worst.check == :heating {
      "Worst window, {wording.stretch(worst.span)}, {placing(worst.span, bench.sequence)}"
    } else if bench.sequence.steps > 1 {
      wording.step_list(row.steps(period), step_of(worst, period))
    } else {
      "In every repetition"
    },
  }
}

pub view BreachTable() {
  live columns = [
    data_table.column("from", "Begins", width: 120),
    data_table.column("length_order", "Lasts", width: 100),
    data_table.column("coil", "Coil", width: 115),
    data_table.column("check", "Limit", width: 90),
    data_table.column("peak", "Peak", sortable: false, width: 130, numeric: true),
    data_table.column("ratio", "Of limit", width: 90),
    data_table.column("place", "Where", sortable: false, width: 290),
  ]
  live rows = bench.breach_rows.map(row => row_of(row))
  live table = data_table.table(
    @rows,
    row => "{row.coil} {row.check} {row.from}",
    @columns,
    default_sort: "from",
    is_paged: false,
  )

  if @rows.is_empty() {
    <p class="breaches hint">
      "Nothing goes over. Lower a limit or tilt the plane to see what would trip first."
    </p>
    return
  }

  <data_table.Table
    table={@table}
    label="Breaches"
    class="breaches"
    cards={false}
    on.keydown={keep_arrows(event)}
  >
    view cell(row, field) {
      match field {
        "from" => <button
          class="link row-link"
          aria-current={scope.marked == row.span}
          on.click={scope.inspect(row.span)}
        >
          {wording.time(row.from)}
        </button>
        "length_order" if row.length is some(length) => "{wording.time(length)}"
        "length_order" => "—"
        "ratio" => <b class="over">{wording.percent(row.ratio, true)}</b>
        "place" => <span class="place">{row.place}</span>
        else => "{@table.cell_text(row, field)}"
      }
    }
  </data_table.Table>
}
