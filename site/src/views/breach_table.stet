// Every place where a coil goes over a limit.
import fields
import extra/data_table
import ../plot/verdict { placing }
import ../plot/wording
import ../rules/rows { Row, step_of }
import ../rules/sequence { Span, Time }
import ../state/bench
import ../state/scope
import ./commands { keep_arrows }

// Pressing a row goes to its `span`, which is its worst stretch. For heating that's only the worst
// window, and not how long the coil is over, so its `length` is 0.
pub data BreachRow {
  from: Time,
  length: Time,
  span: Span,
  coil: Text,
  check: Text,
  peak: Text,
  ratio: F64,
  recurs: Text,
}

pub BreachRow is fields.Fields

fn row_of(row: Row) -> BreachRow {
  (first, worst, period) = (row.first(), row.worst(), bench.sequence.period)
  limit = bench.limits.rating(worst.coil).limit(worst.check)
  peak = wording.peak(worst.peak, worst.check.places, limit, true)
  BreachRow {
    from: first.trips_at,
    length: if worst.check == :heating { 0 } else { first.span.length() },
    span: worst.span,
    coil: worst.coil.label,
    check: worst.check.label,
    peak: "{peak} {worst.check.unit}",
    ratio: worst.peak / F64(limit),
    recurs: if worst.check == :heating {
      "Worst window, {wording.stretch(worst.span)}, {placing(worst.span, bench.sequence)}"
    } else if bench.sequence.steps > 1 {
      wording.step_list(row.steps(period), step_of(worst, period))
    } else {
      "In every repetition"
    },
  }
}

pub view BreachTable() {
  live columns = [
    data_table.column("from", "Begins", width: 120),
    data_table.column("length", "Lasts", width: 100),
    data_table.column("coil", "Coil", width: 115),
    data_table.column("check", "Limit", width: 90),
    data_table.column("peak", "Peak", sortable: false, width: 130, numeric: true),
    data_table.column("ratio", "Of limit", width: 90),
    data_table.column("recurs", "Where", sortable: false, width: 290),
  ]
  live rows = bench.breach_rows.map(row => row_of(row))
  live table = data_table.table(
    @rows,
    row => "{row.coil} {row.check} {row.from}",
    @columns,
    default_sort: "from",
    is_paged: false,
  )

  if @rows.is_empty() {
    <p class="breaches hint">
      "Nothing goes over. Lower a limit or tilt the plane to see what would trip first."
    </p>
    return
  }

  <data_table.Table
    table={@table}
    label="Breaches"
    class="breaches"
    cards={false}
    on.keydown={keep_arrows(event)}
  >
    view cell(row, field) {
      match field {
        "from" => <button
          class="link row-link"
          aria-current={scope.marked == row.span}
          on.click={scope.inspect(row.span)}
        >
          {wording.time(row.from)}
        </button>
        "length" if row.length == 0 => "—"
        "length" => "{wording.time(row.length)}"
        "ratio" => <b class="over">{wording.percent(row.ratio, true)}</b>
        "recurs" => <span class="place">{row.recurs}</span>
        else => "{@table.cell_text(row, field)}"
      }
    }
  </data_table.Table>
}
