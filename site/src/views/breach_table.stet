// Every place where a coil goes over a limit.
import fields
import extra/data_table
import ../plot/channel { measure_of }
import ../plot/verdict { placing }
import ../plot/wording
import ../rules/breaches { Breach }
import ../rules/sequence { Span, Time }
import ../state/bench
import ../state/scope
import ./commands { keep_arrows }

// Pressing a row goes to its `span`. For heating that's only the worst window, and not how long the
// coil is over, so its `length` is 0.
pub data BreachRow {
  from: Time,
  length: Time,
  span: Span,
  coil: Text,
  check: Text,
  peak: Text,
  ratio: F64,
  recurs: Text,
}

pub BreachRow is fields.Fields

fn row_of(breach: Breach) -> BreachRow {
  limit = bench.limits.rating(breach.coil).limit(breach.check)
  peak = wording.peak(breach.peak, measure_of(breach.check).places, limit, true)
  BreachRow {
    from: breach.trips_at,
    length: if breach.check == :heating { 0 } else { breach.span.length() },
    span: breach.span,
    coil: breach.coil.label,
    check: breach.check.label,
    peak: "{peak} {breach.check.unit}",
    ratio: breach.peak / F64(limit),
    recurs: if breach.check == :heating {
      "Worst window, {wording.stretch(breach.span)}, {placing(breach.span, bench.sequence)}"
    } else {
      "In every repetition"
    },
  }
}

pub view BreachTable() {
  live columns = [
    data_table.column("from", "Begins", width: 120),
    data_table.column("length", "Lasts", width: 100),
    data_table.column("coil", "Coil", width: 115),
    data_table.column("check", "Limit", width: 90),
    data_table.column("peak", "Peak", sortable: false, width: 130, numeric: true),
    data_table.column("ratio", "Of limit", width: 90),
    data_table.column("recurs", "Where", sortable: false, width: 290),
  ]
  live rows = bench.findings.breaches.map(breach => row_of(breach))
  live table = data_table.table(
    @rows,
    row => "{row.coil} {row.check} {row.from}",
    @columns,
    default_sort: "from",
    is_paged: false,
  )

  if @rows.is_empty() {
    <p class="breaches hint">
      "Nothing goes over. Lower a limit or tilt the plane to see what would trip first."
    </p>
    return
  }

  <data_table.Table
    table={@table}
    label="Breaches"
    class="breaches"
    cards={false}
    on.keydown={keep_arrows(event)}
  >
    view cell(row, field) {
      match field {
        "from" => <button
          class="link row-link"
          aria-current={scope.marked == row.span}
          on.click={scope.inspect(row.span)}
        >
          {wording.time(row.from)}
        </button>
        "length" if row.length == 0 => "—"
        "length" => "{wording.time(row.length)}"
        "ratio" => <b class="over">{wording.percent(row.ratio, true)}</b>
        "recurs" => <span class="place">{row.recurs}</span>
        else => "{@table.cell_text(row, field)}"
      }
    }
  </data_table.Table>
}
