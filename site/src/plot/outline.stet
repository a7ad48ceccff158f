// Turns a curve into a shape to draw. The view is cut into thin columns, and the shape covers all
// that the curve does in each. So it's a line from close up, and a band from far away.
import ../rules/sequence { Span, Time }
import ./channel { Channel, Measure }
import ./turns { Extent, just }
import ./viewport { Viewport }

// Shapes are drawn in a box of this size, which is stretched to fit.
pub const width = 1000.0
pub const height = 100.0

// A plot has about one column for each of its pixels.
pub const fine_columns = 800

// `first` and `last` are the curve's values at the column's edges.
pub data Column { span: Span, first: F64, last: F64, extent: Extent }

// The values are counted from `baseline`.
pub fn columns_of(
  channel: Channel,
  measure: Measure,
  shown: Span,
  baseline: F64 = 0.0,
  most_columns: Int = fine_columns,
) -> List<Column> {
  count = min(shown.length(), most_columns)
  edges = List.filled_by(count + 1, i => shown.from + shown.length() * i / count)
  values = edges.map(time => channel.value(measure, time) - baseline)
  List.filled_by(count, i => {
    span = Span { from: edges[i], to: edges[i + 1] }

    // The slew rate goes in steps, so its value at the right edge belongs to the next column.
    (first, last) = (values[i], values[if measure == :slew { i } else { i + 1 }])
    inside = channel.turns_in(measure, span).raised(-baseline)
    Column { span, first, last, extent: inside.join(just(first)).join(just(last)) }
  })
}

// What the box shows: the viewport's times across it, and the scale's values up it.
pub data Frame { viewport: Viewport, scale: Extent }

pub fn Frame.x(self, time: Time) -> F64 { (@viewport.share_of(time) * width).round_to(1) }

pub fn Frame.y(self, value: F64) -> F64 {
  ((@scale.high - value) / (@scale.high - @scale.low) * height).round_to(2)
}

// An SVG path that goes along the top of the columns, and back along the bottom.
pub fn Frame.outline(self, columns: [Column]) -> Text {
  closed_path(@side(columns, 1.0) + @side(columns, -1.0).reversed())
}

// The same shape, stretched to reach zero, which shows the area under the curve.
pub fn Frame.shade(self, columns: [Column]) -> Text {
  zero = @y(0.0)
  top = @side(columns, 1.0).map(((x, y)) => (x, min(y, zero)))
  bottom = @side(columns, -1.0).map(((x, y)) => (x, max(y, zero)))
  closed_path(top + bottom.reversed())
}

pub fn closed_path(points: [(F64, F64)]) -> Text { "{open_path(points)}Z" }

pub fn open_path(points: [(F64, F64)]) -> Text { "M{points.map(((x, y)) => "{x},{y}").join(" ")}" }

// The top of the shape if `sign` is 1, and its bottom if that's -1. Where two columns meet, it goes
// only as far as they both do, which keeps a ramp thin. Anything beyond that is drawn as a spike.
fn Frame.side(self, columns: [Column], sign: F64) -> List<(F64, F64)> {
  reach = columns.map(column => max(sign * column.extent.low, sign * column.extent.high))
  var points = List<(F64, F64)>()
  for i, column in columns {
    left = max(sign * column.first, shared_reach(reach, i))
    right = max(sign * column.last, shared_reach(reach, i + 1))
    (from, to) = (@x(column.span.from), @x(column.span.to))
    add_point(edit points, from, @y(sign * left))
    if reach[i] > max(left, right) {
      add_point(edit points, (from + to) / 2.0, @y(sign * reach[i]))
    }

    add_point(edit points, to, @y(sign * right))
  }

  points
}

fn shared_reach(reach: [F64], edge: Int) -> F64 {
  if 0 < edge < reach.size { min(reach[edge - 1], reach[edge]) } else { -F64.infinity() }
}

// A level run needs only its two ends.
fn add_point(edit points: List<(F64, F64)>, x: F64, y: F64) {
  if points.last() == (x, y) { return }
  if points.size >= 2 {
    (before, last) = (points[points.size - 2], points[points.size - 1])
    if before.1 == y and last.1 == y and (before.0 < last.0) == (last.0 < x) { _ = points.pop() }
  }

  points.push((x, y))
}

// An SVG path with a stripe over each run of columns in which the curve is beyond the limit.
pub fn Frame.stripes(self, columns: [Column], limit: F64) -> Text {
  var runs = List<Span>()
  for column in columns {
    // The allowance keeps a curve that rests just on its limit from being marked by a float's
    // error.
    if max(column.extent.high, -column.extent.low) <= limit * (1.0 + 1e-14) { continue }
    if runs.last()?.to == column.span.from {
      runs[runs.size - 1].to = column.span.to
    } else {
      runs.push(column.span)
    }
  }

  runs.map(run => "M{@x(run.from)},0H{@x(run.to)}V{height}H{@x(run.from)}Z").join("")
}
