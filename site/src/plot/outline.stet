// Turns a curve into a shape to draw. The view is cut into thin columns, and the shape covers all
// that the curve does in each. So it's a line from close up, and a band from far away.
import ../rules/sequence { Span, Time }
import ./channel { Channel, Measure }
import ./turns { Extent, just, nothing }
import ./viewport { Viewport }

// Shapes are drawn in a box of this size, which is stretched to fit.
pub const width = 1000.0
pub const height = 100.0

const most_columns = 800

// What the curve covers at a column's left and right edges.
pub data Column { span: Span, left: Extent, right: Extent }

pub fn Column.extent(self) -> Extent { @left.join(@right) }

pub fn columns_of(channel: Channel, measure: Measure, shown: Span) -> List<Column> {
  count = min(shown.length(), most_columns)
  edges = List.filled_by(count + 1, i => shown.from + shown.length() * i / count)
  values = edges.map(time => just(channel.value(measure, time)))
  List.filled_by(count, i => {
    span = Span { from: edges[i], to: edges[i + 1] }

    // The slew rate goes in steps, so its value at the right edge belongs to the next column.
    (left, right) = (values[i], values[if measure == :slew { i } else { i + 1 }])
    inside = channel.turns_in(measure, span)
    if inside == nothing { return Column { span, left, right } }
    all = inside.join(left).join(right)
    Column { span, left: all, right: all }
  })
}

// What the box shows: the viewport's times across it, and the scale's values up it.
pub data Frame { viewport: Viewport, scale: Extent }

pub fn Frame.x(self, time: Time) -> F64 { (@viewport.share_of(time) * width).round_to(1) }

pub fn Frame.y(self, value: F64) -> F64 {
  ((@scale.high - value) / (@scale.high - @scale.low) * height).round_to(2)
}

// An SVG path that goes along the top of the columns, and back along the bottom.
pub fn Frame.outline(self, columns: [Column]) -> Text {
  var points = List<(F64, F64)>()
  for column in columns {
    add_point(edit points, @x(column.span.from), @y(column.left.high))
    add_point(edit points, @x(column.span.to), @y(column.right.high))
  }

  for column in reverse columns {
    add_point(edit points, @x(column.span.to), @y(column.right.low))
    add_point(edit points, @x(column.span.from), @y(column.left.low))
  }

  "M{points.map(((x, y)) => "{x},{y}").join(" ")}Z"
}

// A level run needs only its two ends.
fn add_point(edit points: List<(F64, F64)>, x: F64, y: F64) {
  if points.last() == (x, y) { return }
  if points.size >= 2 {
    (before, last) = (points[points.size - 2], points[points.size - 1])
    if before.1 == y and last.1 == y and (before.0 < last.0) == (last.0 < x) { _ = points.pop() }
  }

  points.push((x, y))
}

// An SVG path with a stripe over each run of columns in which the curve is beyond the limit.
pub fn Frame.stripes(self, columns: [Column], limit: F64) -> Text {
  var runs = List<Span>()
  for column in columns {
    // The allowance keeps a curve that rests just on its limit from being marked by a float's
    // error.
    if max(column.extent().high, -column.extent().low) <= limit * (1.0 + 1e-14) { continue }
    if runs.last()?.to == column.span.from {
      runs[runs.size - 1].to = column.span.to
    } else {
      runs.push(column.span)
    }
  }

  runs.map(run => "M{@x(run.from)},0H{@x(run.to)}V{height}H{@x(run.from)}Z").join("")
}
