// What the plots are looking at.
import ../plot/viewport { showing }
import ../rules/sequence { Span }
import ./bench

pub live shown = showing(Span { from: 0, to: bench.sequence.period })
