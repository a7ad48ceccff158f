// The verdict, across the top of the plots.
import icons { Icon }
import ../plot/verdict { verdict_on }
import ../state/bench
import ../state/scope

live found =
  verdict_on(bench.findings, bench.prolonged_findings, bench.sequence, bench.tilt, bench.limits)

pub view Banner() {
  <div class="banner" class.trips={@found.trips}>
    <span class="lamp">
      <Icon name={if @found.trips { icons.zap } else { icons.check }}/>
    </span>
    <div role="status">
      <h2>{@found.headline}</h2>
      <p>{@found.detail}</p>
      if @found.warning is some(warning) {
        <p class="warning"><Icon name={icons.triangle_alert}/> {warning}</p>
      }
    </div>
    <button class="small" on.click={scope.inspect(@found.span)}>"Show me"</button>
  </div>
}
