import widgets/shortcuts
import widgets/toasts
import widgets/tooltips
import ./rules/samples { Sample }
import ./state/bench
import ./state/pointing
import ./views/banner { Banner }
import ./views/commands
import ./views/limits_panel { LimitsPanel }
import ./views/tilt_panel { TiltPanel }
import ./views/workspace { Workspace }

view Page() {
  var keys = shortcuts.Listener()

  <div
    class="app"
    on.keydown.escape={pointing.put_cursor_back()}
    on.keydown={if @keys.press(event, commands.all) is some(id) { commands.run(id) }}
  >
    <header class="masthead">
      <h1>"Gradient Waveform Viewer"</h1>
      <select aria-label="Sequence" value={bench.sample} on.change={bench.open_sample(value)}>
        for sample in Sample.all { <option value={sample.name}>{sample.title}</option> }
      </select>
    </header>
    <aside class="sidebar"><LimitsPanel/> <TiltPanel/></aside>
    <main><Banner/> <Workspace/></main>
    <toasts.ToastList/>
    <tooltips.Tooltips/>
  </div>
}
