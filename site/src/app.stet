import widgets/dialog
import widgets/shortcuts
import widgets/toasts
import widgets/tooltips
import ./state/pointing
import ./views/banner { Banner }
import ./views/commands
import ./views/editor { Editor }
import ./views/limits_panel { LimitsPanel }
import ./views/masthead { Masthead }
import ./views/tilt_panel { TiltPanel }
import ./views/workspace { Workspace }

view Page() {
  var keys = shortcuts.Listener()

  <div
    class="app"
    on.keydown.escape={pointing.escape()}
    on.keydown={if @keys.press(event, commands.all) is some(id) { commands.run(id) }}
  >
    <Masthead/>
    <aside class="sidebar"><LimitsPanel/> <TiltPanel/></aside>
    <main><Banner/> <Workspace/></main>
    <Editor/>
    <dialog.ConfirmDialog/>
    <toasts.ToastList/>
    <tooltips.Tooltips/>
  </div>
}
