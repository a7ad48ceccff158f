// What the keys and the toolbar's buttons do.
import widgets/shortcuts { Command }
import ../state/measuring
import ../state/scope

pub table Action | label: Str       | keys: Str {
  zoom_in        | "Zoom in"        | "plus"
  zoom_out       | "Zoom out"       | "-"
  earlier        | "Move earlier"   | "left"
  later          | "Move later"     | "right"
  repetition     | "One repetition" | "1"
  whole          | "Whole sequence" | "0"
  add_cursor     | "Add a cursor"   | "c"
  clear_cursors  | "Clear cursors"  | "x"
}

pub const all = Action.all.map(it => Command { id: it, label: it.label, keys: it.keys })

pub fn run(chosen: Action) {
  match chosen {
    :zoom_in => scope.zoom(2.0)
    :zoom_out => scope.zoom(0.5)
    :earlier => scope.show(scope.shown.panned(-0.2))
    :later => scope.show(scope.shown.panned(0.2))
    :repetition => scope.show_repetition()
    :whole => scope.show(scope.whole)
    :add_cursor => measuring.place_in_view()
    :clear_cursors => measuring.clear()
  }
}

// A slider or a table that has the focus needs the arrow keys itself, so they don't move the plots.
pub fn keep_arrows(event: KeyEvent) {
  if event.target_is_self and event.key.starts_with("Arrow") { event.stop_propagation() }
}

fn can_run(chosen: Action) -> Bool {
  match chosen {
    :zoom_in => scope.shown.can_zoom_in()
    :zoom_out => scope.shown != scope.whole
    :clear_cursors => not measuring.placed.is_empty()
    else => true
  }
}

pub view ActionButton(does: Action, children: view()) {
  <button
    class="ghost small"
    aria-label={does.label}
    data-tip={does.label}
    disabled={not can_run(does)}
    on.click={run(does)}
  >
    children()
  </button>
}
