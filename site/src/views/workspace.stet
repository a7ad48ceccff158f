// The plots, and under them the tables.
import extra/panes { Pane, Panes }
import widgets/tabs
import ../state/bench
import ../state/measuring { Dock }
import ./area_table { AreaTable }
import ./breach_table { BreachTable }
import ./commands { ActionButton }
import ./scope_panel { ScopePanel }

const layout = [Pane { label: "Plots", least: 380 }, Pane { label: "Tables", size: 170, least: 80 }]

pub view Workspace() {
  <div class="workspace">
    <Panes panes={layout} is_stacked={true}>
      view pane(index) {
        if index == 0 { <ScopePanel/> } else { <Tables/> }
      }
    </Panes>
  </div>
}

view Tables() {
  <div class="dock">
    <div class="bar">
      <tabs.Tabs
        id="tables"
        aria-label="Tables"
        items={Dock.all}
        selected={measuring.dock}
        on.select={measuring.open_dock(value)}
      >
        view label(dock) {
          if dock == :areas {
            "Areas"
          } else {
            "Over a limit ({bench.breach_rows.size.with_commas()})"
          }
        }
      </tabs.Tabs>
      <small class="muted wide-only">"Scroll to zoom, drag to pan, click to place a cursor"</small>
      <div>
        <ActionButton does={:add_cursor}>"Add a cursor"</ActionButton>
        <ActionButton does={:clear_cursors}>"Clear"</ActionButton>
      </div>
    </div>
    <tabs.Panel id="tables" class="tables">
      if measuring.dock == :areas { <AreaTable/> } else { <BreachTable/> }
    </tabs.Panel>
  </div>
}
