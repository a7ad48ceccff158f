// The plots, and under them the tables.
import extra/panes { Pane, Panes }
import ./breach_table { BreachTable }
import ./scope_panel { ScopePanel }

const layout = [Pane { label: "Plots", least: 380 }, Pane { label: "Tables", size: 180, least: 80 }]

pub view Workspace() {
  <div class="workspace">
    <Panes panes={layout} is_stacked={true}>
      view pane(index) {
        if index == 0 { <ScopePanel/> } else { <div class="dock"><BreachTable/></div> }
      }
    </Panes>
  </div>
}
