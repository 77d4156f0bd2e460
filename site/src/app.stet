// A configurator that redraws a workbench and its assembly manual together.
import icons { Icon }
import extra/panes { Pane, Panes }
import widgets/tabs
import ./state/model
import ./state/workspace { Tab }
import ./views/bag_check { BagCheck }
import ./views/drawing_board { DrawingBoard }
import ./views/option_panel { OptionPanel }
import ./views/sheet { Sheet }

const layout = [Pane { label: "Workspace", least: 360 }, Pane { label: "Manual", least: 380 }]

view Page() {
  <div class="app">
    <header class="dark">
      <h1><Icon name={icons.drafting_compass}/>"One Manual Per Model"</h1>
    </header>
    <OptionPanel/>
    <main>
      <Panes panes={layout} class="halves">
        view pane(index) {
          if index == 0 {
            <Workspace/>
          } else {
            <div class="desk"><Sheet draft={model.draft}/></div>
          }
        }
      </Panes>
    </main>
  </div>
}

view Workspace() {
  <div class="workspace">
    <tabs.Tabs
      id="workspace"
      aria-label="Workspace"
      items={Tab.all}
      selected={workspace.tab}
      on.select={workspace.show(value)}
    >
      view label(tab) { {tab.label} }
    </tabs.Tabs>
    <tabs.Panel id="workspace" class="panel">
      match workspace.tab {
        :drawing => <DrawingBoard/>
        :bag => <BagCheck/>
      }
    </tabs.Panel>
  </div>
}
