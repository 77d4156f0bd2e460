import ./drawing/scene { Subject }
import ./state/model
import ./views/figure { Drawing }
import ./views/option_panel { OptionPanel }
import ./views/sheet { Sheet }

view Page() {
  <div class="app">
    <header><h1>"One Manual Per Model"</h1></header>
    <OptionPanel/>
    <main>
      <Drawing
        subject={Subject.exploded(model.build, 1.0)}
        callouts={model.callouts}
        label="Exploded drawing"
      />
      <div class="desk"><Sheet draft={model.draft}/></div>
    </main>
  </div>
}
