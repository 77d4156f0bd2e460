// A configurator that redraws a workbench and its assembly manual together.
import icons { Icon }
import extra/panes { Pane, Panes }
import widgets/dialog
import widgets/shortcuts { Command }
import widgets/tabs
import widgets/toasts
import widgets/tooltips
import ./state/archive
import ./state/checking
import ./state/model
import ./state/recovery
import ./state/sharing
import ./state/source
import ./state/spare
import ./state/workspace { Tab }
import ./views/all_builds { AllBuilds }
import ./views/bag_check { BagCheck }
import ./views/desk { Desk }
import ./views/drawing_board { DrawingBoard }
import ./views/editions { Editions }
import ./views/option_panel { OptionPanel }
import ./views/toolbar { Toolbar }
import ./views/topic_editor { TopicEditor }
import ./views/topic_list { TopicList }

// All of a writer's topics are replaced only by a file that they chose, or after they've said yes.
claim before source.make(change, _) {
  change is not :replace_all(_) or Files.read_text called or dialog.confirm returned true
}

// Nothing but recovery from a crash may put other passages in their place unasked.
claim never uses source.bring_back except [recovery.recover]

// The editions are saved in just one place, which claims that none is changed or lost. The spare
// passages are saved in a file of their own.
claim never uses Storage.set_file except [archive.save, archive.take_turn, spare.save]
claim never uses archive.save except [archive.check_and_save]

const layout = [Pane { label: "Workspace", least: 360 }, Pane { label: "Manual", least: 380 }]

type Shortcut = undo | redo

const commands = [
  Command { id: Shortcut.undo, label: "Undo", keys: "mod+z" },
  Command { id: Shortcut.redo, label: "Redo", keys: "mod+shift+z" },
]

view Page() {
  var listener = shortcuts.Listener()

  <div
    class="app"
    on.keydown={match @listener.press(event, commands) {
      some(:undo) => source.step_back()
      some(:redo) => source.step_forward()
      none => {}
    }}
  >
    <title>"{model.build?.code() else "Unknown model"} · One Manual Per Model"</title>
    <header class="dark">
      <h1><Icon name={icons.drafting_compass}/>"One Manual Per Model"</h1>
      <p class="wide-only">"Choose a bench. Its drawing and its manual rebuild together."</p>
      <Toolbar/>
    </header>
    <OptionPanel/>
    <main>
      <Panes panes={layout} class="halves">
        view pane(index) {
          if index == 0 {
            <Workspace/>
          } else {
            <Desk/>
          }
        }
      </Panes>
    </main>
    <dialog.ConfirmDialog/>
    <toasts.ToastList/>
    <tooltips.Tooltips/>
  </div>
}

view Workspace() {
  <div class="workspace">
    <tabs.Tabs
      id="workspace"
      aria-label="Workspace"
      items={Tab.all}
      selected={workspace.tab}
      on.select={workspace.show(value)}
    >
      view label(tab) {
        {tab.label}
        if tab == :builds and checking.latest.drafts() > 0 {
          " "<span class="badge danger">"{checking.latest.drafts()}"</span>
        }
      }
    </tabs.Tabs>
    <tabs.Panel id="workspace" class="panel">
      if source.is_unreadable {
        <p class="alert warning" role="alert">
          "The passages saved in this browser couldn't be read, so these are the samples. "
          "Your first edit will replace what was saved. "
          <button class="small" on.click={sharing.download_unreadable()}>
            "Download what was saved"
          </button>
        </p>
      }
      if recovery.is_at_risk {
        <p class="alert warning" role="alert">
          "This browser couldn't put the passages on disk, so a crash could take back your latest changes. "
          "Download the passages to keep them."
        </p>
      }
      if sharing.open_file.running {
        <p class="alert" role="status">
          "Checking the file, and every manual of its new editions…"
        </p>
      }
      match workspace.tab {
        :drawing => if model.draft is some(draft) {
          <DrawingBoard draft={draft}/>
        } else {
          <p class="lead">"Choose a build to see its drawing."</p>
        }
        :passages => if model.recalled is some(it) {
          <p class="lead">"Revision {it.revision.number} has been issued, and can't be edited."</p>
          <button class="small" on.click={model.show_working_manual()}>
            "Edit the working passages"
          </button>
        } else if source.current.topic(workspace.editing else "") is some(topic) {
          <TopicEditor key={topic.name} topic={topic}/>
        } else {
          <TopicList/>
        }
        :bag => if model.draft is some(draft) {
          <BagCheck draft={draft}/>
        } else {
          <p class="lead">"Choose a build to see its bag."</p>
        }
        :builds => <AllBuilds/>
        :editions => <Editions/>
      }
    </tabs.Panel>
  </div>
}
