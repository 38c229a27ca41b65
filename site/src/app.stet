import extra/panes { Pane, Panes }
import widgets/dialog
import widgets/toasts
import widgets/tooltips
import ./commands
import ./views/editor { Editor }
import ./views/finder { Finder }
import ./views/help { Help }
import ./views/streets { Streets }
import ./views/summary { Summary }
import ./views/tidy_dialog { TidyDialog }
import ./views/toolbar { Toolbar }

const layout = [
  Pane { label: "Editor", size: 370, least: 280 },
  Pane { label: "Streets", least: 320 },
  Pane { label: "Lookup", size: 300, least: 240 },
]

view Page() {
  <div class="app" on.keydown={commands.press(event)}>
    <Toolbar/>
    <main>
      <Panes panes={layout}>
        view pane(index) {
          match index {
            0 => <Editor/>
            1 => <Streets/>
            else => <aside class="side"><Finder/><Summary/></aside>
          }
        }
      </Panes>
    </main>
    if commands.dialog == some(:tidy) { <TidyDialog on.close={commands.close_dialog()}/> }
    if commands.dialog == some(:help) { <Help on.close={commands.close_dialog()}/> }
    <dialog.ConfirmDialog/>
    <toasts.ToastList/>
    <tooltips.Tooltips/>
  </div>
}
