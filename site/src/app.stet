import extra/panes { Pane, Panes }
import widgets/dialog
import widgets/toasts
import widgets/tooltips
import ./views/editor { Editor }
import ./views/finder { Finder }
import ./views/streets { Streets }
import ./views/summary { Summary }
import ./views/tidy_dialog { TidyDialog }
import ./views/toolbar { Toolbar }

const layout = [
  Pane { label: "Editor", size: 370, least: 280 },
  Pane { label: "Streets", least: 320 },
  Pane { label: "Lookup", size: 300, least: 240 },
]

view Page() {
  var is_tidying = false

  <div class="app">
    <Toolbar on.tidy={@is_tidying = true}/>
    <main>
      <Panes panes={layout}>
        view pane(index) {
          match index {
            0 => <Editor/>
            1 => <Streets/>
            else => <aside class="side"><Finder/><Summary/></aside>
          }
        }
      </Panes>
    </main>
    if @is_tidying { <TidyDialog on.close={@is_tidying = false}/> }
    <dialog.ConfirmDialog/>
    <toasts.ToastList/>
    <tooltips.Tooltips/>
  </div>
}
