import icons { Icon }
import extra/panes { Pane, Panes }
import ./views/editor { Editor }
import ./views/finder { Finder }
import ./views/streets { Streets }
import ./views/summary { Summary }

const layout = [
  Pane { label: "Editor", size: 370, least: 280 },
  Pane { label: "Streets", least: 320 },
  Pane { label: "Lookup", size: 300, least: 240 },
]

view Page() {
  <div class="app">
    <header class="top">
      <h1><Icon name={icons.signpost}/>"Street Ranges"</h1>
    </header>
    <main>
      <Panes panes={layout}>
        view pane(index) {
          match index {
            0 => <Editor/>
            1 => <Streets/>
            else => <aside class="side"><Finder/><Summary/></aside>
          }
        }
      </Panes>
    </main>
  </div>
}
