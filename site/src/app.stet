import icons { Icon }
import extra/panes { Pane, Panes }
import ./views/editor { Editor }
import ./views/streets { Streets }

const layout = [
  Pane { label: "Editor", size: 400, least: 280 },
  Pane { label: "Streets", least: 320 },
]

view Page() {
  <div class="app">
    <header class="top">
      <h1><Icon name={icons.signpost}/>"Street Ranges"</h1>
    </header>
    <main>
      <Panes panes={layout}>
        view pane(index) {
          if index == 0 { <Editor/> } else { <Streets/> }
        }
      </Panes>
    </main>
  </div>
}
