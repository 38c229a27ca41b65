// Arranges the page as three panes, or as one column where the window is too narrow for those.
import extra/panes { Pane, Panes }
import ./editor { Editor }
import ./finder { Finder }
import ./streets { Streets }
import ./summary { Summary }
import ./unsaved_notice { UnsavedReminder }

const three_panes = [
  Pane { label: "Editor", size: 380, least: 300 },
  Pane { label: "Streets", least: 300 },
  Pane { label: "Lookup", size: 300, least: 240 },
]

// style.css, finder.css and streets.css have the same width, so change it in all four.
const narrow_window = "(width < 1000px)"

var is_narrow = Window.matches_media(narrow_window)

task follow_window {
  loop {
    await Window.wait_for(["resize"])
    @is_narrow = Window.matches_media(narrow_window)
  }
}

pub view Layout() {
  <main>
    if @is_narrow {
      <div class="upper"><Editor/></div>
      <Streets/>
      <Summary/>
      <div class="dock"><UnsavedReminder/><div class="finding"><Finder/></div></div>
    } else {
      <Panes panes={three_panes}>
        view pane(index) {
          match index {
            0 => <Editor/>
            1 => <Streets/>
            else => <aside><Finder/><Summary/></aside>
          }
        }
      </Panes>
    }
  </main>
}
