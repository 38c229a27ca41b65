// The bar along the top of the page.
import icons { Icon }
import widgets/dialog
import widgets/menus
import ../agreed
import ../commands
import ../edits
import ../files
import ../history
import ../three_texts { Texts, example_town, no_texts }
import ../workspace

pub view Toolbar() {
  <header class="toolbar">
    <h1><Icon name={icons.signpost}/><span>"Street Ranges"</span></h1>
    <button
      class="ghost icon"
      aria-label="Undo"
      data-tip="Undo"
      disabled={not history.can_undo}
      on.click={edits.undo()}
    >
      <Icon name={icons.undo_2}/>
    </button>
    <button
      class="ghost icon"
      aria-label="Redo"
      data-tip="Redo"
      disabled={not history.can_redo}
      on.click={edits.redo()}
    >
      <Icon name={icons.redo_2}/>
    </button>
    <button
      class="ghost icon"
      aria-label="Help"
      data-tip="How to write the lines"
      on.click={commands.run(:help)}
    >
      <Icon name={icons.circle_question_mark}/>
    </button>
    <MoreMenu/>
    <button class="primary" on.click={commands.run(:tidy)}><Icon name={icons.merge}/>"Tidy"</button>
  </header>
}

view MoreMenu() {
  <menus.Menu class="ghost icon" aria-label="More" data-tip="Export, agree, or start over">
    view label() { <Icon name={icons.ellipsis}/> }
    <menus.MenuItem on.click={files.export_assignments()}>
      "Export {workspace.scheme.name} districts as CSV"
    </menus.MenuItem>
    <hr/>
    <menus.MenuItem on.click={agreed.mark()}>"Mark as agreed"</menus.MenuItem>
    if agreed.version is not none {
      <menus.MenuItem on.click={files.export_changes()}>"Export the changes"</menus.MenuItem>
      <menus.MenuItem on.click={edits.go_back_to_agreed()}>
        "Go back to the agreed version"
      </menus.MenuItem>
      <menus.MenuItem on.click={agreed.forget()}>"Forget the agreed version"</menus.MenuItem>
    }

    <hr/>
    <menus.MenuItem on.click={ask_to_replace_all(no_texts)}>"Start with nothing"</menus.MenuItem>
    <menus.MenuItem on.click={ask_to_replace_all(example_town)}>
      "Load the example town"
    </menus.MenuItem>
  </menus.Menu>
}

action ask_to_replace_all(texts: Texts) {
  skip if running

  is_sure = await dialog.confirm(
    "Replace all three texts?",
    detail: "Undo can bring them back until you reload or close this page.",
    accept: "Replace",
    is_destructive: true,
  )

  if is_sure { edits.replace_all(texts) }
}
